// Keeps each column's weighted mean, and finds how far new rows lie from it.
//
// With an intercept, that's the job of the table's first row, and the rows below it only see those
// deviations. But the table holds a mean to a float's digits. Once a predictor settles at a
// constant, that error would swamp what its faded rows left. So here a mean is measured from a
// value that the column has had, and then a row with the same value is exactly 0.

import ./triangle { Fade, Rotation, Triangle }

// There's a column for each predictor, and then one for the response. The root weight is that of
// all the rows together. Carries are as in a Triangle.
pub data Means { root_weight: F64, carry: F64, columns: List<Mean> }

// It stands for `origin + offset / root_weight`.
pub data Mean { origin: F64, offset: F64 = 0.0, carry: F64 = 0.0 }

internal fn Means.new(size: Size) -> Means {
  Means { root_weight: 0.0, carry: 0.0, columns: List.filled(size, Mean { origin: 0.0 }) }
}

// Returns the means in the first row of a table that has an intercept.
internal fn Means.of(table: Triangle) -> Means {
  Means {
    root_weight: table.cells[0],
    carry: table.carries[0],
    columns: List.filled_by(table.size - 1, at => {
      Mean { origin: 0.0, offset: table.cells[1 + at], carry: table.carries[1 + at] }
    }),
  }
}

// Sets the first row of a table that has an intercept.
internal fn Means.write_to(self, edit table: Triangle) {
  claim table.size == old table.size

  table.set(0, 0, @root_weight)
  for at, mean in @columns {
    table.set(0, 1 + at, @root_weight * mean.origin + mean.offset)
  }
}

// Takes in a row, and replaces its values with their weighted deviations.
internal simd fn Means.add(edit self, edit values: [F64], root_weight: F64) {
  require values.size == @columns.size

  join = @join(root_weight)
  for at, edit mean in @columns {
    (mean, values[at]) = join.apply(mean, Mean { origin: values[at] })
  }
}

// Takes in the means of other rows, and returns their weighted deviations.
internal fn Means.merge(edit self, other: Means) -> List<F64> {
  var deviations = List.filled(@columns.size, 0.0)
  if other.root_weight == 0.0 { return deviations }

  join = @join(other.root_weight)
  for at, edit mean in @columns { (mean, deviations[at]) = join.apply(mean, other.columns[at]) }
  deviations
}

// Brings two groups of rows together, whose total weights have these roots.
data Join { own_root: F64, other_root: F64, rotation: Rotation }

// Adds the other group's weight.
inline fn Means.join(edit self, other_root: F64) -> Join {
  join = Join {
    own_root: @root_weight,
    other_root,
    rotation: Rotation.of(@root_weight, other_root),
  }

  (@root_weight, @carry, _) = join.rotation.apply(@root_weight, @carry, other_root)
  join
}

// Returns the mean of both groups, and the other's weighted deviation.
//
// The origin moves to the other's if that's under half as far from the new mean. Each move is
// rounded, so it mustn't go back and forth between two that are about as good.
inline fn Join.apply(self, own: Mean, other: Mean) -> (Mean, F64) {
  own_moved = own.offset_from(other.origin, @own_root)
  other_moved = other.offset_from(own.origin, @other_root)
  if_kept = @rotation.cosine * own.offset + @rotation.sine * other_moved
  if_moved = @rotation.cosine * own_moved + @rotation.sine * other.offset
  (origin, own_offset, other_offset) = if 2.0 * if_moved.abs() < if_kept.abs() {
    (other.origin, own_moved, other.offset)
  } else {
    (own.origin, own.offset, other_moved)
  }

  (offset, carry, deviation) = @rotation.apply(own_offset, own.carry, other_offset)
  (Mean { origin, offset, carry }, deviation)
}

// This is infinite if a light row's huge value is taken as the origin of heavy ones. The other
// origin is then the nearer.
inline fn Mean.offset_from(self, origin: F64, root_weight: F64) -> F64 {
  distance = @origin - origin
  if distance.is_finite() {
    @offset + root_weight * distance
  } else {
    @offset + root_weight * @origin - root_weight * origin
  }
}

internal fn Means.fade(edit self, fade: Fade) {
  (@root_weight, @carry) = fade.apply(@root_weight, @carry)
  for edit mean in @columns {
    (mean.offset, mean.carry) = fade.apply(mean.offset, mean.carry)
  }
}

// An origin can be further from zero than the mean is. This leaves ample room for that, and still
// lets no count of rows overflow a float.
const origin_room = 1e4

pub spec fn are_plausible_means(size: Int, means: Means, rows: Int, max_value: F64) -> Bool {
  means.columns.size == size
    and 0.0 <= means.root_weight <= 1e4 * max_value * F64(rows).sqrt()
    and means.carry.abs() <= F64.epsilon() * means.root_weight
    and every mean in means.columns {
      (means.root_weight * mean.origin).abs() <= 1e4 * max_value * F64(rows).sqrt()
        and mean.offset.abs() <= 1e4 * max_value * F64(rows).sqrt()
        and mean.carry.abs() <= 1e4 * max_value * F64(rows).sqrt()
    }
}

// Returns false if these plainly didn't come from `rows` rows, with no weighted value larger than
// `max_value`. No NaN or infinity passes.
internal fn Means.could_come_from(self, size: Size, rows: Int, max_value: F64) -> Bool {
  claim result == are_plausible_means(size, self, rows, max_value)

  limit = origin_room * max_value * F64(rows).sqrt()
  if @columns.size != size or not (0.0 <= @root_weight <= limit) { return false }
  @carry.abs() <= F64.epsilon() * @root_weight and @columns.all(mean => {
    (@root_weight * mean.origin).abs() <= limit
      and mean.offset.abs() <= limit
      and mean.carry.abs() <= limit
  })
}
