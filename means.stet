// Keeps each column's weighted mean, and how far the column has settled there.
//
// With an intercept, the table's first row has the means, and the rows below it only see deviations
// from them. But the table holds a mean to a float's digits. Once a predictor settles at a
// constant, that error would swamp what its faded rows left. So here a mean is measured from a
// value that the column has had, and then a row with the same value is exactly 0.

import ./swamping { is_swamped }
import ./triangle { Fade, Rotation, Triangle }

// There's a column for each predictor, and then one for the response. The root weight is that of
// all the rows together. Carries are as in a Triangle.
pub data Means { root_weight: F64, carry: F64, columns: List<Mean> }

// It stands for `origin + offset / root_weight`. The rows whose value isn't the origin have at most
// `share` of the weight.
pub data Mean { origin: F64, offset: F64, carry: F64, share: F64 }

// The share of a column that has no variation left to fit. There are three ways to get it:
// - The column is constant, and every row has had the origin.
// - The rows that didn't have faded to a share that is too small for a float.
// - Those rows were swamped, and `mark_swamped` gave up on them.
// Nothing needs to tell them apart. A fit names the column redundant, and the next row with another
// value gives it a share again.
pub const nothing_left = 0.0

inline fn Mean.constant(value: F64) -> Mean {
  Mean { origin: value, offset: 0.0, carry: 0.0, share: nothing_left }
}

internal fn Means.new(size: Size) -> Means {
  Means { root_weight: 0.0, carry: 0.0, columns: List.filled(size, Mean.constant(0.0)) }
}

// Sets the first row of a table that has an intercept.
internal fn Means.write_to(self, edit table: Triangle) {
  claim table.size == old table.size

  table.set_in_first_row(0, @root_weight)
  for at, mean in @columns {
    table.set_in_first_row(1 + at, @root_weight * mean.origin + mean.offset)
  }
}

// Takes in a row, and replaces its values with what the table is to fold.
internal simd fn Means.add(edit self, edit values: [F64], root_weight: F64, has_intercept: Bool) {
  require values.size == @columns.size

  join = @join(root_weight)
  for at, edit mean in @columns {
    (mean, values[at]) = join.add(mean, values[at], has_intercept)
  }
}

// Takes in the means of other rows, and returns their weighted deviations.
internal fn Means.merge(edit self, other: Means) -> List<F64> {
  var deviations = List.filled(@columns.size, 0.0)
  if other.root_weight == 0.0 { return deviations }

  join = @join(other.root_weight)
  for at, edit mean in @columns { (mean, deviations[at]) = join.apply(mean, other.columns[at]) }
  deviations
}

// Brings two groups of rows together, whose total weights have these roots.
pub data Join { own_root: F64, other_root: F64, rotation: Rotation }

// Adds the other group's weight.
inline fn Means.join(edit self, other_root: F64) -> Join {
  join = Join {
    own_root: @root_weight,
    other_root,
    rotation: Rotation.of(@root_weight, other_root),
  }

  (@root_weight, @carry, _) = join.rotation.apply(@root_weight, @carry, other_root)
  join
}

// Returns the mean with one more row, and that row's weighted deviation. Without an intercept, any
// constant but 0 is a real predictor. So the origin stays there, and only the share is kept.
pub inline fn Join.add(self, mean: Mean, value: F64, has_intercept: Bool) -> (Mean, F64) {
  if has_intercept { return @apply(mean, Mean.constant(value)) }

  share = @share(mean.share, if value == 0.0 { 0.0 } else { 1.0 })
  (Mean { ..mean, share }, @other_root * value)
}

// Returns the mean of both groups, and the other's weighted deviation.
//
// The origin moves to the other's if that's under half as far from the new mean. Each move is
// rounded, so it mustn't go back and forth between two that are about as good.
inline fn Join.apply(self, own: Mean, other: Mean) -> (Mean, F64) {
  own_moved = own.measured_from(other.origin, @own_root)
  other_moved = other.measured_from(own.origin, @other_root)
  if_kept = @rotation.cosine * own.offset + @rotation.sine * other_moved.offset
  if_moved = @rotation.cosine * own_moved.offset + @rotation.sine * other.offset
  (ours, theirs) = if 2.0 * if_moved.abs() < if_kept.abs() {
    (own_moved, other)
  } else {
    (own, other_moved)
  }

  (offset, carry, deviation) = @rotation.apply(ours.offset, ours.carry, theirs.offset)
  (Mean { origin: ours.origin, offset, carry, share: @share(ours.share, theirs.share) }, deviation)
}

inline fn Join.share(self, own: F64, other: F64) -> F64 {
  sum = @rotation.cosine.powi(2) * own + @rotation.sine.powi(2) * other

  // A smaller share could be rounded back to itself for ever, and is slow to multiply.
  if sum < F64.smallest_normal() { nothing_left } else { min(sum, 1.0) }
}

// The offset is infinite if a light row's huge value is taken as the origin of heavy ones. The
// other origin is then the nearer.
inline fn Mean.measured_from(self, origin: F64, root_weight: F64) -> Mean {
  distance = @origin - origin
  shift = if distance.is_finite() {
    root_weight * distance
  } else {
    root_weight * @origin - root_weight * origin
  }

  Mean {
    ..self,
    origin,
    offset: @offset + shift,
    share: if distance == 0.0 { @share } else { 1.0 },
  }
}

// Gives up on the light rows of each predictor that they no longer give a coefficient for, so that
// a later fit leaves it out. The table has an intercept, and keeps the predictor's column.
internal fn Means.mark_swamped(edit self, table: Triangle) {
  response = @columns.size - 1
  response_share = @columns[response].share
  for at, edit mean in @columns[..response] {
    if is_swamped(table, 1 + at, mean.share, response_share) { mean.share = nothing_left }
  }
}

internal fn Means.fade(edit self, fade: Fade) {
  (@root_weight, @carry) = fade.apply(@root_weight, @carry)
  for edit mean in @columns {
    (mean.offset, mean.carry) = fade.apply(mean.offset, mean.carry)
  }
}

// An origin can be further from zero than the mean is. This leaves ample room for that, and still
// lets no count of rows overflow a float.
const origin_room = 1e4

pub spec fn are_plausible_means(size: Int, means: Means, rows: Int, max_value: F64) -> Bool {
  means.columns.size == size
    and 0.0 <= means.root_weight <= 1e4 * max_value * F64(rows).sqrt()
    and means.carry.abs() <= F64.epsilon() * means.root_weight
    and every mean in means.columns {
      (means.root_weight * mean.origin).abs() <= 1e4 * max_value * F64(rows).sqrt()
        and mean.offset.abs() <= 1e4 * max_value * F64(rows).sqrt()
        and mean.carry.abs() <= 1e4 * max_value * F64(rows).sqrt()
        and 0.0 <= mean.share <= 1.0
    }
}

// Returns false if these plainly didn't come from `rows` rows, with no weighted value larger than
// `max_value`. No NaN or infinity passes.
internal fn Means.could_come_from(self, size: Size, rows: Int, max_value: F64) -> Bool {
  claim result == are_plausible_means(size, self, rows, max_value)

  limit = origin_room * max_value * F64(rows).sqrt()
  if @columns.size != size or not (0.0 <= @root_weight <= limit) { return false }
  @carry.abs() <= F64.epsilon() * @root_weight and @columns.all(mean => {
    (@root_weight * mean.origin).abs() <= limit
      and mean.offset.abs() <= limit
      and mean.carry.abs() <= limit
      and 0.0 <= mean.share <= 1.0
  })
}
