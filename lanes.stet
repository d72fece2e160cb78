// Folds rows into several triangular tables side by side, one in each lane of a vector.
//
// Each rotation of a row has to wait for the square root and the division of the one before it.
// Rows that go to different tables don't wait for each other.

import ./accumulator { Shard }
import ./means { Join, Mean, Means }
import ./triangle { Rotation, cell_count }

pub const lane_count = 16

type Vector = [F64; lane_count]

// Each lane is a shard, whose cells and carries are laid out as a Triangle's are, but with no
// intercept's column. `waiting` has a vector for each column, whose first `waiting_rows` lanes hold
// rows that haven't been folded in yet. `waiting_roots` has the roots of their weights.
pub type Lanes {
  cells: List<Vector>,
  carries: List<Vector>,
  means: LaneMeans,
  has_intercept: Bool,
  waiting: List<Vector>,
  waiting_roots: Vector = [0.0; lane_count],
  waiting_rows: Int = 0,
}

// These have the fields of Means and of Mean, for each lane.
data LaneMeans {
  root_weights: Vector = [0.0; lane_count],
  carries: Vector = [0.0; lane_count],
  columns: List<LaneMean>,
}

data LaneMean {
  origins: Vector = [0.0; lane_count],
  offsets: Vector = [0.0; lane_count],
  carries: Vector = [0.0; lane_count],
  shares: Vector = [0.0; lane_count],
}

inline fn LaneMean.at(self, lane: Int) -> Mean {
  Mean {
    origin: @origins[lane],
    offset: @offsets[lane],
    carry: @carries[lane],
    share: @shares[lane],
  }
}

// Says whether lanes are faster than one table. With few rows, merging them at the end takes longer
// than they saved, and with many columns, they no longer fit in the processor's cache.
pub fn are_worthwhile(size: Size, rows: Size) -> Bool { size <= 100 and rows >= lane_count * size }

// The size counts the predictors and the response.
pub fn Lanes.new(size: Size, has_intercept: Bool) -> Lanes {
  Lanes {
    cells: List.filled(cell_count(size), [0.0; lane_count]),
    carries: List.filled(cell_count(size), [0.0; lane_count]),
    means: LaneMeans { columns: List.filled(size, LaneMean {}) },
    has_intercept,
    waiting: List.filled(size, [0.0; lane_count]),
  }
}

// A row isn't folded in until there's one for each lane.
pub inline fn Lanes.add(edit self, values: [F64], response: F64, weight: F64) {
  require values.size + 1 == @waiting.size

  for column, value in values { @waiting[column][@waiting_rows] = value }
  @waiting[values.size][@waiting_rows] = response
  @waiting_roots[@waiting_rows] = weight.sqrt()
  @waiting_rows += 1
  if @waiting_rows == lane_count {
    @means.add(edit @waiting, @waiting_roots, @has_intercept)
    rotate_in(edit @cells, edit @carries, edit @waiting)
    @waiting_rows = 0
  }
}

// Returns what one lane has folded. An intercept's row is left empty.
pub fn Lanes.shard(self, lane: Int) -> Shard {
  size = Int(@has_intercept) + @waiting.size
  var rows = List.filled(size, List.filled(size, 0.0)), cell = 0
  for row in Int(@has_intercept)..size {
    for column in row..size {
      rows[row][column] = @cells[cell][lane]
      cell += 1
    }
  }

  means = Means {
    root_weight: @means.root_weights[lane],
    carry: @means.carries[lane],
    columns: @means.columns.map(column => column.at(lane)),
  }

  Shard { rows, means }
}

// A Rotation for each lane.
data Rotations {
  cosines: Vector = [0.0; lane_count],
  sines: Vector = [0.0; lane_count],
  wholes: Vector = [0.0; lane_count],
  offsets: Vector = [0.0; lane_count],
}

inline fn Rotations.of(pivots: Vector, entries: Vector) -> Rotations {
  var all = Rotations {}
  for lane in 0..lane_count {
    rotation = Rotation.of(pivots[lane], entries[lane])
    (all.cosines[lane], all.sines[lane]) = (rotation.cosine, rotation.sine)
    (all.wholes[lane], all.offsets[lane]) = (rotation.whole, rotation.offset)
  }

  all
}

inline fn Rotations.at(self, lane: Int) -> Rotation {
  Rotation {
    cosine: @cosines[lane],
    sine: @sines[lane],
    whole: @wholes[lane],
    offset: @offsets[lane],
  }
}

// Does what Means.add does, in each lane.
simd fn LaneMeans.add(edit self, edit values: [Vector], roots: Vector, has_intercept: Bool) {
  own_roots = copy @root_weights
  rotations = Rotations.of(own_roots, roots)
  for lane in 0..lane_count {
    (@root_weights[lane], @carries[lane], _) =
      rotations.at(lane).apply(own_roots[lane], @carries[lane], roots[lane])
  }

  for at in 0..values.size {
    var column = @columns[at], value = values[at]
    for lane in 0..lane_count {
      join = Join {
        own_root: own_roots[lane],
        other_root: roots[lane],
        rotation: rotations.at(lane),
      }

      (mean, deviation) = join.add(column.at(lane), value[lane], has_intercept)
      (column.origins[lane], column.offsets[lane]) = (mean.origin, mean.offset)
      (column.carries[lane], column.shares[lane]) = (mean.carry, mean.share)
      value[lane] = deviation
    }

    (@columns[at], values[at]) = (column, value)
  }
}

simd fn rotate_in(edit cells: [Vector], edit carries: [Vector], edit values: [Vector]) {
  var start = 0
  for column in 0..values.size {
    edit rest = values[column..]
    edit row = cells[start..start + rest.size]
    edit carried = carries[start..start + rest.size]
    start += rest.size

    rotations = Rotations.of(row[0], rest[0])
    for at in 0..rest.size {
      var cell = row[at], carry = carried[at], value = rest[at]
      for lane in 0..lane_count {
        (cell[lane], carry[lane], value[lane]) =
          rotations.at(lane).apply(cell[lane], carry[lane], value[lane])
      }

      (row[at], carried[at], rest[at]) = (cell, carry, value)
    }
  }
}
