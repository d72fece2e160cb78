// Folds rows into several triangular tables side by side, one in each lane of a vector.
//
// Each rotation of a row has to wait for the square root and the division of the one before it.
// Rows that go to different tables don't wait for each other.

import ./triangle { Rotation, cell_count }

pub const lane_count = 16

type Vector = [F64; lane_count]

// The cells and carries are laid out as a Triangle's are. `waiting` has a vector for each column,
// whose first `waiting_rows` lanes hold rows that haven't been folded in yet.
pub type Lanes {
  cells: List<Vector>,
  carries: List<Vector>,
  waiting: List<Vector>,
  pub readonly waiting_rows: Int,
}

// Says whether lanes are faster than one table. With few rows, merging them at the end takes longer
// than they saved, and with many columns, they no longer fit in the processor's cache.
pub fn are_worthwhile(size: Size, rows: Size) -> Bool { size <= 100 and rows >= lane_count * size }

pub fn Lanes.new(size: Size) -> Lanes {
  Lanes {
    cells: List.filled(cell_count(size), [0.0; lane_count]),
    carries: List.filled(cell_count(size), [0.0; lane_count]),
    waiting: List.filled(size, [0.0; lane_count]),
    waiting_rows: 0,
  }
}

// The row goes to lane `waiting_rows`.
pub inline fn Lanes.fold(edit self, values: [F64]) {
  require values.size == @waiting.size

  for column, value in values { @waiting[column][@waiting_rows] = value }
  @waiting_rows += 1
  if @waiting_rows == lane_count {
    rotate_in(edit @cells, edit @carries, edit @waiting)
    @waiting_rows = 0
  }
}

// Folds in the rows that are waiting, with zeros in the other lanes.
pub fn Lanes.finish(edit self) {
  zeros = List.filled(@waiting.size, 0.0)
  while @waiting_rows != 0 { @fold(zeros) }
}

// Returns a finished lane's rows, as those of a table of that size whose first ones may be unused.
pub fn Lanes.rows(self, lane: Int, size: Size) -> List<List<F64>> {
  var rows = List.filled(size, List.filled(size, 0.0)), cell = 0
  for row in size - @waiting.size..size {
    for column in row..size {
      rows[row][column] = @cells[cell][lane]
      cell += 1
    }
  }

  rows
}

simd fn rotate_in(edit cells: [Vector], edit carries: [Vector], edit values: [Vector]) {
  var start = 0
  for column in 0..values.size {
    edit rest = values[column..]
    edit row = cells[start..start + rest.size]
    edit carried = carries[start..start + rest.size]
    start += rest.size

    var cosines = [0.0; lane_count], sines = [0.0; lane_count]
    var wholes = [0.0; lane_count], offsets = [0.0; lane_count]
    (pivots, entries) = (row[0], rest[0])
    for lane in 0..lane_count {
      rotation = Rotation.of(pivots[lane], entries[lane])
      (cosines[lane], sines[lane]) = (rotation.cosine, rotation.sine)
      (wholes[lane], offsets[lane]) = (rotation.whole, rotation.offset)
    }

    for at in 0..rest.size {
      var cell = row[at], carry = carried[at], value = rest[at]
      for lane in 0..lane_count {
        rotation = Rotation {
          cosine: cosines[lane],
          sine: sines[lane],
          whole: wholes[lane],
          offset: offsets[lane],
        }

        (cell[lane], carry[lane], value[lane]) =
          rotation.apply(cell[lane], carry[lane], value[lane])
      }

      (row[at], carried[at], rest[at]) = (cell, carry, value)
    }
  }
}
