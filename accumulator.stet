// A triangular table that stays precise over a long stream.
//
// Past about 100 million rows, one more row changes a table so little that the rounding errors stop
// canceling out. So rows go into a table of recent ones, which now and then is merged into the
// rest.

import ./triangle { Triangle }

// With this many, neither table takes 100 million rows until the stream has had a trillion.
const max_recent_rows = 1 << 16

pub type Accumulator { settled: Triangle, recent: Triangle, recent_rows: Int }
  claim @recent.size == @settled.size

// Starts from the rows that a table already stands for.
pub fn Accumulator.new(take settled: Triangle) -> Accumulator {
  recent = Triangle.new(settled.size)
  Accumulator { settled, recent, recent_rows: 0 }
}

pub fn Accumulator.size(self) -> Size { @settled.size }

pub spec fn Accumulator.is_blank(self) -> Bool {
  every cell in @settled.cells + @recent.cells { cell == 0.0 }
}

// Says that it has the rows that a table with these cells stands for, and no others.
pub spec fn Accumulator.holds_only(self, cells: [F64]) -> Bool {
  identical(@settled.cells, cells) and every cell in @recent.cells { cell == 0.0 }
}

// Rotates a row in. A short row is taken to begin with zeros.
pub fn Accumulator.fold(edit self, take values: List<F64>) {
  claim @size() == old @size()

  @recent.fold(values)
  @recent_rows += 1
  if @recent_rows == max_recent_rows { self = Accumulator(@total()) }
}

pub fn Accumulator.merge(edit self, other: Accumulator) {
  require other.size() == @size()
  claim @size() == old @size()

  table = other.total()
  for row in 0..table.size { @fold(copy table.row(row)) }
}

// Returns one table for all of the rows.
pub fn Accumulator.total(self) -> Triangle {
  claim result.size == @size()

  var total = copy @settled
  for row in 0..@recent.size { total.fold(copy @recent.row(row)) }
  total
}
