// An upper triangular table that stands for all the rows that were folded into it.
//
// Rotations keep every column's length and the angles between columns. So any least-squares
// question about the rows has the same answer for the table.

// The cells hold each row from its diagonal on, one row after another.
//
// A late or light row changes a cell by very little, and a run of such changes is rounded the same
// way each time. So each cell has a carry: what was rounded off it, to be added to its next change.
pub type Triangle {
  pub readonly size: Size,
  pub readonly cells: List<F64>,
  pub readonly carries: List<F64>,
}
  claim @cells.size == @size * (@size + 1) / 2
  claim @carries.size == @cells.size

// A Givens rotation, which turns the pair (pivot, entry) into (length, 0).
//
// The cosine is also given as `whole + offset`, where `whole` is the nearer of 0 and 1. That keeps
// the digits of a cosine that is nearly 1.
pub data Rotation { cosine: F64, sine: F64, whole: F64, offset: F64 }

// Powers of two, so that scaling by them is exact.
const scale_up = F64(1).ldexp(600)
const scale_down = F64(1).ldexp(-600)

pub inline fn Rotation.of(pivot: F64, entry: F64) -> Rotation {
  if entry == 0.0 {
    return Rotation { cosine: 1.0, sine: 0.0, whole: 1.0, offset: 0.0 }
  }

  // A pair whose squares would overflow or vanish is scaled first.
  magnitude = pivot + entry.abs()
  scale = if magnitude > 1e140 { scale_down } else if magnitude < 1e-140 { scale_up } else { 1.0 }
  (a, b) = (pivot * scale, entry * scale)
  length = (a * a + b * b).sqrt()
  (cosine, sine) = (a / length, b / length)
  (whole, offset) = if cosine > 0.5 { (1.0, -sine * sine / (1.0 + cosine)) } else { (0.0, cosine) }
  Rotation { cosine, sine, whole, offset }
}

// Returns the new values of a cell of the table, of its carry, and of the incoming value in the
// same column.
pub inline fn Rotation.apply(self, cell: F64, carry: F64, value: F64) -> (F64, F64, F64) {
  base = @whole * cell
  change = @sine * value + @offset * cell + @cosine * carry
  turned = base + change
  (turned, change - (turned - base), @cosine * value - @sine * cell)
}

pub fn cell_count(size: Size) -> Int { size * (size + 1) / 2 }

pub fn Triangle.new(size: Size) -> Triangle {
  zeros = List.filled(cell_count(size), 0.0)
  Triangle { size, cells: zeros, carries: zeros }
}

pub spec fn Triangle.is_blank(self) -> Bool {
  every number in @cells + @carries { number == 0.0 }
}

// One row of a table's cells, from its diagonal on. Each row is one cell shorter than the last.
spec fn packed_row(size: Int, cells: [F64], row: Int) -> [F64] {
  start = row * size - row * (row - 1) / 2
  cells[start..start + size - row]
}

fn Triangle.row_start(self, row: Int) -> Int { cell_count(@size) - cell_count(@size - row) }

pub fn Triangle.at(self, row: Int, column: Int) -> F64 {
  require 0 <= row < @size, 0 <= column < @size

  if column < row { 0.0 } else { @cells[@row_start(row) + column - row] }
}

pub inline fn Triangle.set_in_first_row(edit self, column: Int, value: F64) {
  require 0 <= column < @size

  (@cells[column], @carries[column]) = (value, 0.0)
}

// Returns a row from its diagonal on.
pub fn Triangle.row(self, row: Int) -> [F64] {
  require 0 <= row < @size
  claim identical(result, packed_row(@size, @cells, row))

  @cells[@row_start(row)..][..@size - row]
}

// Rotates a row into the table. A short row is taken to begin with zeros.
pub fn Triangle.fold(edit self, take values: List<F64>) {
  require values.size <= @size

  start = @row_start(@size - values.size)
  rotate_in(edit @cells[start..], edit @carries[start..], edit values)
}

// Returns the rows in full, with their zeros.
pub fn Triangle.rows(self) -> List<List<F64>> {
  List.filled_by(@size, row => List.filled_by(@size, column => @at(row, column)))
}

// Rotates full rows into the table, a column at a time, with that column's largest value first.
//
// A heavy row can have a tiny value, as it does for a settled predictor. If that became the pivot,
// the light rows would be mixed with a heavy one, and lose their digits.
pub fn Triangle.fold_all(edit self, take rows: List<List<F64>>) {
  claim @size == old @size

  rotate_all_in(edit @cells, edit @carries, edit rows, @size)
}

simd fn rotate_all_in(edit cells: [F64], edit carries: [F64], edit rows: [List<F64>], size: Size) {
  var start = 0
  for column in 0..size {
    end = start + size - column
    if rows.find_max_by(row => row[column].abs()) is some(largest) { rows.swap(0, largest) }
    for edit row in rows {
      rotate(edit cells[start..end], edit carries[start..end], edit row[column..])
    }

    start = end
  }
}

simd fn rotate_in(edit cells: [F64], edit carries: [F64], edit values: [F64]) {
  var start = 0
  for column in 0..values.size {
    end = start + values.size - column
    rotate(edit cells[start..end], edit carries[start..end], edit values[column..])
    start = end
  }
}

// Rotates the first of the values into a row's diagonal, and leaves the rest for the rows below.
inline fn rotate(edit row: [F64], edit carries: [F64], edit values: [F64]) {
  if values[0] == 0.0 { return }

  rotation = Rotation.of(row[0], values[0])
  (row[0], carries[0], _) = rotation.apply(row[0], carries[0], values[0])
  for at in 1..values.size {
    (row[at], carries[at], values[at]) = rotation.apply(row[at], carries[at], values[at])
  }
}

// Multiplies a weight by a factor, and so a cell by its root.
//
// A run of fades would round the same way each time, so what is rounded off the root and off each
// product goes into the carries.
pub type Fade { root: F64, root_carry: F64 }

pub fn Fade.new(factor: F64) -> Fade {
  root = factor.sqrt()
  Fade { root, root_carry: root.mul_add(-root, factor) / (2.0 * root) }
}

// Returns the new values of a cell and of its carry.
pub inline fn Fade.apply(self, cell: F64, carry: F64) -> (F64, F64) {
  product = @root * cell
  lost = @root.mul_add(cell, -product) + @root_carry * cell + @root * carry
  faded = product + lost

  // A cell that is too small to have a carry can be rounded back to itself, and would stay for ever
  // while the rest of its column faded.
  is_stuck = faded == cell and cell.abs() < F64.smallest_normal()
  (if is_stuck { cell.nextafter(0.0) } else { faded }, lost - (faded - product))
}

pub fn Triangle.fade(edit self, fade: Fade) {
  claim @size == old @size

  for at, edit cell in @cells { (cell, @carries[at]) = fade.apply(cell, @carries[at]) }

  // A row whose diagonal has faded to 0 must be empty, but may still hold some of the later
  // columns.
  for column in 0..@size {
    if @at(column, column) == 0.0 { @leave_out(column) }
  }
}

pub fn Triangle.column_length(self, column: Int, from_row: Int = 0) -> F64 {
  var length = 0.0
  for row in from_row..=column { length = length.hypot(@at(row, column)) }
  length
}

// Empties a column's own row, and rotates what that held into the rows below. The later columns
// are then as they would have been without this one.
pub fn Triangle.leave_out(edit self, column: Int) {
  require 0 <= column < @size

  start = @row_start(column)
  end = start + @size - column
  rest = copy @cells[start + 1..end]
  @cells[start..end].fill(0.0)
  @carries[start..end].fill(0.0)
  @fold(rest)
}

// Returns the multiples of the earlier columns whose sum comes closest to this one. A column that
// was left out gets 0.
pub fn Triangle.regress(self, column: Int) -> List<F64> {
  require 0 <= column < @size

  var multiples = List.filled(column, 0.0)
  for row in reverse 0..column {
    cells = @row(row)
    if cells[0] == 0.0 { continue }

    var unexplained = cells[column - row]
    for later in row + 1..column { unexplained -= cells[later - row] * multiples[later] }
    multiples[row] = unexplained / cells[0]
  }

  multiples
}

// No cell is longer than its column could be, and no more rows are started than were folded.
pub spec fn are_plausible_cells(size: Int, cells: [F64], rows: Int, max_value: F64) -> Bool {
  2 * cells.size == size * (size + 1)
    and (every cell in cells {
      cell.is_finite() and cell.abs() <= 2.0 * max_value * F64(rows).sqrt()
    })
    and (every row in 0..size {
      is_started(packed_row(size, cells, row)) or is_unused(packed_row(size, cells, row))
    })
    and range_list(0, size).count(row => is_started(packed_row(size, cells, row))) <= rows
}

// Each is no more than its cell's last digit.
pub spec fn are_plausible_carries(cells: [F64], carries: [F64]) -> Bool {
  carries.size == cells.size and every at, carry in carries {
    carry.is_finite() and carry.abs() <= F64.epsilon() * cells[at].abs()
  }
}

spec fn is_started(row: [F64]) -> Bool { row.size > 0 and row[0] > 0.0 }

spec fn is_unused(row: [F64]) -> Bool {
  every cell in row { cell == 0.0 }
}

// Returns none if the cells and carries plainly didn't come from `rows` rows, with no value larger
// than `max_value`.
pub fn Triangle.restore(
  size: Size,
  take cells: List<F64>,
  take carries: List<F64>,
  rows: Int,
  max_value: F64,
) -> Triangle? {
  claim (result is not none)
    == (are_plausible_cells(size, old cells, rows, max_value)
      and are_plausible_carries(old cells, old carries))
  claim if result is some(triangle) {
    triangle.size == size
      and identical(triangle.cells, old cells)
      and identical(triangle.carries, old carries)
  }

  // No cell is longer than its column. The 2 leaves room for rounding.
  max_cell = 2.0 * max_value * F64(rows).sqrt()
  if cells.size != cell_count(size) { return none }
  if not cells.all(cell => cell.is_finite() and cell.abs() <= max_cell) { return none }
  if carries.size != cells.size { return none }
  for at, carry in carries {
    if not (carry.is_finite() and carry.abs() <= F64.epsilon() * cells[at].abs()) { return none }
  }

  // Each folded row starts at most one row of the table, and gives it a positive diagonal.
  triangle = Triangle { size, cells, carries }
  var started = 0
  for at in 0..size {
    invariant started
      == range_list(0, at).count(row => is_started(packed_row(size, triangle.cells, row)))
    invariant every row in 0..at {
      is_started(packed_row(size, triangle.cells, row))
        or is_unused(packed_row(size, triangle.cells, row))
    }

    row = triangle.row(at)
    if row[0] > 0.0 { started += 1 } else if row.any(cell => cell != 0.0) { return none }
  }

  if started <= rows { triangle } else { none }
}
