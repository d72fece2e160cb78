// Takes rows from the form that callers give them in to the form that the table needs.

import ./lanes { Lanes }
import ./means { Means }
import ./screening { is_flawed, is_usable }
import ./triangle { Triangle }

// `values` holds `width` values for each response. With no weights, each row's is 1.
pub data Batch { width: Size, values: [F64], responses: [F64], weights: [F64]? }

// What the caller gave for a row. Claims use these two and not the code's own lookups below, so
// that one slip can't change both.
spec fn Batch.given_values(self, at: Int) -> [F64] { @values[at * @width..(at + 1) * @width] }

spec fn Batch.given_weight(self, at: Int) -> F64 {
  match @weights {
    some(weights) => weights[at]
    none => 1.0
  }
}

pub spec fn Batch.usable_before(self, end: Int) -> Int {
  range_list(0, end).count(at => is_usable(@given_values(at), @responses[at], @given_weight(at)))
}

pub spec fn Batch.flawed_before(self, end: Int) -> Int {
  range_list(0, end).count(at => is_flawed(@given_values(at), @responses[at], @given_weight(at)))
}

pub fn Batch.values_at(self, at: Int) -> [F64] {
  claim identical(result, @given_values(at))

  @values[at * @width..][..@width]
}

pub fn Batch.weight_at(self, at: Int) -> F64 {
  claim identical(result, @given_weight(at))

  if @weights is some(given) { given[at] } else { 1.0 }
}

// Folds in the rows at these positions, which must have passed screening.
pub fn Batch.fold_into(self, edit table: Triangle, edit means: Means, positions: [Int]) {
  claim table.size == old table.size

  var side_by_side: Lanes? = none, row = List.filled(@width + 1, 0.0)
  has_intercept = table.size > row.size
  if lanes.are_worthwhile(table.size, positions.size) { side_by_side = Lanes(row.size) }
  for at in positions {
    weigh(edit row, edit means, @values_at(at), @responses[at], @weight_at(at), has_intercept)
    if edit side_by_side is some(tables) { tables.fold(row) } else { table.fold(row) }
  }

  if side_by_side is some(tables) { tables.merge_into(edit table) }
  if has_intercept { means.write_to(edit table) }
}

// Lays out a row's values and response, scaled by the root of its weight. Least squares on such
// rows is weighted least squares. With an intercept, they're measured from the means.
inline fn weigh(
  edit row: [F64],
  edit means: Means,
  values: [F64],
  response: F64,
  weight: F64,
  has_intercept: Bool,
) {
  require values.size + 1 == row.size

  root = weight.sqrt()
  for at, value in values { row[at] = value }
  row[values.size] = response
  if has_intercept {
    means.add(edit row, root)
  } else {
    for edit value in row { value *= root }
  }
}
