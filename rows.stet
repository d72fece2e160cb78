// Takes rows from the form that callers give them in to the form that the table needs.

import ./lanes { Lanes, lane_count }
import ./means { Means }
import ./screening { is_flawed, is_usable }
import ./triangle { Triangle }

// `values` holds `width` values for each response. With no weights, each row's is 1.
pub data Batch { width: Size, values: [F64], responses: [F64], weights: [F64]? }

// What the caller gave for a row. Claims use these two and not the code's own lookups below, so
// that one slip can't change both.
spec fn Batch.given_values(self, at: Int) -> [F64] { @values[at * @width..(at + 1) * @width] }

spec fn Batch.given_weight(self, at: Int) -> F64 {
  match @weights {
    some(weights) => weights[at]
    none => 1.0
  }
}

pub spec fn Batch.usable_before(self, end: Int) -> Int {
  range_list(0, end).count(at => is_usable(@given_values(at), @responses[at], @given_weight(at)))
}

pub spec fn Batch.flawed_before(self, end: Int) -> Int {
  range_list(0, end).count(at => is_flawed(@given_values(at), @responses[at], @given_weight(at)))
}

pub fn Batch.values_at(self, at: Int) -> [F64] {
  claim identical(result, @given_values(at))

  @values[at * @width..][..@width]
}

pub fn Batch.weight_at(self, at: Int) -> F64 {
  claim identical(result, @given_weight(at))

  if @weights is some(given) { given[at] } else { 1.0 }
}

// Lanes aren't checked for swamping, which only comes of weights that are further apart than this.
const lane_weight_range = 1e16

// Folds in the rows at these positions, which must have passed screening.
pub fn Batch.fold_into(self, edit table: Triangle, edit means: Means, positions: [Int]) {
  claim table.size == old table.size

  var rest = copy positions
  while lanes.are_worthwhile(table.size, rest.size) {
    var heaviest = 0.0
    for at in rest { heaviest = max(heaviest, @weight_at(at)) }
    least = heaviest / lane_weight_range
    @fold_in_lanes(edit table, edit means, rest.filter(at => @weight_at(at) >= least))
    rest.retain(at => @weight_at(at) < least)
  }

  @fold_singly(edit table, edit means, rest)
}

fn Batch.fold_in_lanes(self, edit table: Triangle, edit means: Means, positions: [Int]) {
  claim table.size == old table.size

  cut = positions.size - positions.size % lane_count
  var tables = Lanes(@width + 1, has_intercept: table.size > @width + 1)
  for at in positions[..cut] { tables.add(@values_at(at), @responses[at], @weight_at(at)) }
  for lane in 0..lane_count {
    (rows, lane_means) = tables.shard(lane)
    fold_shard(edit table, edit means, rows, lane_means)
  }

  @fold_singly(edit table, edit means, positions[cut..])
}

// Least squares on rows that are scaled by the roots of their weights is weighted least squares.
fn Batch.fold_singly(self, edit table: Triangle, edit means: Means, positions: [Int]) {
  claim table.size == old table.size

  has_intercept = table.size > @width + 1
  for at in positions {
    var row = @values_at(at) + [@responses[at]]
    means.add(edit row, @weight_at(at).sqrt(), has_intercept)
    table.fold(row)
    if has_intercept { means.drop_swamped(table) }
  }

  if has_intercept { means.write_to(edit table) }
}

// Folds in the rows of another table, which has these means. They stand in for an intercept's row.
pub fn fold_shard(
  edit table: Triangle,
  edit means: Means,
  take rows: List<List<F64>>,
  other: Means,
) {
  claim table.size == old table.size

  deviations = means.merge(other)
  has_intercept = table.size > deviations.size
  if has_intercept { rows[0] = [0.0] + deviations }
  table.fold_all(rows)
  if has_intercept {
    means.drop_swamped(table)
    means.write_to(edit table)
  }
}
