// Takes rows from the form that callers give them in to the form that the table needs.

import ./lanes { Lanes, lane_count }
import ./means { Means }
import ./screening { is_flawed, is_usable }
import ./triangle { Triangle }

// `values` holds `width` values for each response. With no weights, each row's is 1.
pub data Batch { width: Size, values: [F64], responses: [F64], weights: [F64]? }

// What the caller gave for a row. Claims use these two and not the code's own lookups below, so
// that one slip can't change both.
spec fn Batch.given_values(self, at: Int) -> [F64] { @values[at * @width..(at + 1) * @width] }

spec fn Batch.given_weight(self, at: Int) -> F64 {
  match @weights {
    some(weights) => weights[at]
    none => 1.0
  }
}

pub spec fn Batch.usable_before(self, end: Int) -> Int {
  range_list(0, end).count(at => is_usable(@given_values(at), @responses[at], @given_weight(at)))
}

pub spec fn Batch.flawed_before(self, end: Int) -> Int {
  range_list(0, end).count(at => is_flawed(@given_values(at), @responses[at], @given_weight(at)))
}

pub fn Batch.values_at(self, at: Int) -> [F64] {
  claim identical(result, @given_values(at))

  @values[at * @width..][..@width]
}

pub fn Batch.weight_at(self, at: Int) -> F64 {
  claim identical(result, @given_weight(at))

  if @weights is some(given) { given[at] } else { 1.0 }
}

// Lanes aren't checked for swamping, which only comes of weights that are further apart than this.
const lane_weight_range = 1e16

// Folds in the rows at these positions, which must have passed screening.
pub fn Batch.fold_into(self, edit table: Triangle, edit means: Means, positions: [Int]) {
  claim table.size == old table.size

  if not lanes.are_worthwhile(table.size, positions.size) {
    @fold_singly(edit table, edit means, positions)
    return
  }

  var least = 0.0
  for at in positions { least = max(least, @weight_at(at)) }
  least /= lane_weight_range

  // Each lane is a shard, with means of its own.
  var row = List.filled(@width + 1, 0.0), lighter = List<Int>()
  var tables = Lanes(row.size), lane_means = List.filled(lane_count, Means(row.size))
  for at in positions {
    if @weight_at(at) < least {
      lighter.push(at)
    } else {
      @weigh(at, edit row, edit lane_means[tables.waiting_rows], table.size > row.size)
      tables.fold(row)
    }
  }

  tables.finish()
  for lane, shard in lane_means {
    fold_shard(edit table, edit means, tables.rows(lane, table.size), shard)
  }

  @fold_into(edit table, edit means, lighter)
}

fn Batch.fold_singly(self, edit table: Triangle, edit means: Means, positions: [Int]) {
  claim table.size == old table.size

  has_intercept = table.size > @width + 1
  for at in positions {
    var row = List.filled(@width + 1, 0.0)
    @weigh(at, edit row, edit means, has_intercept)
    table.fold(row)
    if has_intercept { means.drop_swamped(table) }
  }

  if has_intercept { means.write_to(edit table) }
}

// Folds in the rows of another table, which has these means. They stand in for an intercept's row.
pub fn fold_shard(
  edit table: Triangle,
  edit means: Means,
  take rows: List<List<F64>>,
  other: Means,
) {
  claim table.size == old table.size

  deviations = means.merge(other)
  has_intercept = table.size > deviations.size
  if has_intercept { rows[0] = [0.0] + deviations }
  table.fold_all(rows)
  if has_intercept {
    means.drop_swamped(table)
    means.write_to(edit table)
  }
}

// Lays out a row's values and response, scaled by the root of its weight. Least squares on such
// rows is weighted least squares. With an intercept, they're measured from the means.
inline fn Batch.weigh(self, at: Int, edit row: [F64], edit means: Means, has_intercept: Bool) {
  require row.size == @width + 1

  root = @weight_at(at).sqrt()
  for column, value in @values_at(at) { row[column] = value }
  row[@width] = @responses[at]
  if has_intercept { means.add(edit row, root) } else { means.add_about_zero(edit row, root) }
}
