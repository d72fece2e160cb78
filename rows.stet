// Takes rows from the form that callers give them in to the form that the table needs.

import ./accumulator { Accumulator }
import ./lanes { Lanes, lane_count }
import ./screening { is_flawed, is_usable }

// `values` holds `width` values for each response. With no weights, each row's is 1.
pub data Batch { width: Size, values: [F64], responses: [F64], weights: [F64]? }

// What the caller gave for a row. Claims use these two and not the code's own lookups below, so
// that one slip can't change both.
spec fn Batch.given_values(self, at: Int) -> [F64] { @values[at * @width..(at + 1) * @width] }

spec fn Batch.given_weight(self, at: Int) -> F64 {
  match @weights {
    some(weights) => weights[at]
    none => 1.0
  }
}

pub spec fn Batch.usable_before(self, end: Int) -> Int {
  range_list(0, end).count(at => is_usable(@given_values(at), @responses[at], @given_weight(at)))
}

pub spec fn Batch.flawed_before(self, end: Int) -> Int {
  range_list(0, end).count(at => is_flawed(@given_values(at), @responses[at], @given_weight(at)))
}

pub fn Batch.values_at(self, at: Int) -> [F64] {
  claim identical(result, @given_values(at))

  @values[at * @width..][..@width]
}

pub fn Batch.weight_at(self, at: Int) -> F64 {
  claim identical(result, @given_weight(at))

  if @weights is some(given) { given[at] } else { 1.0 }
}

// Lanes aren't checked for swamping, which only comes of weights that are further apart than this.
const lane_weight_range = 1e16

// Folds in the rows at these positions, which must have passed screening.
pub fn Batch.fold_into(self, edit accumulator: Accumulator, positions: [Int]) {
  claim accumulator.has_shape_of(old accumulator)

  var rest = copy positions
  while lanes.are_worthwhile(accumulator.table.size, rest.size) {
    var heaviest = 0.0
    for at in rest { heaviest = max(heaviest, @weight_at(at)) }
    least = heaviest / lane_weight_range
    @fold_in_lanes(edit accumulator, rest.filter(at => @weight_at(at) >= least))
    rest.retain(at => @weight_at(at) < least)
  }

  @fold_singly(edit accumulator, rest)
}

fn Batch.fold_in_lanes(self, edit accumulator: Accumulator, positions: [Int]) {
  claim accumulator.has_shape_of(old accumulator)

  // Lanes fold nothing until each has a row, so they would lose the rows after the last full set.
  in_full_sets = positions.size - positions.size % lane_count
  var tables = Lanes(@width + 1, accumulator.has_intercept)
  for at in positions[..in_full_sets] { tables.add(@values_at(at), @responses[at], @weight_at(at)) }
  for lane in 0..lane_count { accumulator.add_shard(tables.shard(lane)) }
  @fold_singly(edit accumulator, positions[in_full_sets..])
}

fn Batch.fold_singly(self, edit accumulator: Accumulator, positions: [Int]) {
  claim accumulator.has_shape_of(old accumulator)

  for at in positions {
    accumulator.add_row(@values_at(at), @responses[at], @weight_at(at))
  }
}
