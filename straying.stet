// Finds the redundant predictors that new rows have moved away from what a baseline saw of them.
//
// A row's gap is a predictor's value, less what the earlier kept columns give for it. The length
// of some rows' gaps is the root of the sum of weight × gap².

import ./rounding { Allowance }
import ./solving { System }
import ./wide { Wide }

// A predictor has strayed if its gaps are more than this many times the baseline's.
const max_growth = 10.0

// How the earlier kept columns explain a redundant one, in the baseline's rows.
pub type Relation {
  pub readonly column: Int,
  multiples: List<Wide>,

  // The length of the gaps, and how much of that may be rounding error.
  gap_length: Wide,
  rounding: Wide,
}

// Stands for `count` rows, with a value for each of the baseline's columns but the response. A
// period is given as its table's rows, whose gaps have the same length as those of its own. One row
// is given with its weight beside it, and its gap is measured as if that were 1.
pub data NewRows { rows: List<List<F64>>, count: Int, weight: F64 = 1.0 }

pub spec fn is_redundant_predictor(system: System, column: Int) -> Bool {
  Int(system.has_intercept) <= column < system.is_fitted.size and not system.is_fitted[column]
}

// Returns a relation for each redundant predictor, in order.
pub fn relations_in(system: System) -> List<Relation> {
  claim every relation in result { is_redundant_predictor(system, relation.column) }

  var relations = List<Relation>()
  for column in Int(system.has_intercept)..system.is_fitted.size {
    if system.is_fitted[column] { continue }

    multiples = system.multiples(column)
    rounding = system.allowance().in_gaps(multiples, system.lengths)
    relations.push(Relation { column, multiples, gap_length: system.unexplained(column), rounding })
  }

  relations
}

pub fn strayed_columns(system: System, relations: [Relation], later: NewRows) -> List<Int> {
  claim every column in result {
    any relation in relations { relation.column == column }
  }

  if relations.is_empty() { return [] }

  forecasts = later.rows.map(row => system.forecasts(row))
  lengths = List.filled_by(system.is_fitted.size, column => {
    root_of_sum(later.rows.size, at => Wide(later.rows[at][column]).squared())
  })

  // Gaps like the baseline's would be this many times as long as its own, going by the count of
  // rows or by their weight. A row's weight is divided out here, so that it can't take a value
  // beyond what a float holds. The intercept's length is the root of the total weight.
  by_count = Wide(F64(later.count) / F64(system.rows)).over(Wide(later.weight)).sqrt()
  by_weight = if system.has_intercept { lengths[0].over(system.lengths[0]) } else { Wide(0.0) }
  proportion = if by_weight.exceeds(by_count) { by_weight } else { by_count }

  // The new rows were rounded too, and a long period more than one row.
  own_allowance = Allowance(later.count, system.lengths.size)
  strays = relations.filter(relation => {
    column = relation.column
    gap_length = root_of_sum(later.rows.size, at => {
      Wide(later.rows[at][column]).minus(forecasts[at][column].value).squared()
    })

    reach = root_of_sum(later.rows.size, at => forecasts[at][column].leverage)
    own_rounding = own_allowance.in_gaps(relation.multiples, lengths)
    gap_length.exceeds(relation.limit(proportion, reach).plus(own_rounding))
  })

  strays.map(relation => relation.column)
}

// Returns the longest that the baseline lets new gaps be.
//
// Its rounding error tilts the relation, which matters more the further the new rows lie from its
// own. `reach`, the root of their leverage, is the most that an error can be multiplied by.
fn Relation.limit(self, proportion: Wide, reach: Wide) -> Wide {
  // Gaps that may be nothing but rounding error count for no more than such an error could.
  // Otherwise they would hide a broken relation in rows that are much lighter than the baseline's.
  is_exact = not @gap_length.exceeds(@rounding)
  scale = if is_exact and proportion.exceeds(reach) { reach } else { proportion }
  Wide(max_growth).times(@gap_length).times(scale).plus(@rounding.times(reach))
}

fn root_of_sum(count: Size, term: fn(Int) -> Wide) -> Wide {
  var sum = Wide(0.0)
  for at in 0..count { sum = sum.plus(term(at)) }
  sum.sqrt()
}
