// Fits a linear model to a stream of weighted rows, without keeping them.
//
// Each row is rotated into a small triangular table and then forgotten. This file has the calls
// that change a summary, and its parts have those that read one.

pub module

part fitting, baseline, snapshot

import bytes { Bytes }
import json { Json }
import ./accumulator { Accumulator, column_count }
import ./means { are_plausible_means }
import ./older_saves { are_carries_from, carries_or_zeros }
import ./rows { Batch }
import ./screening { has_bad_value, is_flawed, is_usable, max_weighted_value, screen }
import ./solving { Forecast, System }
import ./straying { NewRows, Relation, is_redundant_predictor, relations_in, strayed_columns }
import ./student { max_level, min_level }
import ./triangle { Triangle, are_plausible_carries, are_plausible_cells }
import ./wide { Wide }

// What became of a row: it was `accepted`, `rejected(flaw)`, or sound but `weightless`.
pub type Outcome = screening.Outcome

// Why a row was rejected: `not_finite`, `negative_weight` or `too_large`.
pub type Flaw = screening.Flaw

// A coefficient and its standard error.
pub type Estimate = solving.Estimate

// These are public only because a Snapshot holds them.
pub type Means = means.Means
pub type Mean = means.Mean

// Stands for a value that a row doesn't have. Any NaN does.
pub const missing: F64 = F64.nan()

// Why a call was refused. A call that is refused changes nothing.
pub type Problem =
  | repeated_predictor(Text)
  | unknown_predictor(Text)
  | wrong_size(WrongSize)
  | different_models
  | too_many_rows
  | out_of_range

pub data WrongSize { expected: Int, given: Int }

Problem is Shown {
  fn text(self) -> Text {
    match self {
      :repeated_predictor(name) => "the predictor {name} is named twice"
      :unknown_predictor(name) => "there is no predictor named {name}"
      :wrong_size(size) => "expected {size.expected} values, but got {size.given}"
      :different_models => "the summaries differ in their predictors or their intercept"
      :too_many_rows => "there would be more rows than an Int can count"
      :out_of_range => "an estimate is too large for a float"
    }
  }
}

// All that least squares needs to know about the rows so far.
pub type Summary {
  pub readonly predictors: List<Text>,
  pub readonly has_intercept: Bool,
  pub readonly accepted_rows: Int,
  pub readonly rejected_rows: Int,
  accumulator: Accumulator,
}
  claim @accepted_rows >= 0 and @rejected_rows >= 0
  claim @accepted_rows + @rejected_rows <= Int.max_value()
  claim are_distinct(@predictors)
  claim @accumulator.has_intercept == @has_intercept

  // The table doesn't grow with the rows.
  claim @accumulator.table.size == Int(@has_intercept) + @predictors.size + 1

spec fn Summary.counted_rows(self) -> Int { @accepted_rows + @rejected_rows }

spec fn are_distinct(names: [Text]) -> Bool {
  every at, name in names { not names[..at].has(name) }
}

spec fn is_repeated(name: Text, names: [Text]) -> Bool {
  any at, each in names { each == name and names[..at].has(name) }
}

// Starts a summary with no rows. Without an intercept, its fits pass through the origin.
pub fn Summary.new(predictors: [Text], has_intercept: Bool = true) -> Summary fails Problem {
  claim succeeds == are_distinct(predictors)
  claim if fails problem {
    problem is :repeated_predictor(name) and is_repeated(name, predictors)
  }

  claim if succeeds {
    result.predictors == predictors and result.has_intercept == has_intercept
  }

  claim if succeeds {
    result.accepted_rows == 0 and result.rejected_rows == 0 and result.accumulator.table.is_blank()
  }

  check_distinct(predictors)
  Summary {
    predictors: copy predictors,
    has_intercept,
    accepted_rows: 0,
    rejected_rows: 0,
    accumulator: Accumulator(predictors.size, has_intercept),
  }
}

fn check_distinct(names: [Text]) fails Problem {
  claim succeeds == are_distinct(names)
  claim if fails problem {
    problem is :repeated_predictor(name) and is_repeated(name, names)
  }

  var seen = Set<Text>()
  for at, name in names {
    invariant every other: Text { seen.has(other) == names[..at].has(other) }

    if not seen.add(name) { fail :repeated_predictor(name) }
  }
}

fn check_size(given: Int, expected: Int) fails Problem {
  if given != expected { fail :wrong_size(WrongSize { expected, given }) }
}

// No stream gets this far, but merging doubles a count in one step.
fn Summary.check_room(self, new_rows: Int) fails Problem {
  if new_rows > Int.max_value() - @accepted_rows - @rejected_rows { fail :too_many_rows }
}

// Adds one row, which has a value for each predictor, in their order. The weight is the row's
// precision: one over its variance, in any unit.
pub fn Summary.add(edit self, values: [F64], response: F64, weight: F64 = 1.0) -> Outcome
    fails Problem {
  claim fails == (values.size != @predictors.size or old @counted_rows() + 1 > Int.max_value())
  claim if fails problem {
    if values.size == @predictors.size {
      problem is :too_many_rows
    } else {
      problem is :wrong_size(size)
        and size.expected == @predictors.size
        and size.given == values.size
    }
  }

  claim if fails { identical(self, old self) }
  claim if succeeds and has_bad_value(values, response, weight) { result == :rejected(:not_finite) }
  claim if succeeds { (result == :accepted) == is_usable(values, response, weight) }
  claim if succeeds {
    (result is :rejected(_)) == is_flawed(values, response, weight)
  }

  claim if succeeds {
    match result {
      :accepted => identical(self, Summary {
        ..old self,
        accumulator: @accumulator,
        accepted_rows: old @accepted_rows + 1,
      })
      :rejected(_) => identical(self, Summary { ..old self, rejected_rows: old @rejected_rows + 1 })
      :weightless => identical(self, old self)
    }
  }

  check_size(values.size, @predictors.size)
  @check_room(1)
  outcome = screen(values, response, weight)
  match outcome {
    :accepted => {
      @accept(Batch { width: values.size, values, responses: [response], weights: [weight] }, [0])
    }
    :rejected(_) => @rejected_rows += 1
    :weightless => {}
  }

  outcome
}

// Adds many rows, as `add` would to within rounding, but several times as fast. `values` has the
// first row's values, then the second's, and so on. With no `weights`, each row's is 1.
pub fn Summary.add_batch(edit self, values: [F64], responses: [F64], weights: [F64]? = none)
    fails Problem {
  spec sizes_differ = values.size != responses.size * (old @predictors).size
    or (weights is some(given) and given.size != responses.size)
  claim fails == (sizes_differ or old @counted_rows() + responses.size > Int.max_value())
  claim if fails problem {
    if sizes_differ { problem is :wrong_size(_) } else { problem is :too_many_rows }
  }

  claim if fails { identical(self, old self) }
  claim if @accepted_rows == old @accepted_rows {
    identical(self, Summary { ..old self, rejected_rows: @rejected_rows })
  }

  spec all = Batch { width: (old @predictors).size, values, responses, weights }
  claim if succeeds {
    @accepted_rows == old @accepted_rows + all.usable_before(responses.size)
  }

  claim if succeeds {
    @rejected_rows == old @rejected_rows + all.flawed_before(responses.size)
  }

  check_size(values.size, responses.size * @predictors.size)
  if weights is some(given) { check_size(given.size, responses.size) }
  @check_room(responses.size)

  // Screening comes first, so that a bad row has no say in how the others are folded and rounded.
  batch = Batch { width: @predictors.size, values, responses, weights }
  var accepted = List<Int>(), rejected = 0
  for at in 0..responses.size {
    invariant accepted.size == batch.usable_before(at) and rejected == batch.flawed_before(at)

    match screen(batch.values_at(at), responses[at], batch.weight_at(at)) {
      :accepted => accepted.push(at)
      :rejected(_) => rejected += 1
      :weightless => {}
    }
  }

  if not accepted.is_empty() { @accept(batch, accepted) }
  @rejected_rows += rejected
}

// Takes in the rows at these positions, which must have passed screening.
fn Summary.accept(edit self, batch: Batch, positions: [Int]) {
  require @accepted_rows + @rejected_rows + positions.size <= Int.max_value()
  claim identical(self, Summary {
    ..old self,
    accumulator: @accumulator,
    accepted_rows: old @accepted_rows + positions.size,
  })

  batch.fold_into(edit @accumulator, positions)
  @accepted_rows += positions.size
}

// Takes in all the rows of another summary, which must have the same predictors in the same order.
pub fn Summary.merge(edit self, other: Summary) fails Problem {
  spec models_differ =
    other.predictors != old @predictors or other.has_intercept != old @has_intercept
  claim fails == (models_differ or old @counted_rows() + other.counted_rows() > Int.max_value())
  claim if fails problem {
    if models_differ { problem is :different_models } else { problem is :too_many_rows }
  }

  claim if fails { identical(self, old self) }
  claim if succeeds {
    identical(self, Summary {
      ..old self,
      accumulator: @accumulator,
      accepted_rows: old @accepted_rows + other.accepted_rows,
      rejected_rows: old @rejected_rows + other.rejected_rows,
    })
  }

  if other.predictors != @predictors or other.has_intercept != @has_intercept {
    fail :different_models
  }

  @check_room(other.accepted_rows + other.rejected_rows)

  // The table that is folded in loses its carries. If that could be the one with more rows, a
  // total that is merged into each new shard would be rounded again every time.
  if other.accepted_rows > @accepted_rows {
    smaller = replace(edit @accumulator, other.accumulator)
    @accumulator.merge(smaller)
  } else {
    @accumulator.merge(other.accumulator)
  }

  @accepted_rows += other.accepted_rows
  @rejected_rows += other.rejected_rows
}

// Why a fade was refused. It isn't among Problem's cases, so that a caller's match on a Problem
// needn't know of it.
pub data BadFactor {}

BadFactor is Shown {
  fn text(self) -> Text { "the factor must be more than 0 and at most 1" }
}

// Multiplies the weight of each row so far by the factor, which is more than 0 and at most 1. Later
// rows keep the weights that they come with.
pub fn Summary.fade(edit self, factor: F64) fails BadFactor {
  claim succeeds == (factor > 0.0 and factor <= 1.0)
  claim if fails or factor == 1.0 or old @accepted_rows == 0 { identical(self, old self) }
  claim identical(self, Summary { ..old self, accumulator: @accumulator })

  if not (0.0 < factor <= 1.0) { fail BadFactor {} }
  if @accepted_rows == 0 { return }

  limited = max(factor, @least_factor())
  if limited < 1.0 { @accumulator.fade(limited) }
}

// Returns the factor below which rounding would begin to hide the intercept, and a constant could
// then take its place. The intercept's cell is the root of the total weight. Rows that have come
// down that far are much lighter than any weight that a float holds, so they needn't fade further.
fn Summary.least_factor(self) -> F64 {
  if not @has_intercept { return 0.0 }
  (F64(@accepted_rows) * F64.smallest_normal() / @accumulator.table.at(0, 0)).powi(2)
}
