// Fits a linear model to a stream of weighted rows, without keeping them.
//
// Each row is rotated into a small triangular table and then forgotten.

pub module

part baseline

import bytes { Bytes }
import json { Json }
import ./means { are_plausible_means }
import ./rows { Batch, fold_shard }
import ./screening { has_bad_value, is_flawed, is_usable, max_weighted_value, screen }
import ./solving { Forecast, System }
import ./straying { NewRows, Relation, is_redundant_predictor, relations_in, strayed_columns }
import ./student { max_level, min_level }
import ./triangle { Fade, Triangle, are_plausible_carries, are_plausible_cells }
import ./wide { Wide }

// What became of a row: it was `accepted`, `rejected(flaw)`, or sound but `weightless`.
pub type Outcome = screening.Outcome

// Why a row was rejected: `not_finite`, `negative_weight` or `too_large`.
pub type Flaw = screening.Flaw

// Stands for a value that a row doesn't have. Any NaN does.
pub const missing: F64 = F64.nan()

// A predictor is redundant if the part that the intercept and the earlier kept ones don't explain
// is at most this fraction of its weighted length about its mean, or about zero if there's no
// intercept. With 0, only rounding error is allowed for.
pub type Tolerance = F64 where 0.0 <= it < 1.0

pub const default_tolerance: Tolerance = 1e-9

// Why a call was refused. A call that is refused changes nothing.
pub type Problem =
  | repeated_predictor(Text)
  | unknown_predictor(Text)
  | wrong_size(WrongSize)
  | different_models
  | too_many_rows
  | out_of_range

pub data WrongSize { expected: Int, given: Int }

Problem is Shown {
  fn text(self) -> Text {
    match self {
      :repeated_predictor(name) => "the predictor {name} is named twice"
      :unknown_predictor(name) => "there is no predictor named {name}"
      :wrong_size(size) => "expected {size.expected} values, but got {size.given}"
      :different_models => "the summaries differ in their predictors or their intercept"
      :too_many_rows => "there would be more rows than an Int can count"
      :out_of_range => "an estimate is too large for a float"
    }
  }
}

// All that least squares needs to know about the rows so far. The table has a column of ones if
// there is an intercept, then a column for each predictor, and then one for the response.
pub type Summary {
  pub readonly predictors: List<Text>,
  pub readonly has_intercept: Bool,
  pub readonly accepted_rows: Int,
  pub readonly rejected_rows: Int,
  table: Triangle,

  // One that an earlier build wrote has none, until it takes more rows.
  means: Means?,
}
  claim @accepted_rows >= 0 and @rejected_rows >= 0
  claim @accepted_rows + @rejected_rows <= Int.max_value()
  claim are_distinct(@predictors)

  // The table doesn't grow with the rows.
  claim @table.size == Int(@has_intercept) + @predictors.size + 1

spec fn Summary.counted_rows(self) -> Int { @accepted_rows + @rejected_rows }

spec fn are_distinct(names: [Text]) -> Bool {
  every at, name in names { not names[..at].has(name) }
}

spec fn is_repeated(name: Text, names: [Text]) -> Bool {
  any at, each in names { each == name and names[..at].has(name) }
}

// Starts a summary with no rows. Without an intercept, its fits pass through the origin.
pub fn Summary.new(predictors: [Text], has_intercept: Bool = true) -> Summary fails Problem {
  claim succeeds == are_distinct(predictors)
  claim if fails problem {
    problem is :repeated_predictor(name) and is_repeated(name, predictors)
  }

  claim if succeeds {
    result.predictors == predictors and result.has_intercept == has_intercept
  }

  claim if succeeds {
    result.accepted_rows == 0 and result.rejected_rows == 0 and result.table.is_blank()
  }

  check_distinct(predictors)
  Summary {
    predictors: copy predictors,
    has_intercept,
    accepted_rows: 0,
    rejected_rows: 0,
    table: Triangle.new(column_count(predictors, has_intercept)),
    means: Means(predictors.size + 1),
  }
}

fn Summary.known_means(self) -> Means { @means else Means.of(@table, @has_intercept) }

fn column_count(predictors: [Text], has_intercept: Bool) -> Size {
  Int(has_intercept) + predictors.size + 1
}

fn check_distinct(names: [Text]) fails Problem {
  claim succeeds == are_distinct(names)
  claim if fails problem {
    problem is :repeated_predictor(name) and is_repeated(name, names)
  }

  var seen = Set<Text>()
  for at, name in names {
    invariant every other: Text { seen.has(other) == names[..at].has(other) }

    if not seen.add(name) { fail :repeated_predictor(name) }
  }
}

fn check_size(given: Int, expected: Int) fails Problem {
  if given != expected { fail :wrong_size(WrongSize { expected, given }) }
}

// No stream gets this far, but merging doubles a count in one step.
fn Summary.check_room(self, new_rows: Int) fails Problem {
  if new_rows > Int.max_value() - @accepted_rows - @rejected_rows { fail :too_many_rows }
}

// Adds one row, which has a value for each predictor, in their order. The weight is the row's
// precision: one over its variance, in any unit.
pub fn Summary.add(edit self, values: [F64], response: F64, weight: F64 = 1.0) -> Outcome
    fails Problem {
  claim fails == (values.size != @predictors.size or old @counted_rows() + 1 > Int.max_value())
  claim if fails problem {
    if values.size == @predictors.size {
      problem is :too_many_rows
    } else {
      problem is :wrong_size(size)
        and size.expected == @predictors.size
        and size.given == values.size
    }
  }

  claim if fails { identical(self, old self) }
  claim if succeeds and has_bad_value(values, response, weight) { result == :rejected(:not_finite) }
  claim if succeeds { (result == :accepted) == is_usable(values, response, weight) }
  claim if succeeds {
    (result is :rejected(_)) == is_flawed(values, response, weight)
  }

  claim if succeeds {
    match result {
      :accepted => identical(self, Summary {
        ..old self,
        table: @table,
        means: @means,
        accepted_rows: old @accepted_rows + 1,
      })
      :rejected(_) => identical(self, Summary { ..old self, rejected_rows: old @rejected_rows + 1 })
      :weightless => identical(self, old self)
    }
  }

  check_size(values.size, @predictors.size)
  @check_room(1)
  outcome = screen(values, response, weight)
  match outcome {
    :accepted => {
      @accept(Batch { width: values.size, values, responses: [response], weights: [weight] }, [0])
    }
    :rejected(_) => @rejected_rows += 1
    :weightless => {}
  }

  outcome
}

// Adds many rows, as `add` would to within rounding, but several times as fast. `values` has the
// first row's values, then the second's, and so on. With no `weights`, each row's is 1.
pub fn Summary.add_batch(edit self, values: [F64], responses: [F64], weights: [F64]? = none)
    fails Problem {
  spec sizes_differ = values.size != responses.size * (old @predictors).size
    or (weights is some(given) and given.size != responses.size)
  claim fails == (sizes_differ or old @counted_rows() + responses.size > Int.max_value())
  claim if fails problem {
    if sizes_differ { problem is :wrong_size(_) } else { problem is :too_many_rows }
  }

  claim if fails { identical(self, old self) }
  claim if @accepted_rows == old @accepted_rows {
    identical(self, Summary { ..old self, rejected_rows: @rejected_rows })
  }

  spec all = Batch { width: (old @predictors).size, values, responses, weights }
  claim if succeeds {
    @accepted_rows == old @accepted_rows + all.usable_before(responses.size)
  }

  claim if succeeds {
    @rejected_rows == old @rejected_rows + all.flawed_before(responses.size)
  }

  check_size(values.size, responses.size * @predictors.size)
  if weights is some(given) { check_size(given.size, responses.size) }
  @check_room(responses.size)

  // Screening comes first, so that a bad row has no say in how the others are folded and rounded.
  batch = Batch { width: @predictors.size, values, responses, weights }
  var accepted = List<Int>(), rejected = 0
  for at in 0..responses.size {
    invariant accepted.size == batch.usable_before(at) and rejected == batch.flawed_before(at)

    match screen(batch.values_at(at), responses[at], batch.weight_at(at)) {
      :accepted => accepted.push(at)
      :rejected(_) => rejected += 1
      :weightless => {}
    }
  }

  if not accepted.is_empty() { @accept(batch, accepted) }
  @rejected_rows += rejected
}

// Takes in the rows at these positions, which must have passed screening.
fn Summary.accept(edit self, batch: Batch, positions: [Int]) {
  require @accepted_rows + @rejected_rows + positions.size <= Int.max_value()
  claim identical(self, Summary {
    ..old self,
    table: @table,
    means: @means,
    accepted_rows: old @accepted_rows + positions.size,
  })

  var means = @means.take() else Means.of(@table, @has_intercept)
  batch.fold_into(edit @table, edit means, positions)
  @means = means
  @accepted_rows += positions.size
}

// Takes in all the rows of another summary, which must have the same predictors in the same order.
pub fn Summary.merge(edit self, other: Summary) fails Problem {
  spec models_differ =
    other.predictors != old @predictors or other.has_intercept != old @has_intercept
  claim fails == (models_differ or old @counted_rows() + other.counted_rows() > Int.max_value())
  claim if fails problem {
    if models_differ { problem is :different_models } else { problem is :too_many_rows }
  }

  claim if fails { identical(self, old self) }
  claim if succeeds {
    identical(self, Summary {
      ..old self,
      table: @table,
      means: @means,
      accepted_rows: old @accepted_rows + other.accepted_rows,
      rejected_rows: old @rejected_rows + other.rejected_rows,
    })
  }

  if other.predictors != @predictors or other.has_intercept != @has_intercept {
    fail :different_models
  }

  @check_room(other.accepted_rows + other.rejected_rows)

  // The table that is folded in loses its carries. If that could be the one with more rows, a
  // total that is merged into each new shard would be rounded again every time.
  if other.accepted_rows > @accepted_rows {
    smaller = copy self
    (@table, @means) = (other.table, other.means)
    @fold_in(smaller)
  } else {
    @fold_in(other)
  }

  @accepted_rows += other.accepted_rows
  @rejected_rows += other.rejected_rows
}

// Merges another summary's table and means, but not its counts.
fn Summary.fold_in(edit self, other: Summary) {
  claim identical(self, Summary { ..old self, table: @table, means: @means })

  var means = @known_means()
  fold_shard(edit @table, edit means, other.table.rows(), other.known_means())
  @means = means
}

// Why a fade was refused. It isn't among Problem's cases, so that a caller's match on a Problem
// needn't know of it.
pub data BadFactor {}

BadFactor is Shown {
  fn text(self) -> Text { "the factor must be more than 0 and at most 1" }
}

// Multiplies the weight of each row so far by the factor, which is more than 0 and at most 1. Later
// rows keep the weights that they come with.
pub fn Summary.fade(edit self, factor: F64) fails BadFactor {
  claim succeeds == (factor > 0.0 and factor <= 1.0)
  claim if fails or factor == 1.0 or old @accepted_rows == 0 { identical(self, old self) }
  claim identical(self, Summary { ..old self, table: @table, means: @means })

  if not (0.0 < factor <= 1.0) { fail BadFactor {} }
  if @accepted_rows == 0 { return }

  limited = max(factor, @least_factor())
  if limited < 1.0 {
    fade = Fade(limited)
    @table.fade(fade)
    if edit @means is some(means) { means.fade(fade) }
  }
}

// Returns the factor below which rounding would begin to hide the intercept, and a constant could
// then take its place. The intercept's cell is the root of the total weight. Rows that have come
// down that far are much lighter than any weight that a float holds, so they needn't fade further.
fn Summary.least_factor(self) -> F64 {
  if not @has_intercept { return 0.0 }
  (F64(@accepted_rows) * F64.smallest_normal() / @table.at(0, 0)).powi(2)
}

// These are public only because a Snapshot holds them.
pub type Means = means.Means
pub type Mean = means.Mean

// How a summary is written as bytes or JSON, to be saved or sent to where the shards are merged.
pub data Snapshot {
  predictors: List<Text>,
  has_intercept: Bool,
  accepted_rows: Int,
  rejected_rows: Int,

  // The triangular table's rows, each from its diagonal on.
  cells: List<F64>,

  // What was rounded off each cell. With none, the cells are taken as exact.
  carries: List<F64> = [],

  // What the next rows are measured from. With none, they go by the cells.
  means: Means? = none,
}

spec fn Snapshot.is_plausible(self) -> Bool {
  are_distinct(@predictors)
    and @accepted_rows >= 0
    and @rejected_rows >= 0
    and @accepted_rows + @rejected_rows <= Int.max_value()
    and are_plausible_cells(
      Int(@has_intercept) + @predictors.size + 1,
      @cells,
      @accepted_rows,
      1e290,
    )
    and are_plausible_carries(@cells, @carries)
    and if @means is some(means) {
      are_plausible_means(@predictors.size + 1, means, @accepted_rows, 1e290)
    }
}

spec fn Snapshot.has_model_and_counts_of(self, summary: Summary) -> Bool {
  @predictors == summary.predictors
    and @has_intercept == summary.has_intercept
    and @accepted_rows == summary.accepted_rows
    and @rejected_rows == summary.rejected_rows
}

pub Summary is Bytes, Json

pub Summary is StandIn {
  fn stand_in(self) -> Snapshot {
    claim result.has_model_and_counts_of(self)
    claim identical(result.cells, @table.cells) and identical(result.carries, @table.carries)
    claim identical(result.means, @means)

    Snapshot {
      predictors: @predictors,
      has_intercept: @has_intercept,
      accepted_rows: @accepted_rows,
      rejected_rows: @rejected_rows,
      cells: @table.cells,
      carries: @table.carries,
      means: @means,
    }
  }

  rejection = "must be a summary that some rows could have made"

  fn from_stand_in(take snapshot: Snapshot) -> Summary? {
    claim (result is not none) == (old snapshot).is_plausible()
    claim if result is some(summary) {
      (old snapshot).has_model_and_counts_of(summary)
        and summary.table.holds((old snapshot).cells, (old snapshot).carries)
        and identical(summary.means, (old snapshot).means)
    }

    // A NaN or an infinity would spoil every summary that this one is merged into.
    claim if result is not none {
      every number in (old snapshot).cells + (old snapshot).carries { number.is_finite() }
    }

    Snapshot { predictors, has_intercept, accepted_rows, rejected_rows, cells, carries, means } =
      take snapshot
    check_distinct(predictors) catch _ { return none }
    if accepted_rows < 0 or rejected_rows < 0 { return none }
    if accepted_rows.checked_add(rejected_rows) is none { return none }

    if means is some(given)
        and not given.could_come_from(predictors.size + 1, accepted_rows, max_weighted_value) {
      return none
    }

    size = column_count(predictors, has_intercept)
    table = try Triangle.restore(size, cells, carries, accepted_rows, max_weighted_value)
    Summary { predictors, has_intercept, accepted_rows, rejected_rows, table, means }
  }
}

// A coefficient and its standard error.
pub type Estimate = solving.Estimate

// A predictor in a fit. It has no estimate if it's redundant.
pub data Term { name: Text, estimate: Estimate? }

pub data Fit {
  // This is none if the model has no intercept, or there are no rows.
  intercept: Estimate?,
  terms: List<Term>,

  // The accepted rows, less the fitted coefficients. The intercept is one of those.
  degrees_of_freedom: Int,

  // This is weighted. It's infinite if it's too large for a float, which spoils nothing else.
  residual_sum_of_squares: F64,

  // This is none until there are more rows than fitted coefficients.
  residual_standard_error: F64?,

  // The explained share of the response's variation, about its weighted mean if there's an
  // intercept and otherwise about 0. It's none if the response doesn't vary.
  r_squared: F64?,
}

spec fn Fit.fitted_count(self) -> Int {
  Int(@intercept is not none) + @terms.count(term => term.estimate is not none)
}

// Says that every standard error is there, or else that none is.
spec fn Fit.gives_errors(self, are_given: Bool) -> Bool {
  (@residual_standard_error is not none) == are_given
    and (if @intercept is some(estimate) { (estimate.standard_error is not none) == are_given })
    and every term in @terms {
      if term.estimate is some(estimate) { (estimate.standard_error is not none) == are_given }
    }
}

spec fn is_out_of_range(estimate: Estimate?) -> Bool {
  estimate is some(given)
    and (not given.coefficient.is_finite()
      or (given.standard_error is some(error) and not error.is_finite()))
}

spec fn Fit.is_in_range(self) -> Bool {
  not is_out_of_range(@intercept) and every term in @terms { not is_out_of_range(term.estimate) }
}

// Fits the response to all of the predictors.
pub fn Summary.fit(self, tolerance: Tolerance = default_tolerance) -> Fit fails Problem {
  claim fails
    == any each in @system_for(@predictors, tolerance).estimates() { is_out_of_range(each) }
  claim if fails problem { problem is :out_of_range }
  claim if succeeds { result.is_in_range() }
  claim if succeeds {
    result.terms.size == @predictors.size
      and every at, term in result.terms { term.name == @predictors[at] }
  }

  claim if succeeds {
    0 <= result.degrees_of_freedom == @accepted_rows - result.fitted_count()
  }

  claim if succeeds { result.gives_errors(@accepted_rows > result.fitted_count()) }

  @fit_subset(@predictors, tolerance)
}

// Fits the response to the chosen predictors, and to the intercept if there is one. Their order
// here decides which of several that explain each other is redundant: the last.
pub fn Summary.fit_subset(self, chosen: [Text], tolerance: Tolerance = default_tolerance) -> Fit
    fails Problem {
  spec is_subset = are_distinct(chosen) and every name in chosen { @predictors.has(name) }
  claim succeeds
    == (is_subset
      and every each in @system_for(chosen, tolerance).estimates() { not is_out_of_range(each) })
  claim if fails problem {
    match problem {
      :repeated_predictor(name) => is_repeated(name, chosen)
      :unknown_predictor(name) => chosen.has(name) and not @predictors.has(name)
      :out_of_range => is_subset
      else => false
    }
  }

  claim if succeeds { result.is_in_range() }
  claim if succeeds {
    result.terms.size == chosen.size and every at, term in result.terms { term.name == chosen[at] }
  }

  claim if succeeds {
    0 <= result.degrees_of_freedom == @accepted_rows - result.fitted_count()
  }

  claim if succeeds { result.gives_errors(@accepted_rows > result.fitted_count()) }

  check_distinct(chosen)
  @fit_of(@system_for(chosen, tolerance), chosen)
}

fn Summary.fit_of(self, system: System, chosen: [Text]) -> Fit fails Problem {
  require system.is_fitted.size == Int(@has_intercept) + chosen.size

  estimates = system.estimates()
  if estimates.any(each => each is some(estimate) and not is_finite(estimate)) {
    fail :out_of_range
  }

  first = Int(@has_intercept)
  terms =
    List.filled_by(chosen.size, at => Term { name: chosen[at], estimate: estimates[first + at] })
  proof counts_agree(terms, system.is_fitted[first..])
  proof count_join(system.is_fitted[..first], system.is_fitted[first..], is_kept => is_kept)
  Fit {
    intercept: if @has_intercept { estimates[0] } else { none },
    terms,
    degrees_of_freedom: system.degrees_of_freedom(),
    residual_sum_of_squares: system.residual_sum_of_squares(),
    residual_standard_error: system.residual_standard_error(),
    r_squared: system.r_squared(),
  }
}

fn Summary.system_for(self, chosen: [Text], tolerance: Tolerance) -> System fails Problem {
  shares = List.filled(Int(@has_intercept), 1.0) + @known_means().columns.map(mean => mean.share)
  System(@table, shares, @columns_of(chosen), @has_intercept, @accepted_rows, tolerance)
}

// Returns the table's column for the intercept, if there is one, and then for each chosen
// predictor.
fn Summary.columns_of(self, chosen: [Text]) -> List<Int> fails Problem {
  claim succeeds == every name in chosen { @predictors.has(name) }
  claim if fails problem {
    problem is :unknown_predictor(name) and chosen.has(name) and not @predictors.has(name)
  }

  claim if succeeds { result.size == Int(@has_intercept) + chosen.size }
  claim if succeeds and @has_intercept { result[0] == 0 }
  claim if succeeds {
    every at, name in chosen {
      @predictors.get(result[Int(@has_intercept) + at] - Int(@has_intercept)) == name
    }
  }

  first = Int(@has_intercept)
  var columns = List.filled(first, 0)
  for name in chosen {
    position = @predictors.find(name) else fail :unknown_predictor(name)
    columns.push(first + position)
  }

  columns
}

proof fn counts_agree(terms: [Term], is_fitted: [Bool]) {
  require terms.size == is_fitted.size
  require every at, term in terms { (term.estimate is not none) == is_fitted[at] }
  claim terms.count(term => term.estimate is not none) == is_fitted.count(is_kept => is_kept)

  if terms.size > 0 {
    counts_agree(terms[..terms.size - 1], is_fitted[..terms.size - 1])
  }
}

fn is_finite(estimate: Estimate) -> Bool {
  if estimate.standard_error is some(error) and not error.is_finite() { return false }
  estimate.coefficient.is_finite()
}

// Names the predictors that earlier ones explain.
pub fn Fit.redundant(self) -> List<Text> {
  claim every term in @terms {
    if term.estimate is none { result.has(term.name) }
  }

  claim every name in result {
    any term in @terms { term.name == name and term.estimate is none }
  }

  @terms.filter(term => term.estimate is none).map(term => term.name)
}

// Returns a predictor's estimate, or none if it's redundant. It fails if the fit has no such
// predictor, so that a misspelled name doesn't pass for a redundant one.
pub fn Fit.estimate(self, name: Str) -> Estimate? fails Problem {
  claim succeeds == any term in @terms { term.name == name }
  claim if fails problem { problem is :unknown_predictor(unknown) and unknown == name }
  claim if succeeds {
    any term in @terms { term.name == name and identical(result, term.estimate) }
  }

  term = @terms.first_where(each => each.name == name) else fail :unknown_predictor(name)
  term.estimate
}
