// Asks a fit what it expects of new rows, and what a later period saved.

part of rowfit

pub const default_level = 0.95

// A fit, with what it takes to predict from it. It doesn't change when its summary does.
pub type Baseline { pub readonly fit: Fit, system: System, relations: List<Relation> }
  // The system is the one that gave the fit.
  claim @system.is_fitted.size == Int(@system.has_intercept) + @fit.terms.size
  claim every at, term in @fit.terms {
    (term.estimate is not none) == @system.is_fitted[Int(@system.has_intercept) + at]
  }

  claim @fit.degrees_of_freedom == @system.degrees_of_freedom()
  claim (@fit.residual_standard_error is not none) == (@fit.degrees_of_freedom > 0)
  claim every relation in @relations { is_redundant_predictor(@system, relation.column) }

// A number's standard error, and the ends of its interval.
pub data Uncertainty { standard_error: F64, low: F64, high: F64 }

pub data Prediction {
  expected: F64,

  // That of the expected response. Both are none if the fit has no standard errors.
  uncertainty: Uncertainty?,

  // That of one new reading, of the weight that was given.
  reading_uncertainty: Uncertainty?,

  // The redundant predictors that have left what the baseline saw of them, in the fit's order. The
  // numbers above take no account of that.
  strayed: List<Text>,
}

// The totals are sums of weight × response, over a period's accepted rows.
pub data Comparison {
  actual_total: F64,
  expected_total: F64,

  // The expected total, less the actual one.
  saving: F64,

  // That of the saving. It's none if the fit has no standard errors.
  uncertainty: Uncertainty?,

  // As in a prediction, but over all of the period's rows.
  strayed: List<Text>,
}

// Why a baseline gave no answer. These aren't among Problem's cases, so that a caller's match on a
// Problem needn't know of them.
pub type Refusal =
  | wrong_size(WrongSize)
  | bad_value(Text)
  | bad_weight
  | bad_level
  | empty_baseline
  | empty_period
  | period_lacks_intercept
  | period_lacks_predictor(Text)
  | out_of_range

Refusal is Shown {
  fn text(self) -> Text {
    match self {
      :wrong_size(size) => "{Problem.wrong_size(size)}"
      :bad_value(name) => "the value of {name} is missing or infinite"
      :bad_weight => "the weight must be positive and finite"
      :bad_level => "the level must be from {min_level} to {max_level}"
      :empty_baseline => "the baseline has no accepted rows"
      :empty_period => "the period has no accepted rows"
      :period_lacks_intercept => "the period's summary has no intercept"
      :period_lacks_predictor(name) => "the period has no predictor named {name}"
      :out_of_range => "the answer is too large for a float"
    }
  }
}

spec fn is_level(level: F64) -> Bool { 0.5 <= level <= 0.999999 }

spec fn Baseline.gives(self, number: F64, uncertainty: Uncertainty?) -> Bool {
  number.is_finite()
    and (uncertainty is none) == (@fit.residual_standard_error is none)
    and if uncertainty is some(given) {
      given.standard_error.is_finite() and given.low.is_finite() and given.high.is_finite()
    }
}

spec fn Fit.drops_all(self, names: [Text]) -> Bool {
  every name in names {
    any term in @terms { term.name == name and term.estimate is none }
  }
}

// Makes a baseline of the fit that `fit` gives.
pub fn Summary.baseline(self, tolerance: Tolerance = default_tolerance) -> Baseline fails Problem {
  claim fails
    == any each in @system_for(@predictors, tolerance).estimates() { is_out_of_range(each) }
  claim if succeeds { identical(result.fit, @fit(tolerance)) }
  claim if succeeds { result.system.rows == @accepted_rows }

  @baseline_subset(@predictors, tolerance)
}

// Makes a baseline of the fit that `fit_subset` gives.
pub fn Summary.baseline_subset(
  self,
  chosen: [Text],
  tolerance: Tolerance = default_tolerance,
) -> Baseline fails Problem {
  // This is just when `fit_subset` succeeds.
  claim succeeds
    == (are_distinct(chosen)
      and (every name in chosen { @predictors.has(name) })
      and every each in @system_for(chosen, tolerance).estimates() { not is_out_of_range(each) })
  claim if succeeds { identical(result.fit, @fit_subset(chosen, tolerance)) }
  claim if succeeds { result.system.rows == @accepted_rows }

  check_distinct(chosen)
  system = @system_for(chosen, tolerance)
  Baseline { fit: @fit_of(system, chosen), relations: relations_in(system), system }
}

// Predicts the response of a row, which has a value for each of the fit's predictors, in its order.
// That includes the redundant ones.
pub fn Baseline.predict(
  self,
  values: [F64],
  weight: F64 = 1.0,
  level: F64 = default_level,
) -> Prediction fails Refusal {
  spec is_sound = values.size == @fit.terms.size
    and (every value in values { value.is_finite() })
    and 0.0 < weight < F64.infinity()
    and is_level(level)
    and @system.rows != 0
  claim if succeeds { is_sound }
  claim if fails refusal {
    match refusal {
      :wrong_size(size) => values.size != @fit.terms.size
        and size.given == values.size
        and size.expected == @fit.terms.size
      :bad_value(name) => values.size == @fit.terms.size
        and any at, term in @fit.terms { term.name == name and not values[at].is_finite() }
      :bad_weight => not (0.0 < weight < F64.infinity())
      :bad_level => not is_level(level)
      :empty_baseline => @system.rows == 0
      :out_of_range => is_sound
      else => false
    }
  }

  claim if succeeds {
    @gives(result.expected, result.uncertainty)
      and @gives(result.expected, result.reading_uncertainty)
  }

  claim if succeeds { @fit.drops_all(result.strayed) }

  if values.size != @fit.terms.size {
    fail :wrong_size(WrongSize { expected: @fit.terms.size, given: values.size })
  }

  for at, value in values {
    if not value.is_finite() { fail :bad_value(@fit.terms[at].name) }
  }

  if not (weight > 0.0 and weight.is_finite()) { fail :bad_weight }
  noise = @noise(level)

  row = List.filled(Int(@system.has_intercept), 1.0) + values
  Forecast { value, leverage } = @system.forecasts(row)[row.size]
  own_variance = Wide(1.0).over(Wide(weight))
  Prediction {
    expected: to_float(value),
    uncertainty: uncertainty_of(value, leverage, noise),
    reading_uncertainty: uncertainty_of(value, leverage.plus(own_variance), noise),
    strayed: @strayed(NewRows { rows: [row], count: 1, weight }),
  }
}

// Compares a summary of later rows with what the fit expects of them. That summary needs an
// intercept, and each of the fit's predictors, in any order. It may have others.
pub fn Baseline.compare(self, period: Summary, level: F64 = default_level) -> Comparison
    fails Refusal {
  spec is_sound = period.has_intercept
    and (every term in @fit.terms { period.predictors.has(term.name) })
    and period.accepted_rows > 0
    and is_level(level)
    and @system.rows != 0
  claim if succeeds { is_sound }
  claim if fails refusal {
    match refusal {
      :period_lacks_intercept => not period.has_intercept
      :period_lacks_predictor(name) => not period.predictors.has(name)
        and any term in @fit.terms { term.name == name }
      :empty_period => period.accepted_rows == 0
      :bad_level => not is_level(level)
      :empty_baseline => @system.rows == 0
      :out_of_range => is_sound
      else => false
    }
  }

  claim if succeeds {
    result.actual_total.is_finite() and result.expected_total.is_finite()
  }

  claim if succeeds { @gives(result.saving, result.uncertainty) }
  claim if succeeds { @fit.drops_all(result.strayed) }

  noise = @noise(level)
  columns = @columns_in(period)
  if period.accepted_rows == 0 { fail :empty_period }

  // The intercept's row of the table holds each column's weighted sum, over the root of the total
  // weight. So it can be predicted like any other row, and then scaled by that root.
  table = period.accumulator.table
  rows = List.filled_by(table.size, row => columns.map(column => table.at(row, column)))
  root = Wide(table.at(0, 0))
  Forecast { value, leverage } = @system.forecasts(rows[0])[columns.size]
  (expected, actual) = (root.times(value), root.times(Wide(table.at(0, table.size - 1))))
  saving = expected.minus(actual)
  Comparison {
    actual_total: to_float(actual),
    expected_total: to_float(expected),
    saving: to_float(saving),
    uncertainty: uncertainty_of(saving, root.squared().times(leverage.plus(Wide(1.0))), noise),
    strayed: @strayed(NewRows { rows, count: period.accepted_rows }),
  }
}

// Returns the column of the period's table for each of the baseline's, but the response.
fn Baseline.columns_in(self, period: Summary) -> List<Int> fails Refusal {
  claim if succeeds {
    every at, term in @fit.terms {
      period.predictors.get(result[Int(@system.has_intercept) + at] - 1) == term.name
    }
  }

  if not period.has_intercept { fail :period_lacks_intercept }

  var columns = List.filled(Int(@system.has_intercept), 0)
  for term in @fit.terms {
    position = period.predictors.find(term.name) else fail :period_lacks_predictor(term.name)
    columns.push(1 + position)
  }

  columns
}

fn Baseline.strayed(self, later: NewRows) -> List<Text> {
  first = Int(@system.has_intercept)
  strayed_columns(@system, @relations, later).map(column => @fit.terms[column - first].name)
}

// The residual standard error, and how many standard errors an interval reaches on each side.
data Noise { deviation: Wide, multiplier: Wide }

// Returns none if the fit has no standard errors, and fails if nothing can be asked at this level.
fn Baseline.noise(self, level: F64) -> Noise? fails Refusal {
  if not (min_level <= level <= max_level) { fail :bad_level }
  if @system.rows == 0 { fail :empty_baseline }

  deviation = try @system.deviation()
  Noise { deviation, multiplier: Wide(student.multiplier(level, @system.degrees_of_freedom())) }
}

// The variance is given as a multiple of the residuals'.
fn uncertainty_of(center: Wide, variance: Wide, noise: Noise?) -> Uncertainty? fails Refusal {
  Noise { deviation, multiplier } = try noise
  error = deviation.times(variance.sqrt())
  reach = error.times(multiplier)
  Uncertainty {
    standard_error: to_float(error),
    low: to_float(center.minus(reach)),
    high: to_float(center.plus(reach)),
  }
}

fn to_float(number: Wide) -> F64 fails Refusal {
  float = number.float()
  if not float.is_finite() { fail :out_of_range }
  float
}
