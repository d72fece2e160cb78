// Asks a summary for the fit of all of its predictors, or of some of them.

part of rowfit

// A predictor is redundant if the part that the intercept and the earlier kept ones don't explain
// is at most this fraction of its weighted length about its mean, or about zero if there's no
// intercept. With 0, only rounding error is allowed for.
pub type Tolerance = F64 where 0.0 <= it < 1.0

pub const default_tolerance: Tolerance = 1e-9

// A predictor in a fit. It has no estimate if it's redundant.
pub data Term { name: Text, estimate: Estimate? }

pub data Fit {
  // This is none if the model has no intercept, or there are no rows.
  intercept: Estimate?,
  terms: List<Term>,

  // The accepted rows, less the fitted coefficients. The intercept is one of those.
  degrees_of_freedom: Int,

  // This is weighted. It's infinite if it's too large for a float, which spoils nothing else.
  residual_sum_of_squares: F64,

  // This is none until there are more rows than fitted coefficients.
  residual_standard_error: F64?,

  // The explained share of the response's variation, about its weighted mean if there's an
  // intercept and otherwise about 0. It's none if the response doesn't vary.
  r_squared: F64?,
}

spec fn Fit.fitted_count(self) -> Int {
  Int(@intercept is not none) + @terms.count(term => term.estimate is not none)
}

// Says that every standard error is there, or else that none is.
spec fn Fit.gives_errors(self, are_given: Bool) -> Bool {
  (@residual_standard_error is not none) == are_given
    and (if @intercept is some(estimate) { (estimate.standard_error is not none) == are_given })
    and every term in @terms {
      if term.estimate is some(estimate) { (estimate.standard_error is not none) == are_given }
    }
}

spec fn is_out_of_range(estimate: Estimate?) -> Bool {
  estimate is some(given)
    and (not given.coefficient.is_finite()
      or (given.standard_error is some(error) and not error.is_finite()))
}

spec fn Fit.is_in_range(self) -> Bool {
  not is_out_of_range(@intercept) and every term in @terms { not is_out_of_range(term.estimate) }
}

// Fits the response to all of the predictors.
pub fn Summary.fit(self, tolerance: Tolerance = default_tolerance) -> Fit fails Problem {
  claim fails
    == any each in @system_for(@predictors, tolerance).estimates() { is_out_of_range(each) }
  claim if fails problem { problem is :out_of_range }
  claim if succeeds { result.is_in_range() }
  claim if succeeds {
    result.terms.size == @predictors.size
      and every at, term in result.terms { term.name == @predictors[at] }
  }

  claim if succeeds {
    0 <= result.degrees_of_freedom == @accepted_rows - result.fitted_count()
  }

  claim if succeeds { result.gives_errors(@accepted_rows > result.fitted_count()) }

  @fit_subset(@predictors, tolerance)
}

// Fits the response to the chosen predictors, and to the intercept if there is one. Their order
// here decides which of several that explain each other is redundant: the last.
pub fn Summary.fit_subset(self, chosen: [Text], tolerance: Tolerance = default_tolerance) -> Fit
    fails Problem {
  spec is_subset = are_distinct(chosen) and every name in chosen { @predictors.has(name) }
  claim succeeds
    == (is_subset
      and every each in @system_for(chosen, tolerance).estimates() { not is_out_of_range(each) })
  claim if fails problem {
    match problem {
      :repeated_predictor(name) => is_repeated(name, chosen)
      :unknown_predictor(name) => chosen.has(name) and not @predictors.has(name)
      :out_of_range => is_subset
      else => false
    }
  }

  claim if succeeds { result.is_in_range() }
  claim if succeeds {
    result.terms.size == chosen.size and every at, term in result.terms { term.name == chosen[at] }
  }

  claim if succeeds {
    0 <= result.degrees_of_freedom == @accepted_rows - result.fitted_count()
  }

  claim if succeeds { result.gives_errors(@accepted_rows > result.fitted_count()) }

  check_distinct(chosen)
  @fit_of(@system_for(chosen, tolerance), chosen)
}

fn Summary.fit_of(self, system: System, chosen: [Text]) -> Fit fails Problem {
  require system.is_fitted.size == Int(@has_intercept) + chosen.size

  estimates = system.estimates()
  if estimates.any(each => each is some(estimate) and not is_finite(estimate)) {
    fail :out_of_range
  }

  first = Int(@has_intercept)
  terms =
    List.filled_by(chosen.size, at => Term { name: chosen[at], estimate: estimates[first + at] })
  proof counts_agree(terms, system.is_fitted[first..])
  proof count_join(system.is_fitted[..first], system.is_fitted[first..], is_kept => is_kept)
  Fit {
    intercept: if @has_intercept { estimates[0] } else { none },
    terms,
    degrees_of_freedom: system.degrees_of_freedom(),
    residual_sum_of_squares: system.residual_sum_of_squares(),
    residual_standard_error: system.residual_standard_error(),
    r_squared: system.r_squared(),
  }
}

fn Summary.system_for(self, chosen: [Text], tolerance: Tolerance) -> System fails Problem {
  System(@accumulator, @columns_of(chosen), @accepted_rows, tolerance)
}

// Returns the table's column for the intercept, if there is one, and then for each chosen
// predictor.
fn Summary.columns_of(self, chosen: [Text]) -> List<Int> fails Problem {
  claim succeeds == every name in chosen { @predictors.has(name) }
  claim if fails problem {
    problem is :unknown_predictor(name) and chosen.has(name) and not @predictors.has(name)
  }

  claim if succeeds { result.size == Int(@has_intercept) + chosen.size }
  claim if succeeds and @has_intercept { result[0] == 0 }
  claim if succeeds {
    every at, name in chosen {
      @predictors.get(result[Int(@has_intercept) + at] - Int(@has_intercept)) == name
    }
  }

  first = Int(@has_intercept)
  var columns = List.filled(first, 0)
  for name in chosen {
    position = @predictors.find(name) else fail :unknown_predictor(name)
    columns.push(first + position)
  }

  columns
}

proof fn counts_agree(terms: [Term], is_fitted: [Bool]) {
  require terms.size == is_fitted.size
  require every at, term in terms { (term.estimate is not none) == is_fitted[at] }
  claim terms.count(term => term.estimate is not none) == is_fitted.count(is_kept => is_kept)

  if terms.size > 0 {
    counts_agree(terms[..terms.size - 1], is_fitted[..terms.size - 1])
  }
}

fn is_finite(estimate: Estimate) -> Bool {
  if estimate.standard_error is some(error) and not error.is_finite() { return false }
  estimate.coefficient.is_finite()
}

// Names the predictors that have no coefficient. The intercept and the earlier kept predictors
// explain each to within the tolerance or rounding, or else it settled at one value, and has since
// faded away or been swamped.
pub fn Fit.redundant(self) -> List<Text> {
  claim every term in @terms {
    if term.estimate is none { result.has(term.name) }
  }

  claim every name in result {
    any term in @terms { term.name == name and term.estimate is none }
  }

  @terms.filter(term => term.estimate is none).map(term => term.name)
}

// Returns a predictor's estimate, or none if it's redundant. It fails if the fit has no such
// predictor, so that a misspelled name doesn't pass for a redundant one.
pub fn Fit.estimate(self, name: Str) -> Estimate? fails Problem {
  claim succeeds == any term in @terms { term.name == name }
  claim if fails problem { problem is :unknown_predictor(unknown) and unknown == name }
  claim if succeeds {
    any term in @terms { term.name == name and identical(result, term.estimate) }
  }

  term = @terms.first_where(each => each.name == name) else fail :unknown_predictor(name)
  term.estimate
}
