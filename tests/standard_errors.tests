import rowfit { Summary }
import ./helpers { Row, agrees, coefficient, intercept, rows_of, standard_error, summary_of }

test "a line through four points has the errors that are worked out by hand" {
  fit = summary_of(["a"], rows_of([[0.0, 0.0], [1.0, 2.0], [2.0, 1.0], [3.0, 3.0]])).fit()
  expect agrees(coefficient(fit, "a"), 0.8, 14) and agrees(intercept(fit), 0.3, 14)
  expect fit.degrees_of_freedom == 2 and agrees(fit.residual_sum_of_squares, 1.8, 14)
  expect fit.residual_standard_error is some(error) and agrees(error * error, 0.9, 14)
  expect agrees(standard_error(fit, "a").powi(2), 0.18, 14)
  expect fit.intercept?.standard_error is some(error) and agrees(error * error, 0.63, 14)
  expect fit.r_squared is some(share) and agrees(share, 0.64, 14)
}

test "standard errors are the same in any unit" {
  unit = F64(10).powi(each(-290, -200, -157, -30, 30, 157, 200, 289))
  line = [[0.0, 0.0], [1.0, 2.0], [2.0, 1.0], [3.0, 3.0]]
  fit = summary_of(["a"], rows_of(line.map(row => row.map(value => value * unit)))).fit()
  expect fit.residual_standard_error is some(error) and agrees((error / unit).powi(2), 0.9, 14)
  expect agrees(standard_error(fit, "a").powi(2), 0.18, 14)
  expect fit.intercept?.standard_error is some(error) and agrees((error / unit).powi(2), 0.63, 14)
  expect fit.r_squared is some(share) and agrees(share, 0.64, 14)
}

test "standard errors wait for more rows than fitted coefficients" {
  var summary = summary_of(["a"], rows_of([[0.0, 0.0], [1.0, 2.0]]))
  _ = summary.add([5.0], rowfit.missing)
  _ = summary.add([5.0], 1.0, weight: 0.0)
  early = summary.fit()
  expect early.degrees_of_freedom == 0 and early.residual_standard_error is none
  expect early.intercept?.standard_error is none and early.estimate("a")?.standard_error is none
  expect agrees(coefficient(early, "a"), 2.0, 14)

  _ = summary.add([2.0], 1.0)
  expect summary.fit().estimate("a")?.standard_error is not none
}

test "a redundant or unchosen predictor doesn't use up a row" {
  rows = rows_of([[0.0, 0.0, 1.0, 0.0], [1.0, 2.0, 0.0, 2.0], [2.0, 4.0, 5.0, 1.0]])
  summary = summary_of(["a", "twice_a", "b"], rows)
  expect summary.fit().degrees_of_freedom == 0
  expect summary.fit_subset(["a", "twice_a"]).degrees_of_freedom == 1
  expect standard_error(summary.fit_subset(["a", "twice_a"]), "a") > 0.0
}

test "a heavy row is still one row" {
  fit = summary_of([], [Row { values: [], response: 1.0, weight: 100.0 }]).fit()
  expect fit.degrees_of_freedom == 0 and fit.intercept?.standard_error is none
}

test "a response that doesn't vary has no R squared" {
  expect Summary(["a"]).fit().r_squared is none
  expect summary_of(["a"], rows_of(List.filled_by(500, at => [F64(at), 0.1]))).fit().r_squared
    is none
}

test "a sum of squares that doesn't fit in a float spoils nothing else" {
  fit = summary_of([], rows_of([[1e200], [3e200]])).fit()
  expect fit.residual_sum_of_squares == F64.infinity()
  expect fit.intercept?.standard_error is some(error) and agrees(error, 1e200, 14)
}

test "a standard error that doesn't fit in a float is refused" {
  rows = rows_of([[1e-200, 0.0], [0.0, 1e200]])
  expect summary_of(["a"], rows, has_intercept: false).fit() fails :out_of_range
}

test "a fit of any floats has no NaN, no negative error, and an R squared from 0 to 1" (
  rows: List<(F64, F64, F64, F64)>,
  has_intercept: Bool,
) {
  var summary = Summary(["a", "b"], has_intercept)
  for (a, b, response, weight) in rows { _ = summary.add([a, b], response, weight) }
  fit = summary.fit(tolerance: each(0.0, 1e-9)) catch :out_of_range { return }

  expect fit.residual_sum_of_squares >= 0.0
  if fit.residual_standard_error is some(error) { expect 0.0 <= error < F64.infinity() }
  if fit.r_squared is some(share) { expect 0.0 <= share <= 1.0 }
  for estimate in [fit.intercept, fit.estimate("a"), fit.estimate("b")] {
    if estimate?.standard_error is some(error) { expect error >= 0.0 }
  }
}
