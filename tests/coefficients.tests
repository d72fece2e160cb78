import rowfit { Summary }
import ./helpers { Row, agrees, coefficient, intercept, rows_of, summary_of }

// The response is 1 + 2a - 3b.
const plane: List<List<F64>> = [[0.0, 0.0, 1.0], [1.0, 0.0, 3.0], [0.0, 1.0, -2.0], [1.0, 1.0, 0.0]]

test "rows on a plane give that plane" {
  fit = summary_of(["a", "b"], rows_of(plane)).fit()
  expect agrees(intercept(fit), 1.0, 14)
  expect agrees(coefficient(fit, "a"), 2.0, 14) and agrees(coefficient(fit, "b"), -3.0, 14)
  expect fit.redundant().is_empty()
}

test "a subset is fitted without the other predictors" {
  fit = summary_of(["a", "b"], rows_of(plane)).fit_subset(["b"])
  expect agrees(intercept(fit), 2.0, 14) and agrees(coefficient(fit, "b"), -3.0, 14)
  expect fit.estimate("a") fails :unknown_predictor("a")
}

test "a subset names each predictor at most once, and no others" {
  summary = Summary(["a", "b"])
  expect summary.fit_subset(["a", "c"]) fails :unknown_predictor("c")
  expect summary.fit_subset(["b", "b"]) fails :repeated_predictor("b")
}

test "with no predictors, the intercept is the weighted mean" {
  rows = [Row { values: [], response: 1.0, weight: 3.0 }, Row { values: [], response: 5.0 }]
  expect agrees(intercept(summary_of([], rows).fit()), 2.0, 14)
}

test "without an intercept, the line passes through the origin" {
  fit = summary_of(["a"], rows_of([[1.0, 3.0], [2.0, 1.0]]), has_intercept: false).fit()
  expect fit.intercept is none and agrees(coefficient(fit, "a"), 1.0, 14)
}

test "with no rows, nothing has a coefficient" {
  fit = Summary(["a", "b"]).fit()
  expect fit.intercept is none and fit.redundant() == ["a", "b"]
}

test "the later of two predictors that explain each other is redundant" {
  rows = rows_of([10.0, 13.7, 21.1, 30.3].map(c => [c, 1.8 * c + 32.0, 7.0, 0.0, 9.0 * c]))
  summary = summary_of(["celsius", "fahrenheit", "constant", "zero"], rows)
  fit = summary.fit()
  expect fit.redundant() == ["fahrenheit", "constant", "zero"]
  expect fit.estimate("fahrenheit") is none and agrees(coefficient(fit, "celsius"), 9.0, 13)

  swapped = summary.fit_subset(["fahrenheit", "celsius"])
  expect swapped.redundant() == ["celsius"] and agrees(coefficient(swapped, "fahrenheit"), 5.0, 13)
}

test "a predictor stops being redundant when a row tells it apart" {
  var summary = summary_of(["a", "b"], rows_of([[1.0, 1.0, 1.0], [2.0, 2.0, 2.0], [3.0, 3.0, 3.0]]))
  expect summary.fit().redundant() == ["b"]
  _ = summary.add([1.0, 2.0], 5.0)
  expect agrees(coefficient(summary.fit(), "b"), 4.0, 13)
}

test "values whose squares don't fit in a float are fitted" {
  unit = each(1e-300, 1e-170, 1e170, 1e289)
  rows = rows_of(plane.map(row => row.map(value => value * unit)))
  fit = summary_of(["a", "b"], rows).fit()
  expect agrees(intercept(fit), unit, 14) and agrees(coefficient(fit, "b"), -3.0, 14)
}

test "a coefficient that doesn't fit in a float is refused" {
  expect summary_of(["a"], rows_of([[0.0, 0.0], [1e-200, 1e200]])).fit() fails :out_of_range
}

test "an intercept is refused only if it doesn't fit in a float" {
  // The line meets the axis at twice the first response.
  second = Row { values: [2.0], response: 0.0, weight: 1e-40 }
  fit = summary_of(["a"], [Row { values: [1.0], response: 8e307, weight: 1e-40 }, second]).fit()
  expect agrees(intercept(fit), 1.6e308, 14)
  expect summary_of(["a"], [Row { values: [1.0], response: 1e308, weight: 1e-40 }, second])
    .fit() fails :out_of_range
}
