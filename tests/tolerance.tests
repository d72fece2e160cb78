// With an intercept, the tolerance is measured against a predictor's spread about its mean.

import bytes
import json
import rowfit { Summary }
import ./helpers { Row, coefficient, doubled, intercept, rows_of, standard_error, summary_of }

const responses = [10.0, 12.0, 15.0, 16.0, 19.0]

test "a clock in milliseconds is a real predictor" {
  rows = rows_of(List.filled_by(5, at => [1.8e12 + 1000.0 * F64(at), responses[at]]))
  fit = summary_of(["clock"], rows).fit()
  expect fit.redundant().is_empty() and fit.degrees_of_freedom == 3
  expect coefficient(fit, "clock").to_fixed(8) == "0.00220000"
  expect standard_error(fit, "clock").to_fixed(7) == "0.0001633"
  expect fit.r_squared is some(share) and share.to_fixed(5) == "0.98374"
}

test "a tolerance that catches a rounded Fahrenheit reading keeps air pressure" {
  rows = rows_of([
    [5.1, 41.2, 101300.0, 310.0],
    [9.8, 49.6, 100900.0, 291.0],
    [14.3, 57.7, 101800.0, 287.0],
    [20.6, 69.1, 101100.0, 259.0],
    [24.9, 76.8, 102000.0, 256.0],
    [12.2, 54.0, 100600.0, 280.0],
  ])

  summary = summary_of(["celsius", "fahrenheit", "pascals"], rows)
  fit = summary.fit(tolerance: 0.01)
  expect fit.redundant() == ["fahrenheit"]
  expect coefficient(fit, "celsius").to_fixed(5) == "-3.14012"
  expect coefficient(fit, "pascals").to_fixed(7) == "0.0113551"
  expect summary.fit(tolerance: 0.001).redundant().is_empty()

  swapped = summary.fit_subset(["pascals", "fahrenheit", "celsius"], tolerance: 0.01)
  expect swapped.redundant() == ["celsius"]
}

test "one very precise row makes no predictor redundant" {
  var rows = rows_of([[2.0, 5.0], [3.0, 8.0], [4.0, 9.0]])
  rows.insert(each(0..=3), Row { values: [1.0], response: 3.0, weight: 1e20 })
  fit = summary_of(["x"], rows).fit()
  expect fit.redundant().is_empty()
  expect intercept(fit).to_fixed(6) == "0.857143"
    and coefficient(fit, "x").to_fixed(6) == "2.142857"
  expect fit.intercept?.standard_error is some(error) and error.to_fixed(6) == "0.159719"
  expect standard_error(fit, "x").to_fixed(6) == "0.159719"
}

// Of b's spread of 10, a leaves 6 unexplained.
fn rows_about(mean: F64) -> List<Row> {
  rows_of([
    [-1.0, mean - 7.0, 1.0],
    [-1.0, mean - 1.0, 2.0],
    [1.0, mean + 1.0, 4.0],
    [1.0, mean + 7.0, 7.0],
  ])
}

fn expect_six_tenths_unexplained(summary: Summary) {
  below = summary.fit(tolerance: 0.59)
  expect coefficient(below, "a").to_fixed(6) == "0.666667"
  expect coefficient(below, "b").to_fixed(6) == "0.333333"

  above = summary.fit(tolerance: 0.61)
  expect above.redundant() == ["b"] and coefficient(above, "a").to_fixed(6) == "2.000000"
}

test "the tolerance is a fraction of the spread, wherever the mean is" {
  expect_six_tenths_unexplained(summary_of(["a", "b"], rows_about(each(1000.0, 0.0))))
}

test "shards that are saved, read and merged have the spread of all their rows" {
  (rows, cut) = (rows_about(each(1000.0, 0.0)), each(1..4))
  var merged = json.decode<Summary>(json.encode(summary_of(["a", "b"], rows[..cut])))
  saved = bytes.encode(summary_of(["a", "b"], rows[cut..]))
  merged.merge(bytes.try_decode<Summary>(saved) else panic("it wasn't read back"))
  expect_six_tenths_unexplained(merged)
}

test "without an intercept, a column of ones doesn't move the measure to the mean" {
  rows = rows_of([[1.0, 7.0, 1.0], [1.0, 1.0, 2.0], [1.0, 7.0, 4.0], [1.0, 1.0, 7.0]])
  summary = summary_of(["a", "b"], rows, has_intercept: false)
  below = summary.fit(tolerance: 0.59)
  expect coefficient(below, "a").to_fixed(6) == "4.833333"
  expect coefficient(below, "b").to_fixed(6) == "-0.333333"

  above = summary.fit(tolerance: 0.61)
  expect above.redundant() == ["b"] and coefficient(above, "a").to_fixed(6) == "3.500000"
}

test "a predictor that is constant but for its last digit is redundant" {
  tenths: List<F64> = [0.1, 0.2, 0.3]
  by_turns = [tenths[0] + tenths[1], tenths[2]]
  expect by_turns[0] != by_turns[1]

  rows = rows_of(List.filled_by(5, at => [by_turns[at % 2], F64(at), responses[at]]))
  summary = doubled(summary_of(["c", "x"], rows), each(0, 30))
  fit = summary.fit(tolerance: each(rowfit.default_tolerance, 0.0))
  expect fit.redundant() == ["c"]
  expect intercept(fit).to_fixed(6) == "10.000000"
    and coefficient(fit, "x").to_fixed(6) == "2.200000"
}

test "a predictor that was rounded when it was shifted is redundant" {
  xs = [0.1, 0.7, 1.2, 2.3, 3.9]
  rows = rows_of(List.filled_by(5, at => [xs[at], xs[at] + 1e9, responses[at]]))
  summary = summary_of(["x", "shifted"], rows)
  tolerance = each(rowfit.default_tolerance, 0.0)
  expect summary.fit(tolerance).redundant() == ["shifted"]
  expect summary.fit_subset(["shifted", "x"], tolerance).redundant() == ["x"]
}
