// The tolerance is measured against a predictor's spread about its mean, or against its length
// about zero if there's no intercept.

import rowfit { Summary }
import ./arrivals { from_saved_shards }
import ./helpers {
  Row, Samples, Subset, coefficient, doubled, expect_same_fit, intercept, rounds_to, rows_of,
  sample_names, standard_error, summary_of,
}
import ./model { exact_fit }

const responses = [10.0, 12.0, 15.0, 16.0, 19.0]

test "a clock in milliseconds is a real predictor" {
  rows = rows_of(List.filled_by(5, at => [1.8e12 + 1000.0 * F64(at), responses[at]]))
  fit = summary_of(["clock"], rows).fit()
  expect fit.redundant().is_empty() and fit.degrees_of_freedom == 3
  expect rounds_to(coefficient(fit, "clock"), "0.00220000")
  expect rounds_to(standard_error(fit, "clock"), "0.0001633")
  expect fit.r_squared is some(share) and rounds_to(share, "0.98374")
}

test "a tolerance that catches a rounded Fahrenheit reading keeps air pressure" {
  rows = rows_of([
    [5.1, 41.2, 101300.0, 310.0],
    [9.8, 49.6, 100900.0, 291.0],
    [14.3, 57.7, 101800.0, 287.0],
    [20.6, 69.1, 101100.0, 259.0],
    [24.9, 76.8, 102000.0, 256.0],
    [12.2, 54.0, 100600.0, 280.0],
  ])

  summary = summary_of(["celsius", "fahrenheit", "pascals"], rows)
  fit = summary.fit(tolerance: 0.01)
  expect fit.redundant() == ["fahrenheit"]
  expect rounds_to(coefficient(fit, "celsius"), "-3.14012")
  expect rounds_to(coefficient(fit, "pascals"), "0.0113551")
  expect summary.fit(tolerance: 0.001).redundant().is_empty()

  swapped = summary.fit_subset(["pascals", "fahrenheit", "celsius"], tolerance: 0.01)
  expect swapped.redundant() == ["celsius"]
}

test "one very precise row makes no predictor redundant" {
  var rows = rows_of([[2.0, 5.0], [3.0, 8.0], [4.0, 9.0]])
  rows.insert(each(0..=3), Row { values: [1.0], response: 3.0, weight: 1e20 })
  fit = summary_of(["x"], rows).fit()
  expect fit.redundant().is_empty()
  expect rounds_to(intercept(fit), "0.857143") and rounds_to(coefficient(fit, "x"), "2.142857")
  expect fit.intercept?.standard_error is some(error) and rounds_to(error, "0.159719")
  expect rounds_to(standard_error(fit, "x"), "0.159719")
}

// Of b's spread of 10, a leaves 6 unexplained.
fn rows_about(mean: F64) -> List<Row> {
  rows_of([
    [-1.0, mean - 7.0, 1.0],
    [-1.0, mean - 1.0, 2.0],
    [1.0, mean + 1.0, 4.0],
    [1.0, mean + 7.0, 7.0],
  ])
}

pub fn expect_six_tenths_unexplained(summary: Summary) {
  below = summary.fit(tolerance: 0.59)
  expect rounds_to(coefficient(below, "a"), "0.666667")
  expect rounds_to(coefficient(below, "b"), "0.333333")

  above = summary.fit(tolerance: 0.61)
  expect above.redundant() == ["b"] and rounds_to(coefficient(above, "a"), "2.000000")
}

test "the tolerance is a fraction of the spread, wherever the mean is" {
  expect_six_tenths_unexplained(summary_of(["a", "b"], rows_about(each(1000.0, 0.0))))
}

test "shards that are saved, read and merged have the spread of all their rows" {
  rows = rows_about(each(1000.0, 0.0))
  expect_six_tenths_unexplained(from_saved_shards(["a", "b"], rows, each(1..4)))
}

test "without an intercept, a column of ones doesn't move the measure to the mean" {
  rows = rows_of([[1.0, 7.0, 1.0], [1.0, 1.0, 2.0], [1.0, 7.0, 4.0], [1.0, 1.0, 7.0]])
  summary = summary_of(["a", "b"], rows, has_intercept: false)
  below = summary.fit(tolerance: 0.59)
  expect rounds_to(coefficient(below, "a"), "4.833333")
  expect rounds_to(coefficient(below, "b"), "-0.333333")

  above = summary.fit(tolerance: 0.61)
  expect above.redundant() == ["b"] and rounds_to(coefficient(above, "a"), "3.500000")
}

test "a predictor that is constant but for its last digit is redundant" {
  tenths: List<F64> = [0.1, 0.2, 0.3]
  by_turns = [tenths[0] + tenths[1], tenths[2]]
  expect by_turns[0] != by_turns[1]

  rows = rows_of(List.filled_by(5, at => [by_turns[at % 2], F64(at), responses[at]]))
  summary = doubled(summary_of(["c", "x"], rows), each(0, 30))
  fit = summary.fit(tolerance: each(rowfit.default_tolerance, 0.0))
  expect fit.redundant() == ["c"]
  expect rounds_to(intercept(fit), "10.000000") and rounds_to(coefficient(fit, "x"), "2.200000")
}

test "a predictor that was rounded when it was shifted is redundant" {
  xs = [0.1, 0.7, 1.2, 2.3, 3.9]
  rows = rows_of(List.filled_by(5, at => [xs[at], xs[at] + 1e9, responses[at]]))
  summary = summary_of(["x", "shifted"], rows)
  tolerance = each(rowfit.default_tolerance, 0.0)
  expect summary.fit(tolerance).redundant() == ["shifted"]
  expect summary.fit_subset(["shifted", "x"], tolerance).redundant() == ["x"]
}

// No share that small whole numbers leave unexplained comes within rounding of one of these.
const tolerances = [0.0, 1e-9, 0.1234567, 0.4567891, 0.7891234, 0.9876543]

test "any subset of merged shards has the exact fit, at any tolerance" (
  earlier: Samples,
  later: Samples,
  subset: Subset,
  has_intercept: Bool,
) {
  (first, second) = (earlier.map(sample => sample.row()), later.map(sample => sample.row()))
  var summary = summary_of(sample_names, first, has_intercept)
  summary.merge(summary_of(sample_names, second, has_intercept))

  tolerance = each(tolerances)
  fit = summary.fit_subset(subset.names(), tolerance)
  exact =
    exact_fit(sample_names, first + second, subset.positions(), has_intercept, tolerance: tolerance)
  expect_same_fit(fit, exact, digits: 10, floor: 1.0)
}

// These are small enough beside the samples' variation that rounding hides nothing.
type Offset = Int where -10_000_000 <= it <= 10_000_000

test "adding constants to the predictors doesn't change which are redundant" (
  samples: Samples,
  offsets: [Offset; 4],
) {
  rows = samples.map(sample => sample.row())
  shifted = rows.map(row => Row {
    ..row,
    values: List.filled_by(4, at => row.values[at] + F64(offsets[at])),
  })

  tolerance = each(tolerances)
  expect summary_of(sample_names, shifted).fit(tolerance).redundant()
    == summary_of(sample_names, rows).fit(tolerance).redundant()
}

test "an offset changes nothing until rounding hides what was unexplained" {
  // The allowance is about 1e-15 * root 4, of b's length and of its mean's, each twice the mean.
  (mean, is_hidden) = each((1e9, false), (-1e12, false), (4e14, false), (1e15, true))
  expected: List<Text> = if is_hidden { ["b"] } else { [] }
  summary = summary_of(["a", "b"], rows_about(mean))
  expect summary.fit(tolerance: each(0.0, 1e-9, 0.55)).redundant() == expected
  expect summary.fit(tolerance: 0.65).redundant() == ["b"]
}

test "the largest tolerance keeps the intercept, and the first predictor that varies" (
  samples: Samples,
) {
  summary = summary_of(sample_names, samples.map(sample => sample.row()))
  expect summary.fit_subset(["a"], F64(1).nextafter(0.0)) == summary.fit_subset(["a"], 0.0)
}

test "without an intercept, the tolerance is a fraction of the predictor's length, in any unit" {
  unit = each(1e-100, 1.0, 1e100)

  // Of b's length of 5, a leaves 3 unexplained.
  rows = rows_of([[1.0, 4.0 * unit, 0.0], [0.0, 3.0 * unit, 1.0]])
  summary = summary_of(["a", "b"], rows, has_intercept: false)
  expect summary.fit(tolerance: 0.59).redundant().is_empty()
  expect summary.fit(tolerance: 0.61).redundant() == ["b"]
}

test "the default tolerance is a billionth" {
  expect rowfit.default_tolerance == 1e-9

  (unexplained, is_redundant) = each((0.99e-9, true), (1.01e-9, false))
  rows = rows_of([[1.0, 1.0, 0.0], [0.0, unexplained, 1.0]])
  summary = summary_of(["a", "b"], rows, has_intercept: false)
  expect summary.fit().redundant().has("b") == is_redundant
  expect summary.fit_subset(["a", "b"]).redundant().has("b") == is_redundant
}
