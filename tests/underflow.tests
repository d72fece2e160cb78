// Values that are too small for a float's full digits. Fades add up, so ordinary rows can get
// there.

import bytes
import random
import rowfit { Summary }
import ./arrivals { expect_to_read_back }
import ./helpers {
  Row, agrees, coefficient, doubled, expect_same_fit, line_rows, rounds_to, rows_of, standard_error,
  summary_of,
}

test "a predictor that fades to nothing leaves the others their fit, and can be read back" {
  rows = rows_of([[1e-300, 0.0, 10.0], [3e-300, 1.0, 12.0], [0.0, 2.0, 15.0], [2e-300, 3.0, 16.0]])
  var summary = summary_of(["tiny", "x"], rows, each(true, false))
  before = summary.fit_subset(["x"])
  summary.fade(1e-100)
  expect_to_read_back(summary)
  expect summary.fit().redundant() == ["tiny"]
  expect agrees(coefficient(summary.fit(), "x"), coefficient(before, "x"), 14)
  expect agrees(summary.fit().residual_sum_of_squares, 1e-100 * before.residual_sum_of_squares, 13)
}

type Halvings = Int where 0 <= it <= 1074

test "a summary of any floats reads back after any fades" (
  steps: List<([F64; 4], Halvings)>,
  has_intercept: Bool,
) {
  var summary = Summary(["a", "b"], has_intercept)
  for (row, halvings) in steps {
    _ = summary.add(row[..2], row[2], row[3].abs())
    for _ in 0..3 {
      summary.fade(F64(0.7).ldexp(-halvings))
      expect_to_read_back(summary)
    }
  }
}

// The line, beside a constant and a predictor that it explains.
fn plant(doublings: Size = 0) -> Summary {
  rows = line_rows.map(row => {
    Row { ..row, values: [1e6, row.values[0], 1.8 * row.values[0] + 32.0] }
  })

  doubled(summary_of(["setpoint", "celsius", "fahrenheit"], rows), doublings)
}

test "weights that are too small for a float still give the size of the residuals" {
  var summary = plant()
  for _ in 0..2 { summary.fade(1e-300) }
  expect summary.fit().residual_standard_error is some(error)
    and agrees(error, 1e-300 * F64(0.8 / 3.0).sqrt(), 13)
}

test "with an intercept, a summary that only ever fades keeps its fit and its relations" {
  (factor, count) = each((5e-324, 3), (1e-300, 5), (0.5, 3000), (0.99, 150_000))
  var summary = plant(each(0, 50))
  before = summary.fit()
  for _ in 0..count { summary.fade(factor) }
  expect_to_read_back(summary)

  baseline = summary.baseline(each(0.0, rowfit.default_tolerance))
  expect baseline.fit.residual_standard_error is some(error) and error < 1e-299
  expect_same_fit(
    baseline.fit,
    rowfit.Fit {
      ..before,
      residual_sum_of_squares: 0.0,
      residual_standard_error: baseline.fit.residual_standard_error,
    },
    digits: 12,
  )

  expect baseline.predict([1e6, 5.0, 41.0]).strayed.is_empty()
  expect baseline.predict([1e6, 5.0, 41.001]).strayed == ["fahrenheit"]

  comparison = plant().baseline().compare(summary)
  expect comparison.actual_total == 0.0 and comparison.strayed.is_empty()

  // Nothing is worn away by the fades that follow.
  settled = bytes.encode(summary)
  summary.fade(factor)
  expect bytes.encode(summary) == settled
}

test "rows that have faded away count for nothing beside the lightest new ones" {
  var summary = summary_of(["x"], rows_of([[0.0, 1e9], [100.0, -1e9]]), each(true, false))
  for _ in 0..3 { summary.fade(1e-300) }
  for row in line_rows { _ = summary.add(row.values, row.response, weight: 5e-324) }
  fresh = summary_of(["x"], line_rows, summary.has_intercept)
  expect agrees(coefficient(summary.fit(), "x"), coefficient(fresh.fit(), "x"), 14)
  expect summary.accepted_rows == 7
}

test "without an intercept, rows that have faded away count as zeros" {
  (factor, count) = each((1e-300, 3), (0.9, 15_000))
  var summary = summary_of(["x"], line_rows, has_intercept: false)
  for _ in 0..count { summary.fade(factor) }
  zeros = List.filled(5, Row { values: [0.0], response: 0.0 })
  expect summary.fit() == summary_of(["x"], zeros, has_intercept: false).fit()
}

// With many more fades than this for each row, it's a limit on rule 4 in NOTES.md.
test "a constant that is too small for a float's full digits stays redundant as it fades" {
  constant = each(1.3e-305, 1.3e-310, 1.3e-318, 5e-324)
  factor = each(0.5, 0.99, 0.999_999, 1.0 - 1e-15)
  var summary = Summary(["constant", "x"])
  for at in 0..30 {
    for _ in 0..10 { summary.fade(factor) }
    _ = summary.add([constant, F64(at)], F64(at % 7))
    expect summary.fit(tolerance: 0.0).redundant().has("constant")
  }
}

test "a weighted value that is too small for a float is accepted, and counts as 0" {
  var summary = Summary(["a"])
  for (a, response) in [(0.0, 1e-200), (1.0, 3e-200), (2.0, 4e-200)] {
    expect summary.add([a], response, weight: 1e-260) == :accepted
  }

  expect summary.fit().estimate("a") == rowfit.Estimate { coefficient: 0.0, standard_error: 0.0 }
}

test "a constant that is too small for a float's full digits is redundant" {
  constant = each(1.3e-310, 1.3e-313, 1.3e-318, 5e-321, 5e-324)
  rows = rows_of(List.filled_by(each(3, 100, 10_000), at => [constant, F64(at), F64(at % 7)]))
  summary = summary_of(["constant", "x"], rows)
  expect summary.fit().redundant() == ["constant"]
  expect summary.fit(tolerance: 0.0).redundant() == ["constant"]
}

type Exponent = Int where -1074 <= it <= 900

test "a predictor that is explained exactly is redundant, in any unit" (
  seed: u16,
  exponents: [Exponent; 2],
) {
  var rng = random.new(seed), summary = Summary(["a", "b", "constant"])
  (first, second) = (F64(1).ldexp(exponents[0]), F64(1).ldexp(exponents[1]))
  for at in 0..rng.between(2, 50) {
    a = F64(1_000_000 * (at % 2) + rng.below(1000))
    values = [a * first, (3.0 * a + 12_345.0) * second, 54_321.0 * second]
    _ = summary.add(values, 0.0, weight: 0.1 + rng.float())
  }

  expect summary.fit(tolerance: 0.0).redundant() == ["b", "constant"]
}

test "variation that is too small for a float's full digits is still fitted" {
  (unit, digits) = each((1e-310, 12), (1e-320, 2))
  rows = rows_of([[0.0, 0.0], [unit, 2.0 * unit], [2.0 * unit, unit], [3.0 * unit, 3.0 * unit]])
  expect agrees(coefficient(summary_of(["a"], rows).fit(), "a"), 0.8, digits)
}

// rounding.stet says how the two allowances differ. Here they're 48 and 66 of the smallest float.
test "near the smallest normal float, a gap has a larger allowance than a fit's variation has" {
  (level, moved) = (3e-308, 3e-308 + 60.0 * 5e-324)
  varied = summary_of(["x"], rows_of([[level, 1e-308], [moved, 1e-308]]))
  expect varied.fit(tolerance: 0.0).redundant().is_empty()

  constant = summary_of(["x"], rows_of([[level, 3.0], [level, 5.0]]))
  expect constant.baseline().predict([moved]).strayed.is_empty()
}

test "without an intercept, an exact multiple of a tiny predictor is redundant" {
  (unit, weight) = (F64(1).ldexp(-1000), each(1e-36, 1e-30))
  rows = [(1.0, 10.0), (2.0, 12.0), (3.0, 15.0), (5.0, 16.0), (7.0, 19.0)].map(((u, v)) => {
    Row { values: [u * unit, 3.0 * u * unit], response: v * unit, weight }
  })

  fit = summary_of(["a", "b"], rows, has_intercept: false).fit()
  expect fit.redundant() == ["b"]
  expect rounds_to(coefficient(fit, "a"), "3.32") and rounds_to(standard_error(fit, "a"), "0.577")
}

// The root of a weight takes these values down to the smallest float, where few digits are left.
type TinyExponent = Int where -1074 <= it <= -1000
type Lightness = Int where 0 <= it <= 500

test "what is explained exactly is redundant at any weight, with or without an intercept" (
  seed: u16,
  exponents: [TinyExponent; 2],
  lightness: Lightness,
  has_intercept: Bool,
) {
  var rng = random.new(seed), summary = Summary(["x", "a", "multiple", "total"], has_intercept)
  units = exponents.map(exponent => F64(1).ldexp(exponent + lightness))
  for at in 0..rng.between(5, 50) {
    (x, a) = (F64(1_000_000 * (at % 2) + rng.below(1000)), F64(1_000_000 * (at % 3)))
    values = [x * units[0], a * units[0], 3.0 * a * units[1], (x - 7.0 * a) * units[1]]
    _ = summary.add(values, rng.float() * units[0], (1.0 + rng.float()).ldexp(-2 * lightness))
  }

  expect summary.fit(tolerance: each(0.0, rowfit.default_tolerance)).redundant()
    == ["multiple", "total"]
}

test "without an intercept, the first predictor that isn't 0 is kept, however tiny it is" {
  unit = each(5e-324, 2e-323, 1e-322, 1e-320)
  rows = rows_of([1.0, 2.0, 5.0].map(a => [0.0, a * unit, 3.0 * a * unit, a * unit]))
  summary = summary_of(["zero", "a", "b"], rows, has_intercept: false)
  expect summary.fit().redundant() == ["zero", "b"]
}
