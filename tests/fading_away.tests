// Fades add up, so ordinary rows can be taken below what a float holds.

import bytes
import rowfit { Summary }
import ./arrivals { expect_to_read_back }
import ./helpers {
  Row, agrees, coefficient, doubled, expect_same_fit, line_rows, rows_of, summary_of,
}

test "a predictor that fades to nothing leaves the others their fit, and can be read back" {
  rows = rows_of([[1e-300, 0.0, 10.0], [3e-300, 1.0, 12.0], [0.0, 2.0, 15.0], [2e-300, 3.0, 16.0]])
  var summary = summary_of(["tiny", "x"], rows, each(true, false))
  before = summary.fit_subset(["x"])
  summary.fade(1e-100)
  expect_to_read_back(summary)
  expect summary.fit().redundant() == ["tiny"]
  expect agrees(coefficient(summary.fit(), "x"), coefficient(before, "x"), 14)
  expect agrees(summary.fit().residual_sum_of_squares, 1e-100 * before.residual_sum_of_squares, 13)
}

type Halvings = Int where 0 <= it <= 1074

test "a summary of any floats reads back after any fades" (
  steps: List<([F64; 4], Halvings)>,
  has_intercept: Bool,
) {
  var summary = Summary(["a", "b"], has_intercept)
  for (row, halvings) in steps {
    _ = summary.add(row[..2], row[2], row[3].abs())
    for _ in 0..3 {
      summary.fade(F64(0.7).ldexp(-halvings))
      expect_to_read_back(summary)
    }
  }
}

// The plant works nights for its first hundred rows, and never again.
fn add_shift(edit summary: Summary, at: Int) {
  (x, night) = (F64(at % 7), if at < 100 { F64(at % 2) } else { 0.0 })
  summary.fade(0.9)
  _ = summary.add([x, night], 2.0 * x + 5.0 * night + 0.01 * F64(at % 3 - 1))
}

test "a predictor that stays at 0 keeps its coefficient, until its rows have faded away" {
  var summary = Summary(["x", "night"], each(true, false))
  for at in 0..=16_000 {
    add_shift(edit summary, at)
    if at < 200 or at % 50 != 0 { continue }

    expect_to_read_back(summary)
    expect agrees(coefficient(summary.fit_subset(["x"]), "x"), 2.0, 2)

    // By then, the nights have about 1e-250 of the weight.
    if at <= 5550 {
      expect agrees(coefficient(summary.fit(), "night"), 5.0, 2)
    } else {
      expect summary.fit().redundant() == ["night"]
    }
  }
}

// The line, beside a constant and a predictor that it explains.
fn plant(doublings: Size = 0) -> Summary {
  rows = line_rows.map(row => {
    Row { ..row, values: [1e6, row.values[0], 1.8 * row.values[0] + 32.0] }
  })

  doubled(summary_of(["setpoint", "celsius", "fahrenheit"], rows), doublings)
}

test "weights that are too small for a float still give the size of the residuals" {
  var summary = plant()
  for _ in 0..2 { summary.fade(1e-300) }
  expect summary.fit().residual_standard_error is some(error)
    and agrees(error, 1e-300 * F64(0.8 / 3.0).sqrt(), 13)
}

test "with an intercept, a summary that only ever fades keeps its fit and its relations" {
  (factor, count) = each((5e-324, 3), (1e-300, 5), (0.5, 3000), (0.99, 150_000))
  var summary = plant(each(0, 50))
  before = summary.fit()
  for _ in 0..count { summary.fade(factor) }
  expect_to_read_back(summary)

  baseline = summary.baseline(each(0.0, rowfit.default_tolerance))
  expect baseline.fit.residual_standard_error is some(error) and error < 1e-299
  expect_same_fit(
    baseline.fit,
    rowfit.Fit {
      ..before,
      residual_sum_of_squares: 0.0,
      residual_standard_error: baseline.fit.residual_standard_error,
    },
    digits: 12,
  )

  expect baseline.predict([1e6, 5.0, 41.0]).strayed.is_empty()
  expect baseline.predict([1e6, 5.0, 41.001]).strayed == ["fahrenheit"]

  comparison = plant().baseline().compare(summary)
  expect comparison.actual_total == 0.0 and comparison.strayed.is_empty()

  // Nothing is worn away by the fades that follow.
  settled = bytes.encode(summary)
  summary.fade(factor)
  expect bytes.encode(summary) == settled
}

test "rows that have faded away count for nothing beside the lightest new ones" {
  var summary = summary_of(["x"], rows_of([[0.0, 1e9], [100.0, -1e9]]), each(true, false))
  for _ in 0..3 { summary.fade(1e-300) }
  for row in line_rows { _ = summary.add(row.values, row.response, weight: 5e-324) }
  fresh = summary_of(["x"], line_rows, summary.has_intercept)
  expect agrees(coefficient(summary.fit(), "x"), coefficient(fresh.fit(), "x"), 14)
  expect summary.accepted_rows == 7
}

test "without an intercept, rows that have faded away count as zeros" {
  (factor, count) = each((1e-300, 3), (0.9, 15_000))
  var summary = summary_of(["x"], line_rows, has_intercept: false)
  for _ in 0..count { summary.fade(factor) }
  zeros = List.filled(5, Row { values: [0.0], response: 0.0 })
  expect summary.fit() == summary_of(["x"], zeros, has_intercept: false).fit()
}

// With many more fades than this for each row, it's a limit on rule 4 in NOTES.md.
test "a constant that is too small for a float's full digits stays redundant as it fades" {
  constant = each(1.3e-305, 1.3e-310, 1.3e-318, 5e-324)
  factor = each(0.5, 0.99, 0.999_999, 1.0 - 1e-15)
  var summary = Summary(["constant", "x"])
  for at in 0..30 {
    for _ in 0..10 { summary.fade(factor) }
    _ = summary.add([constant, F64(at)], F64(at % 7))
    expect summary.fit(tolerance: 0.0).redundant().has("constant")
  }
}
