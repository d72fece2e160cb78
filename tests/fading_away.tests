// Fades add up, so ordinary rows can be taken below what a float holds.

import bytes
import json
import rowfit { Summary }
import ./helpers { agrees, coefficient, rows_of, summary_of }

fn expect_to_read_back(summary: Summary) {
  saved = bytes.encode(summary)
  expect bytes.try_decode<Summary>(saved) is some(read_back) and bytes.encode(read_back) == saved
  text = json.encode(summary)
  expect json.try_decode<Summary>(text) is some(read_back) and bytes.encode(read_back) == saved
}

test "a predictor that fades to nothing leaves the others their fit, and can be read back" {
  rows = rows_of([[1e-300, 0.0, 10.0], [3e-300, 1.0, 12.0], [0.0, 2.0, 15.0], [2e-300, 3.0, 16.0]])
  var summary = summary_of(["tiny", "x"], rows, each(true, false))
  before = summary.fit_subset(["x"])
  summary.fade(1e-100)
  expect_to_read_back(summary)
  expect summary.fit().redundant() == ["tiny"]
  expect agrees(coefficient(summary.fit(), "x"), coefficient(before, "x"), 14)
  expect agrees(summary.fit().residual_sum_of_squares, 1e-100 * before.residual_sum_of_squares, 13)
}

type Halvings = Int where 0 <= it <= 1074

test "a summary of any floats reads back after any fades" (
  steps: List<([F64; 4], Halvings)>,
  has_intercept: Bool,
) {
  var summary = Summary(["a", "b"], has_intercept)
  for (row, halvings) in steps {
    _ = summary.add(row[..2], row[2], row[3].abs())
    for _ in 0..3 {
      summary.fade(F64(0.7).ldexp(-halvings))
      expect_to_read_back(summary)
    }
  }
}

// The plant works nights for its first hundred rows, and never again.
fn add_shift(edit summary: Summary, at: Int) {
  (x, night) = (F64(at % 7), if at < 100 { F64(at % 2) } else { 0.0 })
  summary.fade(0.9)
  _ = summary.add([x, night], 2.0 * x + 5.0 * night + 0.01 * F64(at % 3 - 1))
}

test "a predictor that stays at 0 keeps its coefficient, until its rows have faded away" {
  var summary = Summary(["x", "night"], each(true, false))
  for at in 0..=16_000 {
    add_shift(edit summary, at)
    if at < 200 or at % 50 != 0 { continue }

    expect_to_read_back(summary)
    expect agrees(coefficient(summary.fit_subset(["x"]), "x"), 2.0, 2)
    if at <= 13_000 { expect agrees(coefficient(summary.fit(), "night"), 5.0, 2) }

    // On the way, its standard error really is too large for a float.
    if at == 13_750 { expect summary.fit() fails :out_of_range }
    if at >= 14_500 { expect summary.fit().redundant() == ["night"] }
  }
}
