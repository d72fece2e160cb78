import bytes
import random
import rowfit { Comparison, Summary }
import ./arrivals { from_saved_shards }
import ./helpers {
  Row, agrees, doubled, error_of, expect_uncertainty, line, line_rows, rounds_to, rows_of,
  summary_of,
}

// Daily averages, weighted by their days. The last is rejected.
const month_names: List<Text> = ["other", "x"]

const months: List<Row> = [
  Row { values: [7.0, 1.0], response: 11.0, weight: 31.0 },
  Row { values: [9.0, 3.0], response: 15.0, weight: 28.0 },
  Row { values: [8.0, 4.0], response: 17.5, weight: 31.0 },
  Row { values: [rowfit.missing, 2.0], response: 14.0, weight: 30.0 },
]

fn expect_the_months_saving(comparison: Comparison) {
  expect agrees(comparison.actual_total, 1303.5, 14)
  expect agrees(comparison.expected_total, 1425.8, 14) and agrees(comparison.saving, 122.3, 13)
  expect_uncertainty(comparison.uncertainty, "23.4270", "47.7447", "196.855")
}

test "a period has its totals, and a saving with an interval" {
  expect_the_months_saving(line().baseline().compare(summary_of(month_names, months)))
}

test "shards that are saved, read and merged have the same saving" {
  baseline = from_saved_shards(["x"], line_rows, each(1..5)).baseline()
  expect_the_months_saving(baseline.compare(from_saved_shards(month_names, months, each(1..4))))
}

test "a period of one row is as uncertain as a new reading" {
  (baseline, period) = (line().baseline(), summary_of(["x"], rows_of([[5.0, 19.0]])))
  expect agrees(baseline.compare(period).saving, 2.0, 13)
  expect_uncertainty(baseline.compare(period).uncertainty, "0.748331", "-0.3815", "4.3815")
  expect_uncertainty(baseline.compare(period, 0.99).uncertainty, "0.748331", "-2.3709", "6.3709")
}

test "a baseline of no predictors measures a saving from the mean" {
  period = summary_of(["x"], rows_of([[7.0, 11.0], [9.0, 13.0]]))
  comparison = line().baseline_subset([]).compare(period)
  expect rounds_to(comparison.expected_total, "28.8000") and rounds_to(comparison.saving, "4.80000")
  expect_uncertainty(comparison.uncertainty, "5.86856", "-11.4937", "21.0937")
}

test "a saving is given without a standard error if the fit has none" {
  comparison = summary_of(["x"], line_rows[..2]).baseline().compare(summary_of(month_names, months))
  expect agrees(comparison.saving, 74.5, 13) and comparison.uncertainty is none
}

test "a period needs an intercept, even if the baseline has none" {
  rows = [
    Row { values: [1.0], response: 3.0 },
    Row { values: [2.0], response: 4.0, weight: 0.5 },
    Row { values: [4.0], response: 9.0, weight: 0.25 },
  ]

  baseline = summary_of(["x"], rows, has_intercept: false).baseline()
  later = rows_of([[3.0, 6.0], [5.0, 10.0]])
  comparison = baseline.compare(summary_of(["x"], later))
  expect rounds_to(comparison.saving, "2.285714")
  expect rounds_to(error_of(comparison.uncertainty), "1.944380")
  expect baseline.compare(
    summary_of(["x"], later, has_intercept: false)
  ) fails :period_lacks_intercept
}

test "a period that can't be compared is refused, with its cause" {
  period = summary_of(month_names, months)
  expect line().baseline().compare(summary_of(month_names, months[3..])) fails :empty_period
  without_x = summary_of(["z"], line_rows[..each(0, 5)])
  expect line().baseline().compare(without_x) fails :period_lacks_predictor("x")
  expect line().baseline().compare(period, level: each(0.4, 1.0)) fails :bad_level
  expect Summary(["x"]).baseline().compare(period) fails :empty_baseline
}

test "a period needs the redundant predictors too" {
  rows = line_rows.map(row => Row { ..row, values: row.values + [20.0] })
  expect summary_of(["x", "setpoint"], rows)
    .baseline()
    .compare(line()) fails :period_lacks_predictor("setpoint")
}

test "a total that is too large for a float is refused" {
  (x, response) = each((1e200, 0.0), (0.0, 1e200))
  period = summary_of(["x"], [Row { values: [x], response, weight: 1e120 }])
  expect period.accepted_rows == 1
  expect line().baseline().compare(period) fails :out_of_range
}

test "a total weight that is too large for a float still gives a saving that fits in one" {
  small_line = rows_of(line_rows.map(row => [row.values[0], 1e-100 * row.response]))
  period = doubled(summary_of(["x"], [Row { values: [5.0], response: 19e-100, weight: 1e308 }]), 10)
  comparison = summary_of(["x"], small_line).baseline().compare(period)
  expect agrees(comparison.saving, 2.0 * 1024e208, 12)
  expect agrees(error_of(comparison.uncertainty), F64(0.88 / 3.0).sqrt() * 1024e208, 12)
}

// README.md warns of this. Nothing is saved, and each day's error has a correlation of 0.8 with the
// last.
test "about half of the intervals show a false saving if errors run on from day to day" {
  var rng = random.new(1), false_savings = 0
  for _ in 0..400 {
    var years = [Summary(["x"]), Summary(["x"])], error = rng.normal()
    for day in 0..2 * 365 {
      x = rng.float()
      error = 0.8 * error + 0.6 * rng.normal()
      _ = years[day / 365].add([x], 10.0 + 2.0 * x + error)
    }

    range = years[0].baseline().compare(years[1]).uncertainty else panic("it's withheld")
    if not (range.low <= 0.0 <= range.high) { false_savings += 1 }
  }

  expect 170 <= false_savings <= 250
}

test "predicting and comparing change no summary" {
  (earlier, later) = (line(), summary_of(month_names, months))
  before = (bytes.encode(earlier), bytes.encode(later))
  _ = earlier.baseline().predict([5.0])
  _ = earlier.baseline().compare(later)
  expect (bytes.encode(earlier), bytes.encode(later)) == before
}
