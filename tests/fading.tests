import bytes
import random
import rowfit { BadFactor, Summary }
import ./arrivals { Arrival, reread }
import ./helpers {
  Row, agrees, error_of, expect_estimate, expect_the_line_at_five, intercept, line, line_rows,
  rounds_to, rows_of, summary_of,
}

fn faded_line(factors: [F64]) -> Summary {
  var summary = line()
  for factor in factors { summary.fade(factor) }
  summary
}

test "fading every row changes only the size of the residuals, and factors multiply" {
  for summary in [faded_line([0.25]), faded_line([0.5, 0.5])] {
    fit = summary.fit()
    expect_estimate(fit.intercept, "10.000000", "0.400000")
    expect_estimate(fit.estimate("x"), "2.200000", "0.163299")
    expect fit.r_squared is some(share) and rounds_to(share, "0.983740")
    expect fit.degrees_of_freedom == 3 and agrees(fit.residual_sum_of_squares, 0.2, 13)
    expect fit.residual_standard_error is some(error) and rounds_to(error, "0.258199")
  }
}

test "rows that come after a fade keep their weights, however they arrive" {
  faded = faded_line([0.25])
  var summary = each(faded, reread(faded, :in_bytes), reread(faded, :in_json))

  each(Arrival.all).add(edit summary, rows_of([[5.0, 18.0], [6.0, 19.0]]))

  fit = summary.fit()
  expect_estimate(fit.intercept, "11.2260", "0.895293")
  expect_estimate(fit.estimate("x"), "1.37152", "0.195012")
  expect fit.degrees_of_freedom == 5
}

test "a summary can be faded before each row" {
  var summary = Summary(["x"])
  for row in line_rows {
    summary.fade(0.5)
    _ = summary.add(row.values, row.response)
  }

  fit = summary.fit()
  expect_estimate(fit.intercept, "9.87879", "0.714736")
  expect_estimate(fit.estimate("x"), "2.24242", "0.213938")
  expect rounds_to(fit.residual_sum_of_squares, "0.310606")
}

test "one row after a deep fade leaves the earlier rows their slope, until it hides them" {
  var deep = faded_line([1e-20]), deeper = faded_line([1e-40])
  _ = deep.add([5.0], 18.0)
  expect_estimate(deep.fit().intercept, "11.0909", "1.01028")
  expect_estimate(deep.fit().estimate("x"), "1.38182", "0.202056")

  _ = deeper.add([5.0], 18.0)
  expect deeper.fit().redundant() == ["x"] and rounds_to(intercept(deeper.fit()), "18.0000")
}

test "only a baseline that is made after a fade has the faded weights" {
  var summary = line()
  first = summary.baseline()
  summary.fade(0.25)
  expect_the_line_at_five(first.predict([5.0]))

  second = summary.baseline().predict([5.0])
  expect agrees(second.expected, 21.0, 13) and rounds_to(error_of(second.uncertainty), "0.541603")
  expect agrees(error_of(second.reading_uncertainty), 0.6, 13)
}

test "a period's totals have the faded weights" {
  var period = summary_of(
    ["x"],
    [
      Row { values: [1.0], response: 11.0, weight: 30.0 },
      Row { values: [3.0], response: 15.0, weight: 20.0 },
    ],
  )

  period.fade(0.5)
  _ = period.add([4.0], 17.5, weight: 10.0)
  comparison = line().baseline().compare(period)
  expect agrees(comparison.actual_total, 490.0, 14) and agrees(comparison.expected_total, 537.0, 14)
  expect agrees(comparison.saving, 47.0, 13)
  expect rounds_to(error_of(comparison.uncertainty), "8.98146")
}

test "a summary with no intercept can be faded, and keeps both counts" {
  rows = rows_of([[1.0, 3.0], [2.0, 4.0], [rowfit.missing, 5.0]])
  var summary = summary_of(["x"], rows, has_intercept: false)
  summary.fade(0.1)
  _ = summary.add([4.0], 9.0)
  expect summary.accepted_rows == 3 and summary.rejected_rows == 1
  expect_estimate(summary.fit().estimate("x"), "2.24848", "0.0496082")
}

test "fading by 1 changes nothing, and nor does fading no accepted rows" {
  expect bytes.encode(faded_line([1.0])) == bytes.encode(faded_line([]))

  var summary = summary_of(["x"], rows_of([[rowfit.missing, 1.0]]))
  before = bytes.encode(summary)
  summary.fade(0.5)
  expect bytes.encode(summary) == before
}

test "a factor that is out of range or missing is refused, even with no rows" {
  var summary = summary_of(["x"], line_rows[..each(5, 0)])
  before = bytes.encode(summary)
  factor = each(0.0, -0.5, 1.5, F64(1).nextafter(2.0), F64.infinity(), rowfit.missing)
  expect summary.fade(factor) fails BadFactor {}
  expect bytes.encode(summary) == before
}

// README.md warns of this. The older rows are no noisier here, and their weights fall all the same.
test "intervals are too narrow if faded rows are only older" {
  var rng = random.new(1), hits = 0
  for _ in 0..400 {
    var summary = Summary(["x"])
    for _ in 0..5 * 365 {
      x = rng.float()
      summary.fade(0.99)
      _ = summary.add([x], 10.0 + 2.0 * x + rng.normal())
    }

    range = summary.baseline().predict([1.0]).uncertainty else panic("it's withheld")
    if range.low <= 12.0 <= range.high { hits += 1 }
  }

  expect 160 <= hits <= 240
}
