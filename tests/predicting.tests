import rowfit { Refusal, Summary, WrongSize }
import ./helpers {
  Row, Samples, agrees, doubled, error_of, expect_the_line_at_five, expect_uncertainty, line,
  line_rows, rounds_to, rows_of, sample_names, summary_of,
}

test "a prediction has an interval for the expected response, and one for a new reading" {
  expect_the_line_at_five(line().baseline().predict([5.0]))
  expect line().baseline().predict([5.0]).strayed.is_empty()
}

test "a weight narrows only the reading's interval, and a level widens both" {
  prediction = line().baseline().predict([5.0], weight: 4.0, level: 0.99)
  expect_uncertainty(prediction.uncertainty, "0.541603", "17.8365", "24.1635")
  expect_uncertainty(prediction.reading_uncertainty, "0.600000", "17.4955", "24.5045")
}

test "rows that its summary takes later don't change a baseline" {
  var summary = line()
  baseline = summary.baseline()
  _ = summary.add([9.0], 100.0)
  expect_the_line_at_five(baseline.predict([5.0]))
  expect summary.baseline().predict([5.0]).expected > 40.0
}

test "a clock in milliseconds gives the same prediction to five digits" {
  rows = line_rows.map(row => Row { ..row, values: [1.8e12 + 1000.0 * row.values[0]] })
  prediction = summary_of(["x"], rows).baseline().predict([1.8e12 + 5000.0])
  expect rounds_to(prediction.expected, "21.000")
  expect_uncertainty(prediction.uncertainty, "0.54160", "19.276", "22.724")
  expect_uncertainty(prediction.reading_uncertainty, "0.74833", "18.618", "23.382")
}

test "a subset takes its values in its own order, and a redundant one adds nothing" {
  rows = line_rows.map(row => Row { ..row, values: [1e-300, row.response, row.values[0]] })
  baseline = summary_of(["constant", "unused", "x"], rows).baseline_subset(["x", "constant"])
  expect_the_line_at_five(baseline.predict([5.0, each(1e-300, 7.0, -1e308)]))
}

test "a baseline of no predictors expects the mean" {
  prediction = line().baseline_subset([]).predict([])
  expect rounds_to(prediction.expected, "14.4000")
  expect rounds_to(error_of(prediction.uncertainty), "1.56844")
  expect rounds_to(error_of(prediction.reading_uncertainty), "3.84187")
}

test "standard errors and intervals are withheld with the fit's, and the rest is given" {
  prediction = summary_of(["x"], line_rows[..2]).baseline().predict([5.0])
  expect agrees(prediction.expected, 20.0, 13)
  expect prediction.uncertainty is none and prediction.reading_uncertainty is none
}

test "an interval goes by the baseline's degrees of freedom, from one to billions" {
  few = summary_of(["x"], line_rows[..3]).baseline().predict([5.0])
  expect rounds_to(few.expected, "22.3333")
  expect_uncertainty(few.uncertainty, "1.17851", "7.35893", "37.3077")

  many = doubled(line(), 30).baseline().predict([5.0])
  expect_uncertainty(many.reading_uncertainty, "0.400000", "20.2160", "21.7840")
}

test "a weighted baseline with no intercept predicts through the origin" {
  rows = [
    Row { values: [1.0], response: 3.0 },
    Row { values: [2.0], response: 4.0, weight: 0.5 },
    Row { values: [4.0], response: 9.0, weight: 0.25 },
  ]

  prediction = summary_of(["x"], rows, has_intercept: false).baseline().predict([3.0], weight: 0.5)
  expect rounds_to(prediction.expected, "6.857143")
  expect rounds_to(error_of(prediction.uncertainty), "0.660473")
  expect rounds_to(error_of(prediction.reading_uncertainty), "1.055839")
}

test "a baseline has the fit that its summary gives" (samples: Samples, has_intercept: Bool) {
  summary = summary_of(sample_names, samples.map(sample => sample.row()), has_intercept)
  tolerance = each(0.0, 0.5)
  expect summary.baseline(tolerance).fit == summary.fit(tolerance)
  expect summary.baseline_subset(["d", "b"], tolerance).fit
    == summary.fit_subset(["d", "b"], tolerance)
  expect summary.baseline_subset(["a", "a"]) fails :repeated_predictor("a")
  expect summary.baseline_subset(["a", "z"]) fails :unknown_predictor("z")
}

test "a row that can't be predicted is refused, with its cause" {
  baseline = line().baseline()
  expect baseline.predict([1.0, 2.0]) fails :wrong_size(WrongSize { expected: 1, given: 2 })
  expect baseline.predict([rowfit.missing]) fails :bad_value("x")
  expect baseline.predict([F64.infinity()]) fails :bad_value("x")
  expect baseline.predict([1e308]) fails :out_of_range
  for weight in [0.0, -1.0, F64.infinity(), F64.nan()] {
    expect baseline.predict([5.0], weight) fails :bad_weight
  }

  expect Summary(["x"]).baseline().predict([5.0]) fails :empty_baseline
}

test "a level is from 0.5 to 0.999999, even where there are no intervals" {
  baseline = summary_of(["x"], line_rows[..each(2, 5)]).baseline()
  for level in [0.4, F64(0.5).nextafter(0.0), F64(0.999999).nextafter(1.0), 1.0, F64.nan()] {
    expect baseline.predict([5.0], level: level) fails :bad_level
  }

  for level in [0.5, 0.999999] { _ = baseline.predict([5.0], level: level) }
}

test "an answer is refused if just its interval is too large" {
  expect agrees(line().baseline().predict([7e307], level: 0.5).expected, 1.54e308, 13)
  expect line().baseline().predict([7e307], level: 0.99) fails :out_of_range
}

test "an answer that fits in a float is given, whatever the units" {
  (unit, x) = each((1e-300, 1e300), (1.0, 1e200), (1e280, 1e300))
  rows = rows_of(line_rows.map(row => [unit * row.values[0], unit * row.response]))
  prediction = summary_of(["x"], rows).baseline().predict([x])
  expect agrees(prediction.expected, 2.2 * x, 13)
  expect agrees(error_of(prediction.uncertainty), F64(0.08 / 3.0).sqrt() * x, 13)
}

test "a reading of the smallest weight has a standard error" {
  error = error_of(line().baseline().predict([5.0], weight: 5e-324).reading_uncertainty)
  expect agrees(error, F64(0.8 / 3.0).sqrt() / F64(5e-324).sqrt(), 13)
}

test "a refusal says what was wrong" {
  expect "{Refusal.wrong_size(WrongSize { expected: 2, given: 3 })}"
    == "expected 2 values, but got 3"
  expect "{Refusal.bad_value("a")}" == "the value of a is missing or infinite"
  expect "{Refusal.bad_weight}" == "the weight must be positive and finite"
  expect "{Refusal.bad_level}" == "the level must be from 0.5 to 0.999999"
  expect "{Refusal.empty_baseline}" == "the baseline has no accepted rows"
  expect "{Refusal.empty_period}" == "the period has no accepted rows"
  expect "{Refusal.period_lacks_intercept}" == "the period's summary has no intercept"
  expect "{Refusal.period_lacks_predictor("a")}" == "the period has no predictor named a"
  expect "{Refusal.out_of_range}" == "the answer is too large for a float"
}
