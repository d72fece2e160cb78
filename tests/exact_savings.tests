// Compares predictions and savings with least squares in exact fractions.

import random
import rowfit { Baseline, Summary, Uncertainty }
import ./helpers { Row, Samples, Subset, sample_names, summary_of }
import ./model { ExactBaseline, accepted, faded }

// A number that is smaller than 1 may be off by as much as one of that size.
fn expect_close(actual: F64, exact: F64, digits: Int) {
  expect actual.is_near(exact, max(exact.abs(), 1.0) * F64(10).powi(-digits))
}

fn expect_error(actual: Uncertainty?, exact: F64?, digits: Int) {
  expect (actual is none) == (exact is none)
  if actual is some(given) and exact is some(error) {
    expect_close(given.standard_error, error, digits)
  }
}

// The later rows' summary is faded by `factor`.
fn expect_exact_answers(
  baseline: Baseline,
  model: ExactBaseline,
  later: [Row],
  digits: Int,
  factor: F64 = 1.0,
) {
  // The period has its predictors in the other order.
  reversed = later.map(row => Row { ..row, values: row.values.reversed() })
  var period = summary_of(model.names.reversed(), reversed)
  period.fade(factor)
  comparison = baseline.compare(period)
  exact = model.totals(faded(accepted(later), factor))
  expect_close(comparison.actual_total, exact.actual, digits)
  expect_close(comparison.expected_total, exact.expected, digits)
  expect_close(comparison.saving, exact.saving, digits)
  expect_error(comparison.uncertainty, exact.saving_error, digits)
  expect comparison.strayed == exact.strayed

  row = accepted(later)[0]
  prediction = baseline.predict(model.chosen.map(at => row.values[at]), row.weight)
  one = model.totals([row])
  expect_close(prediction.expected, one.expected / row.weight, digits)
  expect_error(prediction.uncertainty, one.expected_error.map(each => each / row.weight), digits)
  expect_error(
    prediction.reading_uncertainty,
    one.saving_error.map(each => each / row.weight),
    digits,
  )
  expect prediction.strayed == one.strayed
}

// The later rows are stretched, so that gaps come on both sides of ten times the baseline's.
type Stretch = Int where 1 <= it <= 20

test "any subset of merged shards gives the exact answers, at any tolerance" (
  shards: [Samples; 2],
  later: Samples,
  stretch: Stretch,
  subset: Subset,
  has_intercept: Bool,
) {
  (first, second) = (shards[0].map(sample => sample.row()), shards[1].map(sample => sample.row()))
  var summary = summary_of(sample_names, first, has_intercept)
  summary.merge(summary_of(sample_names, second, has_intercept))
  period = later.map(sample => {
    Row { ..sample.row(), values: sample.row().values.map(value => F64(stretch) * value) }
  })

  tolerance = each(0.0, 0.4567891, 0.9876543)
  baseline = summary.baseline_subset(subset.names(), tolerance)
  rows = accepted(first + second)
  if rows.is_empty() {
    expect baseline.compare(summary_of(sample_names, period)) fails :empty_baseline
  } else if accepted(period).is_empty() {
    expect baseline.compare(summary_of(sample_names, period)) fails :empty_period
  } else {
    chosen = subset.positions()
    model = ExactBaseline { names: sample_names, rows, chosen, has_intercept, tolerance }
    expect_exact_answers(baseline, model, period, digits: 9)
  }
}

// The second predictor follows the first, the third is explained, and the fourth is constant.
fn offset_rows(edit rng: random.Rng, count: Size, offset: F64, saved: F64) -> List<Row> {
  List.filled_by(count, _ => {
    (a, b) = (F64(rng.below(1000)), F64(rng.below(1000)))
    Row {
      values: [offset + a, a + b - 2.0 * offset, b, offset],
      response: 5000.0 + 3.0 * a - b - saved + F64(rng.below(200)),
      weight: F64(rng.between(1, 31)),
    }
  })
}

test "a faded baseline and a faded period give the exact answers" (seed: u16) {
  var rng = random.new(seed)
  (first, second) = (offset_rows(edit rng, 8, 0.0, 0.0), offset_rows(edit rng, 4, 0.0, 100.0))
  factor = F64(10).pow(-4.0 * rng.float())
  var summary = summary_of(sample_names, first)
  summary.fade(factor)
  summary.merge(summary_of(sample_names, second))

  tolerance = each(0.0, 0.9)
  rows = faded(first, factor) + second
  model = ExactBaseline { names: sample_names, rows, chosen: [0, 1, 2, 3], tolerance }
  later = offset_rows(edit rng, 5, each(0.0, 1000.0), saved: 500.0)
  expect_exact_answers(
    summary.baseline(tolerance),
    model,
    later,
    digits: 10,
    factor: F64(10).pow(-4.0 * rng.float()),
  )
}

// Summed in floats, the squares of the larger offsets would lose all of the variation.
test "an offset costs no more digits than a float needs to hold it" (seed: u16) {
  var rng = random.new(seed)
  (offset, digits) = each((0.0, 12), (1e6, 9), (1e9, 6), (1e12, 3))
  rows = offset_rows(edit rng, 20, offset, saved: 0.0)
  model = ExactBaseline { names: sample_names, rows, chosen: [0, 1, 2, 3] }
  later = offset_rows(edit rng, 5, offset, saved: 500.0)
  expect_exact_answers(summary_of(sample_names, rows).baseline(), model, later, digits)
}

test "any floats give finite answers within their intervals, or are refused" (
  earlier: List<(F64, F64, F64, F64)>,
  later: List<(F64, F64, F64, F64)>,
  has_intercept: Bool,
) {
  var summary = Summary(["a", "b"], has_intercept), period = Summary(["a", "b"])
  for (a, b, response, weight) in earlier { _ = summary.add([a, b], response, weight) }
  for (a, b, response, weight) in later { _ = period.add([a, b], response, weight) }
  baseline = summary.baseline() catch :out_of_range { return }
  for (a, b, _, weight) in later {
    prediction = baseline.predict([a, b], weight) catch _ { continue }
    expect_within(prediction.expected, prediction.uncertainty)
    expect_within(prediction.expected, prediction.reading_uncertainty)
  }

  comparison = baseline.compare(period) catch _ { return }
  expect_within(comparison.saving, comparison.uncertainty)
}

fn expect_within(number: F64, uncertainty: Uncertainty?) {
  expect number.is_finite()
  if uncertainty is some(given) {
    expect given.standard_error >= 0.0 and given.low <= number <= given.high
  }
}
