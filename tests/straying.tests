// A redundant predictor is named once new rows move it away from what the baseline saw.

import random
import rowfit { Baseline, Summary }
import ./helpers {
  Row, agrees, doubled, error_of, expect_the_line_at_five, rounds_to, rows_of, summary_of,
}

const plant_names: List<Text> = ["celsius", "fahrenheit", "setpoint"]

fn plant(weight: F64 = 1.0) -> Summary {
  rows = rows_of([
    [0.0, 32.0, 20.0, 10.0],
    [5.0, 41.0, 20.0, 12.0],
    [10.0, 50.0, 20.0, 15.0],
    [15.0, 59.0, 20.0, 16.0],
    [20.0, 68.0, 20.0, 19.0],
  ])

  summary_of(plant_names, rows.map(row => Row { ..row, weight }))
}

test "a row names the predictors that have strayed, and still gets its numbers" {
  cases: List<([F64; 3], List<Text>)> = [
    ([25.0, 77.0, 20.0], []),
    ([25.0, 77.001, 20.0], ["fahrenheit"]),
    ([25.0, 80.0, 21.0], ["fahrenheit", "setpoint"]),
  ]

  for (values, strayed) in cases {
    prediction = plant().baseline().predict(values)
    expect_the_line_at_five(prediction)
    expect prediction.strayed == strayed
  }
}

test "a far row that keeps the relations hasn't strayed" {
  prediction = plant().baseline().predict([5_000_000.0, 9_000_032.0, 20.0])
  expect agrees(prediction.expected, 2_200_010.0, 13) and prediction.strayed.is_empty()
}

test "a setpoint that moves in a period has strayed, although its mean hasn't" {
  period = summary_of(plant_names, rows_of([[5.0, 41.0, 18.0, 11.0], [15.0, 59.0, 22.0, 15.0]]))
  whole = plant().baseline().compare(period)
  subset = plant().baseline_subset(["celsius"]).compare(period)
  expect whole.strayed == ["setpoint"] and subset.strayed.is_empty()
  for comparison in [whole, subset] {
    expect agrees(comparison.saving, 2.8, 13)
    expect rounds_to(error_of(comparison.uncertainty), "0.864099")
  }
}

test "strayed predictors are named in the fit's order, and not the period's" {
  baseline = plant().baseline_subset(["setpoint", "fahrenheit", "celsius"])
  period = summary_of(plant_names, rows_of([[25.0, 80.0, 21.0, 0.0]]))
  expect baseline.compare(period).strayed == ["setpoint", "celsius"]
}

// b is given as 1000 + 4 a, and has gaps of 3 in size.
fn loose(doublings: Size, factor: F64 = 1.0) -> Baseline {
  rows = rows_of([[-1.0, 993.0, 1.0], [-1.0, 999.0, 2.0], [1.0, 1001.0, 4.0], [1.0, 1007.0, 7.0]])
  var summary = doubled(summary_of(["a", "b"], rows), doublings)
  summary.fade(factor)
  summary.baseline(tolerance: 0.61)
}

test "a row's gap may be ten times the baseline's, and more if the row is light" {
  baseline = loose(each(0, 40))
  expect agrees(baseline.predict([1.0, 1033.0]).expected, 5.5, 13)
  for (b, weight) in [(1033.0, 1.0), (1034.0, 1.0), (974.0, 1.0), (1019.0, 4.0), (1060.0, 0.25)] {
    expect baseline.predict([1.0, b], weight).strayed.is_empty()
  }

  for (b, weight) in [(1035.0, 1.0), (1034.001, 1.0), (973.0, 1.0), (1066.0, 0.25)] {
    expect baseline.predict([1.0, b], weight).strayed == ["b"]
  }
}

test "a heavy row's gap may be ten times the baseline's weighted gap" {
  (baseline, weight) = (loose(each(0, 40)), each(4.0, 1e200))
  for b in [1020.0, 1034.0] { expect baseline.predict([1.0, b], weight).strayed.is_empty() }
  expect baseline.predict([1.0, 1034.001], weight).strayed == ["b"]
}

test "a period goes by the root mean square of its gaps" {
  (b, has_strayed) = each((1044.0, false), (1048.0, true))
  period = summary_of(["a", "b"], rows_of([[1.0, b, 5.0], [1.0, 1004.0, 5.0]]))
  strayed = loose(each(0, 40)).compare(doubled(period, each(0, 40))).strayed
  expect strayed.has("b") == has_strayed and not strayed.has("a")
}

test "an exact relation is seen to break, however the weights compare" {
  baseline = plant(each(1e-200, 0.3, 1e40)).baseline()
  weight = each(1e-300, 1e-40, 1.0, 1e300)
  for (fahrenheit, has_strayed) in [(77.0, false), (77.000_000_001, true)] {
    row = Row { values: [25.0, fahrenheit, 20.0], response: 0.0, weight }
    expected: List<Text> = if has_strayed { ["fahrenheit"] } else { [] }
    expect baseline.predict(row.values, weight).strayed == expected
    expect baseline.compare(summary_of(plant_names, [row])).strayed == expected
  }
}

test "a predictor that was always 0 has strayed once it isn't" {
  rows = rows_of([[0.0, 1.0, 2.0], [0.0, 2.0, 5.0], [0.0, 3.0, 6.0]])
  baseline = summary_of(["night_shift", "x"], rows, each(true, false)).baseline()
  expect baseline.predict([0.0, 1e300]).strayed.is_empty()
  expect baseline.predict([each(1.0, -1e-300), 1e300]).strayed == ["night_shift"]
}

test "a predictor that is redundant for want of rows can stray" {
  baseline = summary_of(["a", "b"], rows_of([[0.0, 1.0, 10.0], [1.0, 4.0, 12.0]])).baseline()
  expect baseline.predict([5.0, 16.0]).strayed.is_empty()
  expect baseline.predict([5.0, 17.0]).strayed == ["b"]
}

// The jitter is real, but is too small beside the time for a long baseline to tell from rounding.
test "variation that rounding hid doesn't stray until it's ten times as large" {
  rows = rows_of([[1.8e9 - 1e-4, 1.0], [1.8e9 + 1e-4, 2.0]])
  baseline = doubled(summary_of(["time"], rows), 20).baseline()
  expect baseline.fit.redundant() == ["time"]
  expect baseline.predict([1.8e9 + 9e-4]).strayed.is_empty()
  expect baseline.predict([1.8e9 + 2e-3]).strayed == ["time"]
}

fn temperatures(at: Int) -> List<F64> {
  celsius = 10.0 + F64(at % 100) / 7.0
  [celsius, 1.8 * celsius + 32.0].map(value => (value * 1e9).round() / 1e9)
}

test "a faded baseline names none of the readings that it was made from" {
  var summary = Summary(["celsius", "fahrenheit"])
  for at in 0..50_000 {
    summary.fade(0.99)
    _ = summary.add(temperatures(at), F64(100 + at % 3))
  }

  baseline = summary.baseline()
  expect baseline.fit.redundant() == ["fahrenheit"]
  for at in 0..100 { expect baseline.predict(temperatures(at)).strayed.is_empty() }
  expect baseline.predict([20.0, 68.001]).strayed == ["fahrenheit"]
}

test "fading a baseline doesn't narrow the gaps that it allows" {
  baseline = loose(0, factor: 0.0001)
  for b in [1007.0, 1033.0, 1034.0] { expect baseline.predict([1.0, b]).strayed.is_empty() }
  expect baseline.predict([1.0, 1035.0]).strayed == ["b"]
}

test "a period's gaps count by their weights" {
  (far, near, has_strayed) = each((9.0, 1.0, true), (1.0, 9.0, false))
  rows = [
    Row { values: [1.0, 1044.0], response: 5.0, weight: far },
    Row { values: [1.0, 1004.0], response: 5.0, weight: near },
  ]

  strayed = loose(0, factor: 0.0001).compare(summary_of(["a", "b"], rows)).strayed
  expect strayed.has("b") == has_strayed and not strayed.has("a")
}

type Decades = Int where 0 <= it <= 300
type Fades = List<Decades> where it.size <= 4

// In each pair, b is as far above 1000 + 4 a as below it, so no weights change the gaps' size.
fn pair_with_gaps(edit rng: random.Rng, gap: F64) -> List<Row> {
  (a, weight) = (F64(rng.below(1_000_000)), F64(10).pow(6.0 * rng.float()))
  [gap, -gap].map(off => Row { values: [a, 1000.0 + 4.0 * a + off], response: rng.float(), weight })
}

test "gaps like the baseline's own never stray, however it was faded" (
  seed: u16,
  between_rows: Fades,
  afterwards: Fades,
) {
  var rng = random.new(seed), summary = Summary(["a", "b"])
  for decades in between_rows + [0] {
    rows = List.filled_by(5, _ => pair_with_gaps(edit rng, 0.01)).flat_map(pair => pair)
    summary.merge(summary_of(["a", "b"], rows))
    summary.fade(F64(10).powi(-decades))
  }

  for decades in afterwards { summary.fade(F64(10).powi(-decades)) }
  baseline = summary.baseline(tolerance: 0.001)
  expect baseline.fit.redundant() == ["b"]

  (gap, has_strayed) = each((0.01, false), (0.09, false), (1000.0, true))
  later = pair_with_gaps(edit rng, gap)
  expect baseline.predict(later[0].values, later[0].weight).strayed.has("b") == has_strayed
  expect baseline.compare(summary_of(["a", "b"], later)).strayed.has("b") == has_strayed
}

// README.md warns of this.
test "without an intercept, fading can raise a false alarm" {
  rows = rows_of([[1.0, 99.0, 1.0], [1.0, 101.0, 2.0]])
  var summary = summary_of(["a", "b"], rows, has_intercept: false)
  expect summary.baseline(tolerance: 0.1).predict([1.0, 101.0]).strayed.is_empty()
  summary.fade(0.0001)
  expect summary.baseline(tolerance: 0.1).predict([1.0, 101.0]).strayed == ["b"]
}
