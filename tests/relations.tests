// Rows that keep an exact relation never stray, and rows that break it always do.

import math
import random { Rng }
import rowfit { Baseline, Summary }
import ./arrivals { Arrival }
import ./helpers { Row, doubled, rows_of, summary_of }

const names: List<Text> = ["start", "end", "duration", "load", "mix", "setpoint"]
const explained: List<Text> = ["duration", "mix", "setpoint"]

type Bits = Int where 0 <= it <= 40
type Doublings = Int where 0 <= it <= 50
type Count = Int where 1 <= it <= 200
type Exponent = Int where -1074 <= it <= 600

// How a summary's rows come, and how often they're then repeated.
data Stream { count: Count, is_batched: Bool, doublings: Doublings }

// The times are whole numbers of `unit`, and the mix is rounded as a caller's would be.
data Plant { offset: F64, unit: F64 = 1.0 }

fn Plant.row(self, edit rng: Rng, distance: F64) -> Row {
  start = @offset + (distance * 1000.0 * rng.normal()).round()
  end = start + F64(rng.below(1000))
  load = distance * 1000.0 * rng.normal()
  values = [start, end, end - start, load, 0.3 * load - 1.8 * start + 32.0, 20.0]
  Row {
    values: values.map(value => value * @unit),
    response: rng.float() * @unit,
    weight: F64(10).pow(4.0 * rng.float() - 2.0),
  }
}

fn summarize(rows: [Row], stream: Stream) -> Summary {
  arrival: Arrival = if stream.is_batched { :in_a_batch } else { :one_by_one }
  doubled(arrival.summary_of(names, rows), stream.doublings)
}

fn Plant.baseline(self, edit rng: Rng, stream: Stream, tolerance: rowfit.Tolerance) -> Baseline {
  rows = List.filled_by(20 + stream.count, _ => @row(edit rng, 1.0))
  summarize(rows, stream).baseline(tolerance)
}

test "rows that keep a relation never stray, however far they lie" (
  seed: u16,
  offset_bits: Bits,
  earlier: Stream,
  later: Stream,
) {
  var rng = random.new(seed)
  plant = Plant { offset: F64(1).ldexp(offset_bits) }
  baseline = plant.baseline(edit rng, earlier, each(0.0, rowfit.default_tolerance))
  expect baseline.fit.redundant() == explained

  for distance in [0.0, 1.0, 1e3, 1e9, 1e20, 1e200] {
    rows = List.filled_by(later.count, _ => plant.row(edit rng, distance))
    expect baseline.compare(summarize(rows, later)).strayed.is_empty()
    for row in rows.first_items(5) {
      expect baseline.predict(row.values, row.weight).strayed.is_empty()
    }
  }
}

test "rows that keep a relation never stray, in any unit" (
  seed: u16,
  exponent: Exponent,
  earlier: Stream,
  later: Stream,
) {
  var rng = random.new(seed)
  plant = Plant { offset: 0.0, unit: F64(1).ldexp(exponent) }
  baseline = plant.baseline(edit rng, earlier, 0.0)
  distance = each(1.0, 1e9)
  rows = List.filled_by(later.count, _ => plant.row(edit rng, distance))
  strayed =
    baseline.compare(summarize(rows, later)).strayed + baseline.predict(rows[0].values).strayed

  // The fit's own floor on rounding can hide the real predictors, which then explain nothing. With
  // 2^58 rows, it hides any that vary by less than about 2^-1037.
  expect strayed.is_empty() or (exponent < -1037 and baseline.fit.redundant() != explained)
}

type Choice = Int where 0 <= it < 3

test "rows that break a relation get just that predictor named" (
  seed: u16,
  offset_bits: Bits,
  earlier: Stream,
  later: Stream,
  choice: Choice,
) {
  var rng = random.new(seed)
  plant = Plant { offset: F64(1).ldexp(offset_bits) }
  baseline = plant.baseline(edit rng, earlier, rowfit.default_tolerance)
  (name, distance) = (explained[choice], each(1.0, 1e6))
  at = names.find(name) else panic("it's one of the names")

  // The break is a ten-billionth of the values that it's among, and goes each way by turns.
  size = 1e-10 * distance * if name == "setpoint" { 20.0 } else { plant.offset + 1000.0 }
  rows = List.filled_by(later.count, turn => {
    var row = plant.row(edit rng, distance)
    row.values[at] += if turn % 2 == 0 { size } else { -size }
    row
  })

  expect baseline.compare(summarize(rows, later)).strayed == [name]
  expect baseline.predict(rows[0].values, rows[0].weight).strayed == [name]
}

test "a long period's own rounding isn't taken for straying" {
  rows = rows_of([[1.0, 3.0, 1.0], [2.0, 6.0, 3.0], [4.0, 12.0, 4.0]])
  baseline = summary_of(["a", "b"], rows, each(true, false)).baseline()
  var period = Summary(["b", "a"])
  for at in 0..=20_000 {
    a = 0.1 * F64(at % 37)
    _ = period.add([3.0 * a, a], 1.0, if at % 5000 == 0 { 1e12 } else { 1.1 })
  }

  expect baseline.compare(period).strayed.is_empty()
}

test "without an intercept, a relation among tiny values is seen to be kept or broken" {
  unit = F64(1).ldexp(-1040)
  rows = rows_of(List.filled_by(9, at => [F64(at) * unit, F64(3 * at) * unit, F64(at % 2) * unit]))
  baseline = summary_of(["a", "b"], rows, has_intercept: false).baseline()
  expect baseline.fit.redundant() == ["b"]
  expect baseline.predict([1.0, 3.0]).strayed.is_empty()
  expect baseline.predict([1.0, 3.001]).strayed == ["b"]
}

test "a gap is ignored just below the allowance for rounding, and named just above it" {
  doublings = each(11, 40)
  baseline =
    doubled(summary_of(["setpoint"], rows_of([[1.0, 3.0], [1.0, 5.0]])), doublings).baseline()

  // That's 6e-14 of the setpoint, and of the intercept's term that gives it.
  expect baseline.predict([1.0 + 0.8 * 1.2e-13]).strayed.is_empty()
  expect baseline.predict([1.0 + 1.2 * 1.2e-13]).strayed == ["setpoint"]
}

test "a long period has a larger allowance for its own rounding than one row has" {
  baseline = summary_of(["setpoint"], rows_of([[1.0, 3.0], [1.0, 5.0]])).baseline()
  (gap, has_period_strayed) = each((5e-14, false), (2e-13, true))
  period = summary_of(["setpoint"], rows_of(List.filled(4096, [1.0 + gap, 4.0])))
  expect baseline.predict([1.0 + gap]).strayed == ["setpoint"]
  expect baseline.compare(period).strayed.has("setpoint") == has_period_strayed
}

// This is a limit on rule 10 in NOTES.md. b has gaps of 3 in size, and so has its copy.
test "a copy of a predictor that was dropped is judged by the kept ones alone" {
  lists = [[-1.0, 993.0], [-1.0, 999.0], [1.0, 1001.0], [1.0, 1007.0]]
  rows = lists.map(list => Row { values: [list[0], list[1], list[1]], response: list[0] })
  baseline = summary_of(["a", "b", "copy"], rows).baseline(tolerance: 0.61)
  expect baseline.predict([1.0, 1004.0, 1005.0]).strayed.is_empty()
  expect baseline.predict([1.0, 1035.0, 1035.0]).strayed == ["b", "copy"]
}

test "a predictor that is a dropped one plus a constant is judged by the kept ones alone" {
  rows = rows_of([
    [-1.0, 993.0, 994.0, 1.0],
    [-1.0, 999.0, 1000.0, 2.0],
    [1.0, 1001.0, 1002.0, 4.0],
    [1.0, 1007.0, 1008.0, 7.0],
  ])

  baseline = summary_of(["a", "b", "c"], rows).baseline(tolerance: 0.61)
  expect baseline.predict([1.0, 1035.0, 1036.0]).strayed == ["b", "c"]
  expect baseline.predict([1.0, 1004.0, 1006.0]).strayed.is_empty()
}

test "a total of many predictors is kept and broken like any other relation" (seed: u16) {
  var rng = random.new(seed)
  meters = List.filled_by(60, at => "meter {at}")
  readings = List.filled_by(rng.between(61, 90), _ => with_total(edit rng, meters.size, 1.0))
  rows = readings.map(values => Row { values, response: rng.float() })
  baseline = summary_of(meters + ["total"], rows, each(true, false)).baseline()
  var far = with_total(edit rng, meters.size, 1e12)
  expect baseline.predict(far).strayed.is_empty()

  far[meters.size] *= 1.000_001
  expect baseline.predict(far).strayed == ["total"]
}

fn with_total(edit rng: Rng, count: Size, scale: F64) -> List<F64> {
  values = List.filled_by(count, _ => scale * rng.float())
  values + [math.sum(values)]
}
