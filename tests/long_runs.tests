// Rounding error mustn't build up, whatever the weights and however the rows reach a summary.

import random
import rowfit { Summary }
import ./arrivals { Arrival }
import ./helpers { Row, agrees, doubled, intercept }

const names: List<Text> = ["time", "elapsed", "constant"]

// If it's faded, the rows arrive one at a time, with a fade before each.
fn summarize(rows: [Row], arrival: Arrival, is_faded: Bool) -> Summary {
  if not is_faded { return arrival.summary_of(names, rows) }

  var summary = Summary(names)
  for row in rows {
    summary.fade(0.999_999)
    arrival.add(edit summary, [row])
  }

  summary
}

// Runs of one weight, each after a row that is up to 1e14 times as heavy. Only the time says
// anything, and the response is always `level`.
fn uneven_rows(edit rng: random.Rng, level: F64) -> List<Row> {
  var weights = List<F64>()
  for _ in 0..3 {
    light = 0.1 + rng.float()
    weights.push(light * F64(10).pow(14.0 * rng.float()))
    weights.grow_by(rng.below(1000), light)
  }

  weights.map(weight => {
    elapsed = F64(rng.below(86_400))
    Row { values: [1.8e9 + elapsed, elapsed, 7.0], response: level, weight }
  })
}

test "what doesn't vary in the rows doesn't vary in their summary" (seed: u16) {
  var rng = random.new(seed)
  level = 100.0 * rng.float()
  summary = summarize(uneven_rows(edit rng, level), each(Arrival.all), each(false, true))
  expect agrees(intercept(summary.fit_subset([])), level, 14)

  fit = summary.fit(tolerance: 0.0)
  expect fit.redundant() == ["elapsed", "constant"]
  expect fit.r_squared is none
}

test "a relation that uneven rows keep doesn't stray, and one that they break does" (
  seed: u16,
  arrivals: [Arrival; 2],
  are_faded: [Bool; 2],
) {
  var rng = random.new(seed)
  baseline =
    summarize(uneven_rows(edit rng, 1.0), arrivals[0], are_faded[0]).baseline(tolerance: 0.0)
  later = uneven_rows(edit rng, 1.0)
  expect baseline.compare(summarize(later, arrivals[1], are_faded[1])).strayed.is_empty()
  expect baseline.predict([1.8e9 + 1e15, 1e15, 7.0]).strayed.is_empty()

  moved = later.map(row => Row { ..row, values: [row.values[0], row.values[1], 7.001] })
  expect baseline.compare(summarize(moved, arrivals[1], are_faded[1])).strayed == ["constant"]
}

type Count = Int where 1 <= it <= 200
type Doublings = Int where 0 <= it <= 54
type Bits = Int where 0 <= it <= 52

// The offsets are whole numbers of up to 52 bits, so nothing is rounded before it's added.
fn explained_rows(edit rng: random.Rng, count: Count, bits: Bits) -> List<Row> {
  offsets = List.filled_by(3, _ => F64(rng.between(-(1 << bits), 1 << bits)))
  List.filled_by(count, _ => {
    elapsed = F64(rng.below(86_400))
    Row {
      values: [offsets[0] + elapsed, offsets[1] - 3.0 * elapsed, offsets[2]],
      response: rng.float(),
      weight: F64(10).pow(6.0 * rng.float()),
    }
  })
}

// A spread that is all rounding error gets no help from the tolerance.
test "a predictor that is explained exactly is redundant, with any offset" (
  seed: u16,
  count: Count,
  bits: Bits,
  doublings: Doublings,
  arrival: Arrival,
) {
  var rng = random.new(seed)
  rows = explained_rows(edit rng, count, bits)
  summary = doubled(summarize(rows, arrival, each(false, true)), doublings)
  for tolerance in [0.0, rowfit.default_tolerance, 0.99] {
    redundant = summary.fit(tolerance).redundant()
    expect redundant.has("constant")

    // A large offset can hide the time, which is then no longer there to explain anything.
    expect redundant.has("elapsed") or (bits > 24 and redundant.has("time"))
  }
}
