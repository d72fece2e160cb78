// Tells rounding error from real variation. Neither may pass for the other.

import random
import rowfit { Summary }
import ./arrivals { Arrival }
import ./helpers { Row, agrees, coefficient, doubled, expect_same_fit, rows_of, summary_of }
import ./model { exact_fit }

// As README.md gives it, for columns whose lengths add up to 1.
fn allowance(rows: Int) -> F64 { 1e-15 * F64(min(rows, 4096)).sqrt() }

// Adding the same weight to a sum rounds the same way each time, so these errors don't cancel out.
test "a long run of one weight doesn't make up variation" {
  weight = each(0.1, 0.3, 1.0 / 9.0, 1.1)
  var summary = Summary(["time", "elapsed", "constant"])
  for at in 0..60_000 {
    elapsed = F64(at % 3600)
    _ = summary.add([1.8e9 + elapsed, elapsed, 7.0], 20.0, weight)
  }

  for fit in [summary.fit(), summary.fit(tolerance: 0.0)] {
    expect fit.redundant() == ["elapsed", "constant"]
    expect fit.r_squared is none
  }
}

// Now and then a reference meter is read, whose error is a millionth of the usual one's.
test "a few heavy rows among light ones don't make up variation, however they arrive" {
  rows = List.filled_by(10_001, at => {
    elapsed = F64(at * at % 86_400)
    weight = if at % 5000 == 0 { 1e12 } else { 1.0 }
    Row { values: [1.8e9 + elapsed, elapsed], response: 20.0, weight }
  })

  fit = each(Arrival.all).summary_of(["time", "elapsed"], rows).fit()
  expect fit.redundant() == ["elapsed"]
  expect fit.r_squared is none
}

test "a predictor is redundant just below the allowance for rounding, and real just above it" {
  doublings = each(5, 15, 29, 40)
  (share, is_redundant) = each((0.7, true), (1.2, false))
  large = each(1e2, 1e7)

  // The duration is the difference of two large columns, but for `extra` in a row of its own.
  extra = share * allowance(3 << doublings) * 2.0 * large
  rows = rows_of([[large, large, 0.0, 0.0], [0.0, 1.0, 1.0, 0.0], [0.0, 0.0, extra, extra]])
  summary = doubled(summary_of(["start", "end", "duration"], rows, has_intercept: false), doublings)
  expected: List<Text> = if is_redundant { ["duration"] } else { [] }
  expect summary.fit(tolerance: 0.0).redundant() == expected
}

test "a real predictor is still fitted after a billion rows" {
  var rng = random.new(1)
  names: List<Text> = ["start", "end", "run_time"]

  // The run time is timed by a clock of its own, and the response follows the clocks' difference.
  rows = rows_of(List.filled_by(256, _ => {
    start = 1.8e9 + F64(rng.below(30_000_000))
    span = F64(rng.below(100))
    difference = 0.05 * rng.normal()
    [start, start + span, span + difference, 5.0 * difference + 0.1 * rng.normal()]
  }))

  fit = doubled(summary_of(names, rows), 22).fit()
  expect fit.redundant().is_empty()
  expect agrees(
    coefficient(fit, "run_time"),
    coefficient(exact_fit(names, rows, [0, 1, 2]), "run_time"),
    4,
  )
}

type Doublings = Int where 0 <= it <= 55
type Digits = Int where 3 <= it <= 12

// The run time and the response each have a part of their own, which is `digits` digits below the
// times. A float holds that part to the rest of its digits, and so should a summary of any length.
test "repeating the rows hides no real variation" (
  seed: u16,
  digits: Digits,
  doublings: Doublings,
) {
  var rng = random.new(seed)
  names: List<Text> = ["start", "end", "run_time"]
  small = F64(10).powi(-digits)
  rows = rows_of(List.filled_by(32, _ => {
    (start, span, difference) = (1.0 + rng.float(), 0.01 * rng.float(), small * rng.normal())
    [start, start + span, span + difference, 1.0 + difference + small * rng.normal()]
  }))

  fit = doubled(summary_of(names, rows), doublings).fit(tolerance: 0.0)
  exact = exact_fit(names, rows, [0, 1, 2], repeats: 1 << doublings)
  expect_same_fit(fit, exact, digits: 14 - digits, floor: 1.0)
}

test "a duration that is timed by a clock of its own is a real predictor" (seed: u16) {
  var rng = random.new(seed)
  names: List<Text> = ["start", "end", "duration"]
  rows = rows_of(List.filled_by(200, _ => {
    start = F64(1_800_000_000_000 + rng.below(1_000_000_000))
    span = F64(rng.below(100_000))
    difference = rng.float()
    [start, start + span, span + difference, 5.0 * difference + rng.float()]
  }))

  fit = summary_of(names, rows).fit()
  expect fit.redundant().is_empty()

  // Times of this size are rounded to about a thousandth of the clocks' difference.
  exact = exact_fit(names, rows, [0, 1, 2])
  expect agrees(coefficient(fit, "duration"), coefficient(exact, "duration"), 2)
}

test "R squared is withheld just below the allowance for rounding, and given just above it" {
  doublings = each(9, 15, 29, 40)
  (share, is_withheld) = each((0.7, true), (1.2, false))
  swing = share * allowance(2 << doublings)
  rows = rows_of([[-1.0, 1.0 - swing], [1.0, 1.0 + swing]])
  expect (doubled(summary_of(["a"], rows), doublings).fit().r_squared is none) == is_withheld
}

test "a meter reading with a large offset has the exact fit, with its R squared" {
  (offset, digits) = each((1e6, 8), (1e9, 5), (1e12, 2))
  rows = rows_of(List.filled_by(500, at => [F64(at % 10), offset + F64(at % 10 + at % 7)]))
  expect_same_fit(summary_of(["load"], rows).fit(), exact_fit(["load"], rows, [0]), digits)
}

test "a small difference of two large predictors is redundant" (seed: u16) {
  var rng = random.new(seed), summary = Summary(["start", "end", "duration"])
  for _ in 0..200 {
    start = F64(1_800_000_000_000 + rng.below(1_000_000_000))
    duration = F64(rng.below(100_000))
    _ = summary.add([start, start + duration, duration], rng.float())
  }

  expect summary.fit().redundant() == ["duration"]
  expect summary.fit(tolerance: 0.0).redundant() == ["duration"]
}
