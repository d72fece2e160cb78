// Tells rounding error from real variation. Neither may pass for the other.

import random
import rowfit { Summary }
import ./arrivals { Arrival }
import ./helpers {
  Row, agrees, coefficient, doubled, expect_same_fit, rounds_to, rows_of, standard_error,
  summary_of,
}
import ./model { exact_fit }

// As README.md gives it, for columns whose lengths add up to 1.
fn allowance(rows: Int) -> F64 { 1e-15 * F64(min(rows, 4096)).sqrt() }

// Adding the same weight to a sum rounds the same way each time, so these errors don't cancel out.
test "a long run of one weight doesn't make up variation" {
  weight = each(0.1, 0.3, 1.0 / 9.0, 1.1)
  var summary = Summary(["time", "elapsed", "constant"])
  for at in 0..60_000 {
    elapsed = F64(at % 3600)
    _ = summary.add([1.8e9 + elapsed, elapsed, 7.0], 20.0, weight)
  }

  for fit in [summary.fit(), summary.fit(tolerance: 0.0)] {
    expect fit.redundant() == ["elapsed", "constant"]
    expect fit.r_squared is none
  }
}

// Now and then a reference meter is read, whose error is a millionth of the usual one's.
test "a few heavy rows among light ones don't make up variation, however they arrive" {
  rows = List.filled_by(10_001, at => {
    elapsed = F64(at * at % 86_400)
    weight = if at % 5000 == 0 { 1e12 } else { 1.0 }
    Row { values: [1.8e9 + elapsed, elapsed], response: 20.0, weight }
  })

  fit = each(Arrival.all).summary_of(["time", "elapsed"], rows).fit()
  expect fit.redundant() == ["elapsed"]
  expect fit.r_squared is none
}

test "a predictor is redundant just below the allowance for rounding, and real just above it" {
  doublings = each(5, 15, 29, 40)
  (share, is_redundant) = each((0.7, true), (1.2, false))
  large = each(1e2, 1e7)

  // The duration is the difference of two large columns, but for `extra` in a row of its own.
  extra = share * allowance(3 << doublings) * 2.0 * large
  rows = rows_of([[large, large, 0.0, 0.0], [0.0, 1.0, 1.0, 0.0], [0.0, 0.0, extra, extra]])
  summary = doubled(summary_of(["start", "end", "duration"], rows, has_intercept: false), doublings)
  expected: List<Text> = if is_redundant { ["duration"] } else { [] }
  expect summary.fit(tolerance: 0.0).redundant() == expected
}

test "a real predictor is still fitted after a billion rows" {
  var rng = random.new(1)
  names: List<Text> = ["start", "end", "run_time"]

  // The run time is timed by a clock of its own, and the response follows the clocks' difference.
  rows = rows_of(List.filled_by(256, _ => {
    start = 1.8e9 + F64(rng.below(30_000_000))
    span = F64(rng.below(100))
    difference = 0.05 * rng.normal()
    [start, start + span, span + difference, 5.0 * difference + 0.1 * rng.normal()]
  }))

  fit = doubled(summary_of(names, rows), 22).fit()
  expect fit.redundant().is_empty()
  expect agrees(
    coefficient(fit, "run_time"),
    coefficient(exact_fit(names, rows, [0, 1, 2]), "run_time"),
    4,
  )
}

type Doublings = Int where 0 <= it <= 55
type Digits = Int where 3 <= it <= 12

// The run time and the response each have a part of their own, which is `digits` digits below the
// times. A float holds that part to the rest of its digits, and so should a summary of any length.
test "repeating the rows hides no real variation" (
  seed: u16,
  digits: Digits,
  doublings: Doublings,
) {
  var rng = random.new(seed)
  names: List<Text> = ["start", "end", "run_time"]
  small = F64(10).powi(-digits)
  rows = rows_of(List.filled_by(32, _ => {
    (start, span, difference) = (1.0 + rng.float(), 0.01 * rng.float(), small * rng.normal())
    [start, start + span, span + difference, 1.0 + difference + small * rng.normal()]
  }))

  fit = doubled(summary_of(names, rows), doublings).fit(tolerance: 0.0)
  exact = exact_fit(names, rows, [0, 1, 2], repeats: 1 << doublings)
  expect_same_fit(fit, exact, digits: 14 - digits, floor: 1.0)
}

test "a duration that is timed by a clock of its own is a real predictor" (seed: u16) {
  var rng = random.new(seed)
  names: List<Text> = ["start", "end", "duration"]
  rows = rows_of(List.filled_by(200, _ => {
    start = F64(1_800_000_000_000 + rng.below(1_000_000_000))
    span = F64(rng.below(100_000))
    difference = rng.float()
    [start, start + span, span + difference, 5.0 * difference + rng.float()]
  }))

  fit = summary_of(names, rows).fit()
  expect fit.redundant().is_empty()

  // Times of this size are rounded to about a thousandth of the clocks' difference.
  exact = exact_fit(names, rows, [0, 1, 2])
  expect agrees(coefficient(fit, "duration"), coefficient(exact, "duration"), 2)
}

test "R squared is withheld just below the allowance for rounding, and given just above it" {
  doublings = each(9, 15, 29, 40)
  (share, is_withheld) = each((0.7, true), (1.2, false))
  swing = share * allowance(2 << doublings)
  rows = rows_of([[-1.0, 1.0 - swing], [1.0, 1.0 + swing]])
  expect (doubled(summary_of(["a"], rows), doublings).fit().r_squared is none) == is_withheld
}

test "a meter reading with a large offset has the exact fit, with its R squared" {
  (offset, digits) = each((1e6, 8), (1e9, 5), (1e12, 2))
  rows = rows_of(List.filled_by(500, at => [F64(at % 10), offset + F64(at % 10 + at % 7)]))
  expect_same_fit(summary_of(["load"], rows).fit(), exact_fit(["load"], rows, [0]), digits)
}

test "a constant that is too small for a float's full digits is redundant" {
  constant = each(1.3e-310, 1.3e-313, 1.3e-318, 5e-321, 5e-324)
  rows = rows_of(List.filled_by(each(3, 100, 10_000), at => [constant, F64(at), F64(at % 7)]))
  summary = summary_of(["constant", "x"], rows)
  expect summary.fit().redundant() == ["constant"]
  expect summary.fit(tolerance: 0.0).redundant() == ["constant"]
}

type Exponent = Int where -1074 <= it <= 900

test "a predictor that is explained exactly is redundant, in any unit" (
  seed: u16,
  exponents: [Exponent; 2],
) {
  var rng = random.new(seed), summary = Summary(["a", "b", "constant"])
  (first, second) = (F64(1).ldexp(exponents[0]), F64(1).ldexp(exponents[1]))
  for at in 0..rng.between(2, 50) {
    a = F64(1_000_000 * (at % 2) + rng.below(1000))
    values = [a * first, (3.0 * a + 12_345.0) * second, 54_321.0 * second]
    _ = summary.add(values, 0.0, weight: 0.1 + rng.float())
  }

  expect summary.fit(tolerance: 0.0).redundant() == ["b", "constant"]
}

test "variation that is too small for a float's full digits is still fitted" {
  (unit, digits) = each((1e-310, 12), (1e-320, 2))
  rows = rows_of([[0.0, 0.0], [unit, 2.0 * unit], [2.0 * unit, unit], [3.0 * unit, 3.0 * unit]])
  expect agrees(coefficient(summary_of(["a"], rows).fit(), "a"), 0.8, digits)
}

// rounding.stet says how the two allowances differ. Here they're 48 and 66 of the smallest float.
test "near the smallest normal float, a gap has a larger allowance than a fit's variation has" {
  (level, moved) = (3e-308, 3e-308 + 60.0 * 5e-324)
  varied = summary_of(["x"], rows_of([[level, 1e-308], [moved, 1e-308]]))
  expect varied.fit(tolerance: 0.0).redundant().is_empty()

  constant = summary_of(["x"], rows_of([[level, 3.0], [level, 5.0]]))
  expect constant.baseline().predict([moved]).strayed.is_empty()
}

test "without an intercept, an exact multiple of a tiny predictor is redundant" {
  (unit, weight) = (F64(1).ldexp(-1000), each(1e-36, 1e-30))
  rows = [(1.0, 10.0), (2.0, 12.0), (3.0, 15.0), (5.0, 16.0), (7.0, 19.0)].map(((u, v)) => {
    Row { values: [u * unit, 3.0 * u * unit], response: v * unit, weight }
  })

  fit = summary_of(["a", "b"], rows, has_intercept: false).fit()
  expect fit.redundant() == ["b"]
  expect rounds_to(coefficient(fit, "a"), "3.32") and rounds_to(standard_error(fit, "a"), "0.577")
}

// The root of a weight takes these values down to the smallest float, where few digits are left.
type TinyExponent = Int where -1074 <= it <= -1000
type Lightness = Int where 0 <= it <= 500

test "what is explained exactly is redundant at any weight, with or without an intercept" (
  seed: u16,
  exponents: [TinyExponent; 2],
  lightness: Lightness,
  has_intercept: Bool,
) {
  var rng = random.new(seed), summary = Summary(["x", "a", "multiple", "total"], has_intercept)
  units = exponents.map(exponent => F64(1).ldexp(exponent + lightness))
  for at in 0..rng.between(5, 50) {
    (x, a) = (F64(1_000_000 * (at % 2) + rng.below(1000)), F64(1_000_000 * (at % 3)))
    values = [x * units[0], a * units[0], 3.0 * a * units[1], (x - 7.0 * a) * units[1]]
    _ = summary.add(values, rng.float() * units[0], (1.0 + rng.float()).ldexp(-2 * lightness))
  }

  expect summary.fit(tolerance: each(0.0, rowfit.default_tolerance)).redundant()
    == ["multiple", "total"]
}

test "without an intercept, the first predictor that isn't 0 is kept, however tiny it is" {
  unit = each(5e-324, 2e-323, 1e-322, 1e-320)
  rows = rows_of([1.0, 2.0, 5.0].map(a => [0.0, a * unit, 3.0 * a * unit, a * unit]))
  summary = summary_of(["zero", "a", "b"], rows, has_intercept: false)
  expect summary.fit().redundant() == ["zero", "b"]
}
