// A settled predictor is redundant once the rows in which it varied have too little of the weight.

import random
import rowfit { Fit, Summary }
import ./arrivals { Arrival, expect_to_read_back }
import ./helpers {
  Row, add_as_batch, agrees, coefficient, doubled, intercept, intercept_error, line, line_rows,
  rounds_to, rows_of, standard_error, summary_of,
}
import ./model { exact_fit, faded }
import ./settled_rows { add_reading, era_names, era_rows }

// The plant works nights for its first hundred rows, and never again.
fn add_shift(edit summary: Summary, at: Int) {
  (x, night) = (F64(at % 7), if at < 100 { F64(at % 2) } else { 0.0 })
  summary.fade(0.9)
  _ = summary.add([x, night], 2.0 * x + 5.0 * night + 0.01 * F64(at % 3 - 1))
}

test "a predictor that stays at 0 keeps its coefficient, until its rows have faded away" {
  var summary = Summary(["x", "night"], each(true, false))
  for at in 0..=16_000 {
    add_shift(edit summary, at)
    if at < 200 or at % 50 != 0 { continue }

    expect_to_read_back(summary)
    expect agrees(coefficient(summary.fit_subset(["x"]), "x"), 2.0, 2)

    // By then, the nights have about 1e-250 of the weight.
    if at <= 5550 {
      expect agrees(coefficient(summary.fit(), "night"), 5.0, 2)
    } else {
      expect summary.fit().redundant() == ["night"]
    }
  }
}

test "a flag that settles at 0 never stops the fit, and the others keep their coefficients" {
  (factor, from, to) = each((0.5, 0, 2400), (0.99, 142_000, 145_300))
  var summary = Summary(["x", "flag"], each(true, false))
  for at in 0..=to {
    add_reading(edit summary, at, factor, settled: 0.0)
    if at < from { continue }

    fit = summary.fit()
    if at >= 2170 { expect_same_estimate(fit, summary.fit_subset(["x"]), "x") }
  }
}

fn expect_same_estimate(actual: Fit, expected: Fit, name: Str) {
  expect agrees(coefficient(actual, name), coefficient(expected, name), 13)
  expect agrees(standard_error(actual, name), standard_error(expected, name), 13)
}

fn faded_away(has_intercept: Bool) -> Summary {
  var summary = Summary(["x", "flag"], has_intercept)
  for at in 0..=2170 { add_reading(edit summary, at, 0.5, settled: 0.0) }
  summary
}

test "a flag that has faded away is redundant, and strays when it comes back" {
  baseline = faded_away(has_intercept: true).baseline()
  fit = baseline.fit
  expect fit.redundant() == ["flag"]
  expect rounds_to(intercept(fit), "210.560") and rounds_to(intercept_error(fit), "0.177912")
  expect rounds_to(coefficient(fit, "x"), "11.2132")
  expect rounds_to(standard_error(fit, "x"), "0.0482739")

  (off, on) = (baseline.predict([3.0, 0.0]), baseline.predict([3.0, 1.0]))
  expect rounds_to(off.expected, "244.200") and on.expected == off.expected
  expect off.strayed.is_empty() and on.strayed == ["flag"]
}

test "without an intercept, a flag that has faded away is redundant" {
  fit = faded_away(has_intercept: false).fit()
  expect fit.redundant() == ["flag"]
  expect rounds_to(coefficient(fit, "x"), "50.3957")
  expect rounds_to(standard_error(fit, "x"), "0.893276")
}

test "a flag that had faded away has its coefficient once it varies again" {
  settled = each(0.0, 1.0)
  var summary = Summary(["x", "flag"]), fresh = Summary(["x", "flag"])
  for at in 0..=2400 { add_reading(edit summary, at, 0.5, settled) }
  expect summary.fit().redundant() == ["flag"]

  for at in 0..=100 {
    add_reading(edit summary, at, 0.5, settled)
    add_reading(edit fresh, at, 0.5, settled)
  }

  expect agrees(coefficient(summary.fit(), "flag"), coefficient(fresh.fit(), "flag"), 13)
}

test "a flag that settles at 0 follows later rows, until it's redundant" {
  factor = each(1e-40, 1e-170, 1e-300)
  var summary = summary_of(["flag"], rows_of([[1.0, 290.0]]))
  for _ in 0..2 { summary.fade(factor) }
  each(Arrival.all).add(edit summary, rows_of([[0.0, 200.0], [0.0, 250.0], [0.0, 300.0]]))

  fit = summary.fit()
  expect agrees(intercept(fit), 250.0, 13)
  if factor == 1e-40 {
    expect agrees(coefficient(fit, "flag"), 40.0, 13)
    expect agrees(standard_error(fit, "flag"), 5e41, 13)
    expect rounds_to(intercept_error(fit), "28.8675")
  } else {
    expect fit.redundant() == ["flag"] and rounds_to(intercept_error(fit), "23.5702")
  }
}

test "an exact multiple of a flag doesn't take its place as they fade away" {
  var summary = Summary(["flag", "multiple"], each(true, false))
  times = each(3.0, -1e9, 1e-9)
  for at in 0..1200 {
    flag = F64(Int(at % 2 == 0 and at < 10))
    summary.fade(0.5)
    _ = summary.add([flag, times * flag], F64(250 + at % 3))
    expect summary.fit().redundant().has("multiple")
  }
}

// Powers of two from about 1e-100 to 1e100.
type Bits = Int where -330 <= it <= 330
data Units { value: Bits, response: Bits, weight: Bits }

// `second` is the predictor that is put in these units.
fn Units.convert(self, rows: [Row]) -> List<Row> {
  rows.map(row => Row {
    values: row.values[..3] + [row.values[3].ldexp(@value)],
    response: row.response.ldexp(@response),
    weight: row.weight.ldexp(@weight),
  })
}

// Halves the weights that many times, which can be more than one factor could.
fn halve(edit summary: Summary, times: Size) {
  for _ in 0..4 { summary.fade(F64(0.5).pow(F64(times) / 4.0)) }
}

// Expects the coefficients of one exact fit or the other, as `second` is kept or redundant.
fn expect_either(fit: Fit, with_it: Fit, without_it: Fit, units: Units) {
  is_kept = fit.estimate("second") is not none
  exact = if is_kept { with_it } else { without_it }
  expect coefficient(fit, "x").ldexp(-units.response).is_near(coefficient(exact, "x"), 1e-9)
  if is_kept {
    found = coefficient(fit, "second").ldexp(units.value - units.response)
    expect found.is_near(coefficient(exact, "second"), 1e-7)
  }
}

test "a settled predictor is right or redundant, in any units and however far it fades" (
  seed: u16,
  units: Units,
  arrival: Arrival,
  is_at_zero: Bool,
  has_intercept: Bool,
) {
  var rng = random.new(seed)
  constants = [0.0, if is_at_zero { 0.0 } else { 1.0 + rng.float() }]
  (earlier, later) = (era_rows(edit rng, 1, constants), era_rows(edit rng, 2, constants))

  // From here on, fading the earlier rows changes no coefficient by as much as its last digit.
  rows = faded(earlier, F64(1).ldexp(-70)) + later
  with_it = exact_fit(era_names, rows, [0, 3], has_intercept)
  without_it = exact_fit(era_names, rows, [0], has_intercept)
  for halvings in 70 + rng.below(30)..3600 by 30 {
    var summary = summary_of(era_names, units.convert(earlier), has_intercept)
    halve(edit summary, halvings)
    arrival.add(edit summary, units.convert(later))
    expect summary.fit().estimate("x") is not none

    fit = summary.fit_subset(["x", "second"])
    expect_either(fit, with_it, without_it, units)
    if is_at_zero and halvings < 200 { expect fit.estimate("second") is not none }
  }
}

test "a settled predictor is right or redundant when the later rows fade as well" {
  var rng = random.new(1)
  (earlier, later) = (era_rows(edit rng, 1, [0.0, 0.0]), era_rows(edit rng, 2, [0.0, 0.0]))
  rows = faded(earlier, F64(1).ldexp(-70)) + later
  (with_it, without_it) = (exact_fit(era_names, rows, [0, 3]), exact_fit(era_names, rows, [0]))

  var summary = summary_of(era_names, earlier)
  halve(edit summary, each(70, 150, 400, 900))
  add_as_batch(edit summary, later)
  for _ in 0..250 {
    halve(edit summary, 10)
    fit = summary.fit_subset(["second", "x"])
    expect_either(fit, with_it, without_it, Units { value: 0, response: 0, weight: 0 })
  }
}

// The earlier rows and the many idle ones are all lighter than those that `second` varies in.
test "a predictor that varies in the heaviest rows is kept, in any units" (seed: u16) {
  var rng = random.new(seed), summary = Summary(era_names, each(true, false))
  units = Units { value: each(-330, 330), response: each(-330, 330), weight: each(-330, 330) }
  add_as_batch(edit summary, Units { ..units, value: 330 }.convert(era_rows(edit rng, 1, [0.0; 2])))
  halve(edit summary, rng.below(3000))

  idle = units.convert(faded(era_rows(edit rng, 2, [0.0; 2]), 0.25))
  summary.merge(doubled(summary_of(era_names, idle, summary.has_intercept), rng.below(58)))
  add_as_batch(edit summary, units.convert(era_rows(edit rng, 1, [0.0; 2])))
  expect summary.fit().estimate("second") is not none
}

test "a predictor that varies isn't taken for a settled one because its values are small" {
  var faded_line = line()
  for _ in 0..2 { faded_line.fade(1e-250) }
  expect agrees(coefficient(faded_line.fit(), "x"), 2.2, 13)
  expect rounds_to(standard_error(faded_line.fit(), "x"), "0.163299")

  expect agrees(coefficient(scaled_line(1e-100, 1.0).fit(), "x"), 2.2e100, 13)
  expect scaled_line(1e-90, 1e250).fit() fails :out_of_range

  rows = rows_of([[1.8e9, 10.0], [1.8e9 + 1.0, 12.0], [1.8e9 + 2.0, 12.0], [1.8e9 + 3.0, 10.0]])
  clock = summary_of(["x"], rows).fit()
  expect coefficient(clock, "x").abs() < 1e-6 and rounds_to(standard_error(clock, "x"), "0.632456")
}

fn scaled_line(x_unit: F64, response_unit: F64) -> Summary {
  rows = line_rows.map(row => {
    Row { values: [row.values[0] * x_unit], response: row.response * response_unit }
  })

  summary_of(["x"], rows)
}

// One light row has the flag's only other value. Its spread is that value times the root of its
// weight, and the response's length is `response`.
fn one_off(value: F64, weight: F64, response: F64, has_intercept: Bool) -> Summary {
  rows = [Row { values: [0.0], response }, Row { values: [value], response: 0.0, weight }]
  summary_of(["flag"], if each(false, true) { rows } else { rows.reversed() }, has_intercept)
}

test "a predictor has faded away just below its least share of the weight, and not above it" {
  (value, response, limit) = each((1.0, 1.0, 1e-250), (1e-100, 0.001, 1e-180), (1.0, 1e100, 1e-180))
  (times, is_redundant) = each((0.9, true), (1.1, false))
  summary = one_off(value, times * limit, response, each(true, false))
  expect summary.fit().redundant().has("flag") == is_redundant
}

test "a tiny predictor has settled just below a millionth of the weight, and not above it" {
  (weight, is_redundant) = each((0.9e-6, true), (1.1e-6, false))
  summary = one_off(1e-290, weight, 1e-290, each(true, false))
  expect summary.fit().redundant().has("flag") == is_redundant
}

test "without an intercept, a constant other than 0 is a real predictor" {
  rows = rows_of([[0.0, 1.0], [2.0, 5.0]])
  var summary = summary_of(["flag"], rows, has_intercept: false)
  halve(edit summary, 3000)
  _ = summary.add([2.0], 7.0)
  expect agrees(coefficient(summary.fit(), "flag"), 3.5, 14)
}
