// A predictor settles when it stops varying, and the rows in which it did vary fade.

import random { Rng }
import rowfit { Fit, Summary }
import ./arrivals { Arrival }
import ./helpers {
  Row, add_as_batch, agrees, coefficient, doubled, expect_same_fit, intercept, line, line_rows,
  rounds_to, rows_of, standard_error, summary_of,
}
import ./model { exact_fit, faded }

fn intercept_error(fit: Fit) -> F64 {
  fit.intercept?.standard_error else panic("the intercept has no standard error")
}

// The response falls from 250 to 210 as the flag goes from one value to the other.
fn retrofit(before: F64, after: F64, factor: F64, arrival: Arrival) -> Fit {
  var summary = summary_of(["flag"], rows_of([[before, 249.0], [before, 251.0]]))
  summary.fade(factor)
  arrival.add(edit summary, rows_of([[after, 200.0], [after, 210.0], [after, 220.0]]))
  summary.fit()
}

test "a flag that settles at a value other than 0 keeps its coefficient" {
  (before, after, level, effect) = each((0.0, 1.0, 250.0, -40.0), (20.0, 22.5, 570.0, -16.0))
  fit = retrofit(before, after, each(1e-8, 1e-16, 1e-20, 1e-24), each(Arrival.all))
  expect agrees(intercept(fit), level, 13) and agrees(coefficient(fit, "flag"), effect, 13)
}

test "a settled flag has the standard errors of its faded rows" {
  (before, after, of_level, of_effect) =
    each((0.0, 1.0, "57735", "57735"), (20.0, 22.5, "519615", "23094"))
  fit = retrofit(before, after, 1e-8, each(Arrival.all))
  expect rounds_to(intercept_error(fit), of_level)
  expect rounds_to(standard_error(fit, "flag"), of_effect)
}

test "a settled flag is redundant once rounding hides its variation" {
  fit = retrofit(0.0, 1.0, 1e-32, each(Arrival.all))
  expect fit.redundant() == ["flag"]
  expect agrees(intercept(fit), 210.0, 13) and rounds_to(intercept_error(fit), "4.08248")
}

// The plant is retrofitted at row 100. The flag ends at `settled`, which is 0 or 1.
fn add_reading(edit summary: Summary, at: Int, factor: F64, settled: F64) {
  (x, is_after) = (F64(at % 7), at >= 100)
  response = 250.0 + 12.0 * x - 40.0 * F64(Int(is_after)) + 10.0 * F64(at % 3 - 1)
  summary.fade(factor)
  _ = summary.add([x, if is_after { settled } else { 1.0 - settled }], response)
}

test "a flag that settles at 1 in a faded stream keeps its coefficient" {
  var summary = Summary(["x", "flag"])
  for at in 0..=2000 { add_reading(edit summary, at, 0.99, settled: 1.0) }
  expect rounds_to(coefficient(summary.fit(), "flag"), "-39.846")
  expect rounds_to(standard_error(summary.fit(), "flag"), "3230.2")

  for at in 2001..=5000 { add_reading(edit summary, at, 0.99, settled: 1.0) }
  fit = summary.fit()
  expect rounds_to(coefficient(fit, "x"), "12.0513")
  expect rounds_to(coefficient(fit, "flag"), "-39.842") and rounds_to(intercept(fit), "249.756")
}

test "a flag that settles at 0 never stops the fit, and the others keep their coefficients" {
  (factor, from, to) = each((0.5, 0, 2400), (0.99, 142_000, 145_300))
  var summary = Summary(["x", "flag"], each(true, false))
  for at in 0..=to {
    add_reading(edit summary, at, factor, settled: 0.0)
    if at < from { continue }

    fit = summary.fit()
    if at >= 2170 { expect_same_estimate(fit, summary.fit_subset(["x"]), "x") }
  }
}

fn expect_same_estimate(actual: Fit, expected: Fit, name: Str) {
  expect agrees(coefficient(actual, name), coefficient(expected, name), 13)
  expect agrees(standard_error(actual, name), standard_error(expected, name), 13)
}

fn faded_away(has_intercept: Bool) -> Summary {
  var summary = Summary(["x", "flag"], has_intercept)
  for at in 0..=2170 { add_reading(edit summary, at, 0.5, settled: 0.0) }
  summary
}

test "a flag that has faded away is redundant, and strays when it comes back" {
  baseline = faded_away(has_intercept: true).baseline()
  fit = baseline.fit
  expect fit.redundant() == ["flag"]
  expect rounds_to(intercept(fit), "210.560") and rounds_to(intercept_error(fit), "0.177912")
  expect rounds_to(coefficient(fit, "x"), "11.2132")
  expect rounds_to(standard_error(fit, "x"), "0.0482739")

  (off, on) = (baseline.predict([3.0, 0.0]), baseline.predict([3.0, 1.0]))
  expect rounds_to(off.expected, "244.200") and on.expected == off.expected
  expect off.strayed.is_empty() and on.strayed == ["flag"]
}

test "a flag that has faded away is redundant without an intercept too" {
  fit = faded_away(has_intercept: false).fit()
  expect fit.redundant() == ["flag"]
  expect rounds_to(coefficient(fit, "x"), "50.3957")
  expect rounds_to(standard_error(fit, "x"), "0.893276")
}

test "a flag that settles at 0 follows later rows, until it's redundant" {
  factor = each(1e-40, 1e-170, 1e-300)
  var summary = summary_of(["flag"], rows_of([[1.0, 290.0]]))
  for _ in 0..2 { summary.fade(factor) }
  each(Arrival.all).add(edit summary, rows_of([[0.0, 200.0], [0.0, 250.0], [0.0, 300.0]]))

  fit = summary.fit()
  expect agrees(intercept(fit), 250.0, 13)
  if factor == 1e-40 {
    expect agrees(coefficient(fit, "flag"), 40.0, 13)
    expect agrees(standard_error(fit, "flag"), 5e41, 13)
    expect rounds_to(intercept_error(fit), "28.8675")
  } else {
    expect fit.redundant() == ["flag"] and rounds_to(intercept_error(fit), "23.5702")
  }
}

const names: List<Text> = ["x", "first", "explained", "second"]

// In each era, one more predictor has settled. The rest vary by about 1.
fn era_rows(edit rng: Rng, era: Int, constants: [F64]) -> List<Row> {
  List.filled_by(6, at => {
    x = F64(10 * at + rng.below(10))
    first = constants[0] + if era < 1 { F64(at % 2) + rng.float() / 4.0 } else { 0.0 }
    second = constants[1] + if era < 2 { F64(at % 3 % 2) + rng.float() / 4.0 } else { 0.0 }
    Row {
      values: [x, first, 3.0 * x + 7.0, second],
      response: F64(rng.below(100)),
      weight: 0.5 + rng.float(),
    }
  })
}

// Twenty of each row make a batch that is folded in lanes.
fn repeated(rows: [Row], repeats: Size) -> List<Row> {
  List.filled(repeats, copy rows).flat_map(each => each)
}

// Returns the fit without its redundant terms, and the positions of the others.
fn kept_part(fit: Fit, columns: [Text]) -> (Fit, List<Int>) {
  terms = fit.terms.filter(term => term.estimate is not none)
  (Fit { ..fit, terms }, terms.filter_map(term => columns.find(term.name)))
}

type Decades = Int where 0 <= it <= 20
type Digits = Int where 0 <= it <= 9

test "predictors that settle at any constants have the exact fit, until rounding hides them" (
  seed: u16,
  decades: [Decades; 2],
  digits: [Digits; 2],
  arrivals: [Arrival; 3],
  is_faded: Bool,
  is_long: Bool,
) {
  var rng = random.new(seed), summary = Summary(names), all_rows = List<Row>()
  constants = digits.map(count => F64(10).powi(count) * (rng.float() - 0.5))
  factors = [F64(10).powi(-decades[0]), F64(10).powi(-decades[1]), 1.0]
  weights = [factors[0] * factors[1], factors[1], 1.0]
  repeats = if is_long { 20 } else { 1 }

  // Rows that come with their faded weights can come in any order.
  var eras: List<Int> = [0, 1, 2]
  if not is_faded { rng.shuffle(edit eras) }
  for era in eras {
    rows = era_rows(edit rng, era, constants)
    weighted = faded(rows, weights[era])
    arrivals[era].add(edit summary, repeated(if is_faded { rows } else { weighted }, repeats))
    if is_faded { summary.fade(factors[era]) }
    all_rows += weighted
  }

  var chosen = copy names
  rng.shuffle(edit chosen)
  (fit, kept) = kept_part(summary.fit_subset(chosen), names)
  expect_same_fit(fit, exact_fit(names, all_rows, kept, repeats: repeats), digits: 9, floor: 1.0)
  for era, column in [1, 3] {
    if weights[era].sqrt() > 1e-12 * (constants[era].abs() + 1.0) { expect kept.has(column) }
  }
}

type Depth = Int where 0 <= it <= 40

// Only a predictor that settles at 0 can fade this far without being hidden.
test "rows of very different weights can be mixed in any shards and batches" (
  seed: u16,
  decades: [Depth; 2],
  arrivals: [Arrival; 2],
  is_swapped: Bool,
  is_long: Bool,
) {
  var rng = random.new(seed), summary = Summary(names)
  eras = List.filled_by(3, era => {
    var rows = faded(era_rows(edit rng, era, [0.0, 0.0]), F64(10).powi(-decades[era..].sum()))
    for edit row in rows {
      if is_swapped { row.values.swap(1, 3) }
    }

    rows
  })

  // Each part has the heaviest rows, and some of the light ones.
  (light, heavy) = (eras[0] + eras[1], repeated(eras[2], if is_long { 16 } else { 1 }))
  cut = 6 * rng.below(3)
  arrivals[0].add(edit summary, light[..cut] + heavy)
  arrivals[1].add(edit summary, light[cut..] + heavy)

  var chosen = copy names
  rng.shuffle(edit chosen)
  (fit, kept) = kept_part(summary.fit_subset(chosen), names)
  expect kept.size == 3
  expect_same_fit(fit, exact_fit(names, light + heavy + heavy, kept), digits: 9, floor: 1.0)
}

// Powers of two from about 1e-100 to 1e100.
type Bits = Int where -330 <= it <= 330
data Units { value: Bits, response: Bits, weight: Bits }

// `second` is the predictor that is put in these units.
fn Units.convert(self, rows: [Row]) -> List<Row> {
  rows.map(row => Row {
    values: row.values[..3] + [row.values[3].ldexp(@value)],
    response: row.response.ldexp(@response),
    weight: row.weight.ldexp(@weight),
  })
}

// Halves the weights that many times, which can be more than one factor could.
fn halve(edit summary: Summary, times: Size) {
  for _ in 0..4 { summary.fade(F64(0.5).pow(F64(times) / 4.0)) }
}

// Expects the coefficients of one exact fit or the other, as `second` is kept or redundant.
fn expect_either(fit: Fit, with_it: Fit, without_it: Fit, units: Units) {
  is_kept = fit.estimate("second") is not none
  exact = if is_kept { with_it } else { without_it }
  expect coefficient(fit, "x").ldexp(-units.response).is_near(coefficient(exact, "x"), 1e-9)
  if is_kept {
    found = coefficient(fit, "second").ldexp(units.value - units.response)
    expect found.is_near(coefficient(exact, "second"), 1e-7)
  }
}

test "a settled predictor is right or redundant, in any units and however far it fades" (
  seed: u16,
  units: Units,
  arrival: Arrival,
  is_at_zero: Bool,
  has_intercept: Bool,
) {
  var rng = random.new(seed)
  constants = [0.0, if is_at_zero { 0.0 } else { 1.0 + rng.float() }]
  (earlier, later) = (era_rows(edit rng, 1, constants), era_rows(edit rng, 2, constants))

  // From here on, fading the earlier rows changes no coefficient by as much as its last digit.
  rows = faded(earlier, F64(1).ldexp(-70)) + later
  with_it = exact_fit(names, rows, [0, 3], has_intercept)
  without_it = exact_fit(names, rows, [0], has_intercept)
  for halvings in 70 + rng.below(30)..3600 by 30 {
    var summary = summary_of(names, units.convert(earlier), has_intercept)
    halve(edit summary, halvings)
    arrival.add(edit summary, units.convert(later))
    expect summary.fit().estimate("x") is not none

    fit = summary.fit_subset(["x", "second"])
    expect_either(fit, with_it, without_it, units)
    if is_at_zero and halvings < 200 { expect fit.estimate("second") is not none }
  }
}

test "a settled predictor is right or redundant when the later rows fade as well" {
  var rng = random.new(1)
  (earlier, later) = (era_rows(edit rng, 1, [0.0, 0.0]), era_rows(edit rng, 2, [0.0, 0.0]))
  rows = faded(earlier, F64(1).ldexp(-70)) + later
  (with_it, without_it) = (exact_fit(names, rows, [0, 3]), exact_fit(names, rows, [0]))

  var summary = summary_of(names, earlier)
  halve(edit summary, each(70, 150, 400, 900))
  add_as_batch(edit summary, later)
  for _ in 0..250 {
    halve(edit summary, 10)
    fit = summary.fit_subset(["second", "x"])
    expect_either(fit, with_it, without_it, Units { value: 0, response: 0, weight: 0 })
  }
}

// The earlier rows and the many idle ones are all lighter than those that `second` varies in.
test "a predictor that varies in the heaviest rows is kept, in any units" (seed: u16) {
  var rng = random.new(seed), summary = Summary(names, each(true, false))
  units = Units { value: each(-330, 330), response: each(-330, 330), weight: each(-330, 330) }
  add_as_batch(edit summary, Units { ..units, value: 330 }.convert(era_rows(edit rng, 1, [0.0; 2])))
  halve(edit summary, rng.below(3000))

  idle = units.convert(faded(era_rows(edit rng, 2, [0.0; 2]), 0.25))
  summary.merge(doubled(summary_of(names, idle, summary.has_intercept), rng.below(58)))
  add_as_batch(edit summary, units.convert(era_rows(edit rng, 1, [0.0; 2])))
  expect summary.fit().estimate("second") is not none
}

test "a predictor that varies isn't taken for a settled one because its values are small" {
  var faded_line = line()
  for _ in 0..2 { faded_line.fade(1e-250) }
  expect agrees(coefficient(faded_line.fit(), "x"), 2.2, 13)
  expect rounds_to(standard_error(faded_line.fit(), "x"), "0.163299")

  expect agrees(coefficient(scaled_line(1e-100, 1.0).fit(), "x"), 2.2e100, 13)
  expect scaled_line(1e-90, 1e250).fit() fails :out_of_range

  rows = rows_of([[1.8e9, 10.0], [1.8e9 + 1.0, 12.0], [1.8e9 + 2.0, 12.0], [1.8e9 + 3.0, 10.0]])
  clock = summary_of(["x"], rows).fit()
  expect coefficient(clock, "x").abs() < 1e-6 and rounds_to(standard_error(clock, "x"), "0.632456")
}

fn scaled_line(x_unit: F64, response_unit: F64) -> Summary {
  rows = line_rows.map(row => {
    Row { values: [row.values[0] * x_unit], response: row.response * response_unit }
  })

  summary_of(["x"], rows)
}

// One light row has the flag's only other value. Its spread is that value times the root of its
// weight, and the response's length is `response`.
fn one_off(value: F64, weight: F64, response: F64, has_intercept: Bool) -> Summary {
  rows = [Row { values: [0.0], response }, Row { values: [value], response: 0.0, weight }]
  summary_of(["flag"], if each(false, true) { rows } else { rows.reversed() }, has_intercept)
}

test "a predictor has faded away just below the limit that README.md gives, and not above it" {
  (value, response, limit) = each((1.0, 1.0, 1e-250), (1e-100, 0.001, 1e-180), (1.0, 1e100, 1e-180))
  (times, is_redundant) = each((0.9, true), (1.1, false))
  summary = one_off(value, times * limit, response, each(true, false))
  expect summary.fit().redundant().has("flag") == is_redundant
}

test "a tiny predictor has settled just below a millionth of the weight, and not above it" {
  (weight, is_redundant) = each((0.9e-6, true), (1.1e-6, false))
  summary = one_off(1e-290, weight, 1e-290, each(true, false))
  expect summary.fit().redundant().has("flag") == is_redundant
}

test "without an intercept, a constant other than 0 is a real predictor" {
  rows = rows_of([[0.0, 1.0], [2.0, 5.0]])
  var summary = summary_of(["flag"], rows, has_intercept: false)
  halve(edit summary, 3000)
  _ = summary.add([2.0], 7.0)
  expect agrees(coefficient(summary.fit(), "flag"), 3.5, 14)
}

test "a flag can settle at the largest float, from the other end of the range" {
  largest = F64.max_value()
  rows = [(-largest, 250.0, 1e-60), (largest, 200.0, 1e-40), (largest, 220.0, 1e-40)]
  var summary = Summary(["flag"])
  for (value, response, weight) in rows {
    each(Arrival.all).add(edit summary, [Row { values: [value], response, weight }])
  }

  expect agrees(coefficient(summary.fit(), "flag"), -20.0 / largest, 13)
}

test "a flag that had faded away has its coefficient once it varies again" {
  settled = each(0.0, 1.0)
  var summary = Summary(["x", "flag"]), fresh = Summary(["x", "flag"])
  for at in 0..=2400 { add_reading(edit summary, at, 0.5, settled) }
  expect summary.fit().redundant() == ["flag"]

  for at in 0..=100 {
    add_reading(edit summary, at, 0.5, settled)
    add_reading(edit fresh, at, 0.5, settled)
  }

  expect agrees(coefficient(summary.fit(), "flag"), coefficient(fresh.fit(), "flag"), 13)
}

type Faintness = Int where 26 <= it <= 200

// x and z have so few values that a few rows often lie on one line. The later ones may all do so.
fn coarse_rows(edit rng: Rng, count: Size, is_earlier: Bool, is_tied: Bool) -> List<Row> {
  List.filled_by(count, at => {
    x = F64(rng.below(3))
    z = if is_tied { 2.0 * x + 3.0 } else { F64(rng.below(3)) }
    flag = if is_earlier { F64(1 + at % 2) } else { 0.0 }
    Row { values: [x, z, flag], response: 100.0 + 40.0 * flag + 20.0 * rng.float() }
  })
}

test "a settled predictor is right or redundant while others fall into a relation" (
  seed: u16,
  decades: Faintness,
  arrival: Arrival,
  is_always_tied: Bool,
  is_together: Bool,
) {
  var rng = random.new(seed)
  earlier = faded(coarse_rows(edit rng, 12, true, false), F64(10).powi(-decades))
  later = coarse_rows(edit rng, 4, false, true) + coarse_rows(edit rng, 96, false, is_always_tied)

  // The flag can come anywhere in the summary, and anywhere in the fit.
  var order: List<Int> = [0, 1, 2], chosen: List<Text> = ["x", "z", "flag"]
  rng.shuffle(edit order)
  columns = order.map(at => chosen[at])
  rows = (earlier + later).map(row => Row { ..row, values: order.map(at => row.values[at]) })
  rng.shuffle(edit chosen)

  cut = if is_together { 0 } else { earlier.size }
  var summary = summary_of(columns, rows[..cut])
  arrival.add(edit summary, rows[cut..])
  (fit, kept) = kept_part(summary.fit_subset(chosen), columns)
  expect_same_fit(fit, exact_fit(columns, rows, kept), digits: 4, floor: 1.0)
}

test "a shift that stopped long ago has no wrong coefficient, when two others share its hours" {
  var summary = Summary(["day", "evening", "night"]), rng = random.new(1)
  for at in 0..1500 {
    shift = at % if at < 100 { 3 } else { 2 }
    summary.fade(0.9)
    _ = summary.add(
      List.filled_by(3, column => F64(Int(column == shift))),
      100.0 + 40.0 * F64(shift) + if at < 100 { 0.0 } else { rng.normal() },
    )

    // Every night had 180.
    fit = summary.fit_subset(["evening", "night"])
    if at >= 100 and fit.estimate("night") is some(night) {
      expect (intercept(fit) + night.coefficient).is_near(180.0, 1e-4)
    }
  }
}

test "an exact multiple of a flag doesn't take its place as they fade away" {
  var summary = Summary(["flag", "multiple"], each(true, false))
  times = each(3.0, -1e9, 1e-9)
  for at in 0..1200 {
    flag = F64(Int(at % 2 == 0 and at < 10))
    summary.fade(0.5)
    _ = summary.add([flag, times * flag], F64(250 + at % 3))
    expect summary.fit().redundant().has("multiple")
  }
}
