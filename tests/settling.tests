// A predictor settles when it stops varying, and the rows in which it did vary fade.

import random
import rowfit { Fit, Summary }
import ./arrivals { Arrival }
import ./helpers {
  Row, agrees, coefficient, expect_same_fit, intercept, intercept_error, rounds_to, rows_of,
  standard_error, summary_of,
}
import ./model { exact_fit, faded }
import ./settled_rows { add_reading, era_names, era_rows, kept_part }

// The response falls from 250 to 210 as the flag goes from one value to the other.
fn retrofit(before: F64, after: F64, factor: F64, arrival: Arrival) -> Fit {
  var summary = summary_of(["flag"], rows_of([[before, 249.0], [before, 251.0]]))
  summary.fade(factor)
  arrival.add(edit summary, rows_of([[after, 200.0], [after, 210.0], [after, 220.0]]))
  summary.fit()
}

test "a flag that settles at a value other than 0 keeps its coefficient" {
  (before, after, level, effect) = each((0.0, 1.0, 250.0, -40.0), (20.0, 22.5, 570.0, -16.0))
  fit = retrofit(before, after, each(1e-8, 1e-16, 1e-20, 1e-24), each(Arrival.all))
  expect agrees(intercept(fit), level, 13) and agrees(coefficient(fit, "flag"), effect, 13)
}

test "a settled flag has the standard errors of its faded rows" {
  (before, after, of_level, of_effect) =
    each((0.0, 1.0, "57735", "57735"), (20.0, 22.5, "519615", "23094"))
  fit = retrofit(before, after, 1e-8, each(Arrival.all))
  expect rounds_to(intercept_error(fit), of_level)
  expect rounds_to(standard_error(fit, "flag"), of_effect)
}

test "a settled flag is redundant once rounding hides its variation" {
  fit = retrofit(0.0, 1.0, 1e-32, each(Arrival.all))
  expect fit.redundant() == ["flag"]
  expect agrees(intercept(fit), 210.0, 13) and rounds_to(intercept_error(fit), "4.08248")
}

test "a flag that settles at 1 in a faded stream keeps its coefficient" {
  var summary = Summary(["x", "flag"])
  for at in 0..=2000 { add_reading(edit summary, at, 0.99, settled: 1.0) }
  expect rounds_to(coefficient(summary.fit(), "flag"), "-39.846")
  expect rounds_to(standard_error(summary.fit(), "flag"), "3230.2")

  for at in 2001..=5000 { add_reading(edit summary, at, 0.99, settled: 1.0) }
  fit = summary.fit()
  expect rounds_to(coefficient(fit, "x"), "12.0513")
  expect rounds_to(coefficient(fit, "flag"), "-39.842") and rounds_to(intercept(fit), "249.756")
}

// Twenty of each row make a batch that is folded in lanes.
fn repeated(rows: [Row], repeats: Size) -> List<Row> {
  List.filled(repeats, copy rows).flat_map(each => each)
}

type Decades = Int where 0 <= it <= 20
type Digits = Int where 0 <= it <= 9

test "predictors that settle at any constants have the exact fit, until rounding hides them" (
  seed: u16,
  decades: [Decades; 2],
  digits: [Digits; 2],
  arrivals: [Arrival; 3],
  is_faded: Bool,
  is_long: Bool,
) {
  var rng = random.new(seed), summary = Summary(era_names), all_rows = List<Row>()
  constants = digits.map(count => F64(10).powi(count) * (rng.float() - 0.5))
  factors = [F64(10).powi(-decades[0]), F64(10).powi(-decades[1]), 1.0]
  weights = [factors[0] * factors[1], factors[1], 1.0]
  repeats = if is_long { 20 } else { 1 }

  // Rows that come with their faded weights can come in any order.
  var eras: List<Int> = [0, 1, 2]
  if not is_faded { rng.shuffle(edit eras) }
  for era in eras {
    rows = era_rows(edit rng, era, constants)
    weighted = faded(rows, weights[era])
    arrivals[era].add(edit summary, repeated(if is_faded { rows } else { weighted }, repeats))
    if is_faded { summary.fade(factors[era]) }
    all_rows += weighted
  }

  var chosen = copy era_names
  rng.shuffle(edit chosen)
  (fit, kept) = kept_part(summary.fit_subset(chosen), era_names)
  expect_same_fit(
    fit,
    exact_fit(era_names, all_rows, kept, repeats: repeats),
    digits: 9,
    floor: 1.0,
  )
  for era, column in [1, 3] {
    if weights[era].sqrt() > 1e-12 * (constants[era].abs() + 1.0) { expect kept.has(column) }
  }
}

type Depth = Int where 0 <= it <= 40

// Only a predictor that settles at 0 can fade this far without being hidden.
test "rows of very different weights can be mixed in any shards and batches" (
  seed: u16,
  decades: [Depth; 2],
  arrivals: [Arrival; 2],
  is_swapped: Bool,
  is_long: Bool,
) {
  var rng = random.new(seed), summary = Summary(era_names)
  eras = List.filled_by(3, era => {
    var rows = faded(era_rows(edit rng, era, [0.0, 0.0]), F64(10).powi(-decades[era..].sum()))
    for edit row in rows {
      if is_swapped { row.values.swap(1, 3) }
    }

    rows
  })

  // Each part has the heaviest rows, and some of the light ones.
  (light, heavy) = (eras[0] + eras[1], repeated(eras[2], if is_long { 16 } else { 1 }))
  cut = 6 * rng.below(3)
  arrivals[0].add(edit summary, light[..cut] + heavy)
  arrivals[1].add(edit summary, light[cut..] + heavy)

  var chosen = copy era_names
  rng.shuffle(edit chosen)
  (fit, kept) = kept_part(summary.fit_subset(chosen), era_names)
  expect kept.size == 3
  expect_same_fit(fit, exact_fit(era_names, light + heavy + heavy, kept), digits: 9, floor: 1.0)
}

test "a flag can settle at the largest float, from the other end of the range" {
  largest = F64.max_value()
  rows = [(-largest, 250.0, 1e-60), (largest, 200.0, 1e-40), (largest, 220.0, 1e-40)]
  var summary = Summary(["flag"])
  for (value, response, weight) in rows {
    each(Arrival.all).add(edit summary, [Row { values: [value], response, weight }])
  }

  expect agrees(coefficient(summary.fit(), "flag"), -20.0 / largest, 13)
}
