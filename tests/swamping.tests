// A settled predictor is swamped when the others' rounding error outweighs what its rows left.

import random { Rng }
import rowfit { Summary }
import ./arrivals { Arrival, reread }
import ./helpers {
  Row, add_as_batch, coefficient, expect_estimate, expect_same_fit, intercept, rounds_to,
  summary_of,
}
import ./model { exact_fit, faded }
import ./settled_rows { kept_part }

const names: List<Text> = ["x", "z", "flag"]

// The flag varies only in the first run, whose rows are very light. In the second, x explains z.
fn three_runs(sizes: [Size; 3]) -> List<List<Row>> {
  List.filled_by(3, run => {
    List.filled_by(sizes[run], at => {
      n = sizes[..run].sum() + at
      x = F64(n % 5)
      z = if run == 1 { 2.0 * x + 3.0 } else { F64(n % 3) }
      (flag, weight) = if run == 0 { (F64(1 + n % 2), 1e-60) } else { (0.0, 1.0) }
      Row { values: [x, z, flag], response: 100.0 + 40.0 * flag + F64(n % 7), weight }
    })
  })
}

test "a batch whose weights are far apart keeps the coefficient of a flag in its light rows" {
  var summary = Summary(names)
  add_as_batch(edit summary, three_runs([50, 100, 20]).flat_map(run => run))
  fit = summary.fit()
  expect fit.redundant().is_empty() and rounds_to(coefficient(fit, "flag"), "39.9992")
  expect_estimate(fit.intercept, "102.992", "0.314967")
}

fn swamped_by_a_shard() -> Summary {
  runs = three_runs([20, 20, 20])
  var summary = summary_of(names, runs[0])
  for run in runs[1..] { summary.merge(summary_of(names, run)) }
  summary
}

test "a flag that one shard has swamped is still redundant after the next" {
  fit = swamped_by_a_shard().fit()
  expect fit.redundant() == ["flag"] and fit.degrees_of_freedom == 57
  expect_estimate(fit.intercept, "102.971", "0.488945")
  expect rounds_to(coefficient(fit, "x"), "-0.0775901")
  expect rounds_to(coefficient(fit, "z"), "0.0272495")
}

test "a swamped flag strays when it comes back, and is fitted again, even if it was saved" {
  swamped = swamped_by_a_shard()
  var summary = each(swamped, reread(swamped, :in_bytes), reread(swamped, :in_json))
  baseline = summary.baseline()
  (off, on) = (baseline.predict([2.0, 1.0, 0.0]), baseline.predict([2.0, 1.0, 1.0]))
  expect rounds_to(off.expected, "102.843") and on.expected == off.expected
  expect off.strayed.is_empty() and on.strayed == ["flag"]

  _ = summary.add([2.0, 1.0, 1.0], 150.0)
  expect summary.fit().redundant().is_empty()
  expect_estimate(summary.fit().estimate("flag"), "47.1574", "1.72514")
}

type Faintness = Int where 26 <= it <= 200

// x and z have so few values that a few rows often lie on one line. The later ones may all do so.
fn coarse_rows(edit rng: Rng, count: Size, is_earlier: Bool, is_tied: Bool) -> List<Row> {
  List.filled_by(count, at => {
    x = F64(rng.below(3))
    z = if is_tied { 2.0 * x + 3.0 } else { F64(rng.below(3)) }
    flag = if is_earlier { F64(1 + at % 2) } else { 0.0 }
    Row { values: [x, z, flag], response: 100.0 + 40.0 * flag + 20.0 * rng.float() }
  })
}

test "a settled predictor is right or redundant while others fall into a relation" (
  seed: u16,
  decades: Faintness,
  arrival: Arrival,
  is_always_tied: Bool,
  is_together: Bool,
) {
  var rng = random.new(seed)
  earlier = faded(coarse_rows(edit rng, 12, true, false), F64(10).powi(-decades))
  later = coarse_rows(edit rng, 4, false, true) + coarse_rows(edit rng, 96, false, is_always_tied)

  // The flag can come anywhere in the summary, and anywhere in the fit.
  var order: List<Int> = [0, 1, 2], chosen: List<Text> = ["x", "z", "flag"]
  rng.shuffle(edit order)
  columns = order.map(at => chosen[at])
  rows = (earlier + later).map(row => Row { ..row, values: order.map(at => row.values[at]) })
  rng.shuffle(edit chosen)

  cut = if is_together { 0 } else { earlier.size }
  var summary = summary_of(columns, rows[..cut])
  arrival.add(edit summary, rows[cut..])
  (fit, kept) = kept_part(summary.fit_subset(chosen), columns)
  expect_same_fit(fit, exact_fit(columns, rows, kept), digits: 4, floor: 1.0)
}

test "a shift that stopped long ago has no wrong coefficient, when two others share its hours" {
  var summary = Summary(["day", "evening", "night"]), rng = random.new(1)
  for at in 0..1500 {
    shift = at % if at < 100 { 3 } else { 2 }
    summary.fade(0.9)
    _ = summary.add(
      List.filled_by(3, column => F64(Int(column == shift))),
      100.0 + 40.0 * F64(shift) + if at < 100 { 0.0 } else { rng.normal() },
    )

    // Every night had 180.
    fit = summary.fit_subset(["evening", "night"])
    if at >= 100 and fit.estimate("night") is some(night) {
      expect (intercept(fit) + night.coefficient).is_near(180.0, 1e-4)
    }
  }
}
