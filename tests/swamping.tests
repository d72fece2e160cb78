// A settled predictor is swamped when the others' rounding error outweighs what its rows left.

import rowfit { Summary }
import ./arrivals { reread }
import ./helpers { Row, add_as_batch, coefficient, expect_estimate, rounds_to, summary_of }

const names: List<Text> = ["x", "z", "flag"]

// The flag varies only in the first run, whose rows are very light. In the second, x explains z.
fn three_runs(sizes: [Size; 3]) -> List<List<Row>> {
  List.filled_by(3, run => {
    List.filled_by(sizes[run], at => {
      n = sizes[..run].sum() + at
      x = F64(n % 5)
      z = if run == 1 { 2.0 * x + 3.0 } else { F64(n % 3) }
      (flag, weight) = if run == 0 { (F64(1 + n % 2), 1e-60) } else { (0.0, 1.0) }
      Row { values: [x, z, flag], response: 100.0 + 40.0 * flag + F64(n % 7), weight }
    })
  })
}

test "a batch whose weights are far apart keeps the coefficient of a flag in its light rows" {
  var summary = Summary(names)
  add_as_batch(edit summary, three_runs([50, 100, 20]).flat_map(run => run))
  fit = summary.fit()
  expect fit.redundant().is_empty() and rounds_to(coefficient(fit, "flag"), "39.9992")
  expect_estimate(fit.intercept, "102.992", "0.314967")
}

fn swamped_by_a_shard() -> Summary {
  runs = three_runs([20, 20, 20])
  var summary = summary_of(names, runs[0])
  for run in runs[1..] { summary.merge(summary_of(names, run)) }
  summary
}

test "a flag that one shard has swamped is still redundant after the next" {
  fit = swamped_by_a_shard().fit()
  expect fit.redundant() == ["flag"] and fit.degrees_of_freedom == 57
  expect_estimate(fit.intercept, "102.971", "0.488945")
  expect rounds_to(coefficient(fit, "x"), "-0.0775901")
  expect rounds_to(coefficient(fit, "z"), "0.0272495")
}

test "a swamped flag strays when it comes back, and is fitted again, even if it was saved" {
  swamped = swamped_by_a_shard()
  var summary = each(swamped, reread(swamped, :in_bytes), reread(swamped, :in_json))
  baseline = summary.baseline()
  (off, on) = (baseline.predict([2.0, 1.0, 0.0]), baseline.predict([2.0, 1.0, 1.0]))
  expect rounds_to(off.expected, "102.843") and on.expected == off.expected
  expect off.strayed.is_empty() and on.strayed == ["flag"]

  _ = summary.add([2.0, 1.0, 1.0], 150.0)
  expect summary.fit().redundant().is_empty()
  expect_estimate(summary.fit().estimate("flag"), "47.1574", "1.72514")
}
