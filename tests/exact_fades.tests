// Compares faded summaries with least squares in exact fractions, on rows with the faded weights.

import random
import rowfit { Summary }
import ./arrivals { Arrival, reread }
import ./helpers { Row, Sample, Subset, expect_same_fit, line, line_rows, sample_names, summary_of }
import ./model { accepted, exact_fit, faded }

type Tenths = Int where 1 <= it <= 10
type Few = List<Sample> where it.size <= 4

// Some rows arrive, and then the summary is faded. A shard is faded before it's merged as well.
data Step { samples: Few, arrival: Arrival, shard_factor: Tenths, factor: Tenths, is_saved: Bool }

type Steps = List<Step> where it.size <= 6

// Returns the step's rows, with the weights that they arrived with.
fn Step.arrive(self, edit summary: Summary) -> List<Row> {
  rows = @samples.map(sample => sample.row())
  factor = F64(@shard_factor) / 10.0
  @arrival.add(edit summary, rows, factor)
  if @arrival.is_merged() { faded(rows, factor) } else { rows }
}

test "rows, merges and fades in any order give the exact fit of any subset" (
  steps: Steps,
  subset: Subset,
  has_intercept: Bool,
) {
  var summary = Summary(sample_names, has_intercept), rows = List<Row>()
  for step in steps {
    rows = faded(rows + step.arrive(edit summary), F64(step.factor) / 10.0)
    summary.fade(F64(step.factor) / 10.0)
    if step.is_saved { summary = reread(summary, :in_bytes) }
  }

  expect summary.accepted_rows == accepted(rows).size
  expect summary.rejected_rows == summary_of(sample_names, rows).rejected_rows

  tolerance = each(0.0, 0.4567891)
  fit = summary.fit_subset(subset.names(), tolerance)
  exact = exact_fit(sample_names, rows, subset.positions(), has_intercept, tolerance: tolerance)
  expect_same_fit(fit, exact, digits: 10, floor: 1.0)
}

// The roots of these aren't floats, and the nearest ones would be off the same way every time.
test "the factors of many fades multiply to the last digits" {
  factor = each(F64(1).nextafter(0.0), 1.0 - 3e-15, 1.0 - 1e-9, 0.999_9)
  count = 100_000
  var summary = line()
  for _ in 0..count { summary.fade(factor) }

  exact = exact_fit(["x"], faded(line_rows, (F64(count) * factor.ln()).exp()), [0])
  expect_same_fit(summary.fit(), exact, digits: 14)
}

fn timed_row(edit rng: random.Rng) -> Row {
  elapsed = F64(rng.below(86_400))
  Row { values: [rng.float(), 1.8e9 + elapsed, elapsed, 7.0], response: 20.0 }
}

// A fade that rounded each cell its own way would bend the relations that the next row keeps.
test "many fades with no rows between them don't make up variation" {
  (factor, count) = each((1.0 - 1e-15, 100_000), (1.0 - 1e-9, 100_000), (0.99, 50_000), (0.5, 900))
  var rng = random.new(1)
  var summary = summary_of(sample_names, List.filled_by(6, _ => timed_row(edit rng)))
  for _ in 0..count { summary.fade(factor) }

  row = timed_row(edit rng)
  _ = summary.add(row.values, row.response, weight: factor.powi(count))
  fit = summary.fit(tolerance: 0.0)
  expect fit.redundant() == ["c", "d"] and fit.r_squared is none
  expect summary.baseline().predict([0.5, 1.8e9 + 1e15, 1e15, 7.0]).strayed.is_empty()
}
