// Repeating a block of rows doesn't change its coefficients. So any change is rounding error, which
// has less chance to cancel out here than in real data.

import random
import rowfit { Fit, Summary }
import /demo/plant

const block_rows = 10_000

pub type Way = one_by_one | in_batches

// Streams that many rows into one summary, and panics unless its fit is the block's.
pub fn check_stream(rows: Size, way: Way) {
  var rng = random.new(1)
  block = plant.read_meters(edit rng, block_rows)
  var once = Summary(plant.columns), stream = Summary(plant.columns)
  add(edit once, block, :one_by_one)

  repeats = rows / block_rows
  start = Clock.monotonic()
  for _ in 0..repeats { add(edit stream, block, way) }
  seconds = (Clock.monotonic() - start).float_seconds()

  if stream.accepted_rows != repeats * once.accepted_rows { panic("accepted rows were miscounted") }
  if stream.rejected_rows != repeats * once.rejected_rows { panic("rejected rows were miscounted") }

  fit = stream.fit(tolerance: 0.0)
  if fit.redundant() != ["outside_fahrenheit"] { panic("the redundant predictor wasn't found") }

  drift = largest_drift(fit, once.fit())
  Console.print("{rows} rows {way.name}: {seconds.to_fixed(1)} s, off by {drift} standard errors")
  if not (drift < 1e-8) { panic("the coefficients have drifted") }
}

fn add(edit summary: Summary, block: plant.Readings, way: Way) {
  match way {
    :in_batches => summary.add_batch(block.values, block.energy, block.weights)
    :one_by_one => for at, energy in block.energy {
      values = block.values[at * plant.columns.size..][..plant.columns.size]
      _ = summary.add(values, energy, block.weights[at])
    }
  }
}

// Measures in the block's standard errors, since one of its coefficients is nearly 0.
fn largest_drift(fit: Fit, block_fit: Fit) -> F64 {
  var largest = 0.0
  for factor in plant.factors {
    found = fit.estimate(factor.name) else panic("a factor is redundant")
    wanted = block_fit.estimate(factor.name) else panic("a factor is redundant")
    error = wanted.standard_error else panic("a standard error is withheld")
    largest = max(largest, (found.coefficient - wanted.coefficient).abs() / error)
  }

  largest
}
