// Repeating a block of rows doesn't change its coefficients or its R squared, and changes the rest
// of its fit by known factors. So any other change is rounding error, which has less chance to
// cancel out here than in real data. That also holds if the stream is faded before each row.

import random
import rowfit { Estimate, Fit, Summary }
import /demo/plant

const block_rows = 10_000

pub type Way = one_by_one | in_batches | fading

// Streams that many rows into one summary, and panics unless its fit follows from the block's.
pub fn check_stream(rows: Size, way: Way) {
  var rng = random.new(1)
  block = plant.read_meters(edit rng, block_rows)
  var once = Summary(plant.columns), stream = Summary(plant.columns)

  // By the end of a fading stream, its first row has about a third of its weight.
  factor = 1.0 - 1.0 / F64(rows)
  add(edit once, block, if way == :fading { :fading } else { :one_by_one }, factor)

  repeats = rows / block_rows
  start = Clock.monotonic()
  for _ in 0..repeats { add(edit stream, block, way, factor) }
  seconds = (Clock.monotonic() - start).float_seconds()

  if stream.accepted_rows != repeats * once.accepted_rows { panic("accepted rows were miscounted") }
  if stream.rejected_rows != repeats * once.rejected_rows { panic("rejected rows were miscounted") }

  fit = stream.fit(tolerance: 0.0)
  if fit.redundant() != ["outside_fahrenheit"] { panic("the redundant predictor wasn't found") }

  block_fit = once.fit()
  drift = largest_drift(fit, block_fit)
  Console.print("{rows} rows {way.name}: {seconds.to_fixed(1)} s, off by {drift} standard errors")
  if not (drift < 1e-8) { panic("the coefficients have drifted") }

  // The intercept is fitted, and so is each factor.
  spare_rows = stream.accepted_rows - 1 - plant.factors.size
  if fit.degrees_of_freedom != spare_rows { panic("the degrees of freedom were miscounted") }

  growth = if way == :fading { faded_blocks(repeats, factor) } else { F64(repeats) }
  check_errors(fit, block_fit, growth)
  check_savings(stream, once, growth)
}

// Returns the weight of that many blocks, as a multiple of the last one's. It's a geometric sum.
fn faded_blocks(repeats: Int, factor: F64) -> F64 {
  rate = F64(block_rows) * factor.ln()
  (F64(repeats) * rate).expm1() / rate.expm1()
}

// The stream is tried as the period, and then as the baseline. The later rows use a tenth less.
fn check_savings(stream: Summary, once: Summary, growth: F64) {
  var rng = random.new(2), later = Summary(plant.columns)
  readings = plant.read_meters(edit rng, block_rows)
  add(
    edit later,
    plant.Readings { ..readings, energy: readings.energy.map(used => 0.9 * used) },
    :in_batches,
  )

  (long, short) = (later.baseline().compare(stream), later.baseline().compare(once))
  check("the actual total", long.actual_total, short.actual_total, growth)
  check("the period's saving", long.saving, short.saving, growth)

  from_stream = stream.baseline().compare(later)
  check("the baseline's saving", from_stream.saving, once.baseline().compare(later).saving, 1.0)
  if not (long.strayed + from_stream.strayed).is_empty() {
    panic("a relation that was kept has strayed")
  }

  var row = copy readings.values[..plant.columns.size]
  row[plant.factors.size] += 1e-9
  if stream.baseline().predict(row).strayed != ["outside_fahrenheit"] {
    panic("a broken relation wasn't named")
  }
}

// The stream's weight is `growth` times the block's.
fn check_errors(fit: Fit, block_fit: Fit, growth: F64) {
  shrinkage = (F64(block_fit.degrees_of_freedom) / F64(fit.degrees_of_freedom)).sqrt()
  block_estimates = estimates_of(block_fit)
  for at, estimate in estimates_of(fit) {
    check(
      "a standard error",
      estimate.standard_error,
      block_estimates[at].standard_error,
      shrinkage,
    )
  }

  check(
    "the sum of squares",
    fit.residual_sum_of_squares,
    block_fit.residual_sum_of_squares,
    growth,
  )
  check(
    "the residual standard error",
    fit.residual_standard_error,
    block_fit.residual_standard_error,
    shrinkage * growth.sqrt(),
  )
  check("R squared", fit.r_squared, block_fit.r_squared, 1.0)
}

// Panics unless the stream's number is the block's times the factor, to 10 digits.
fn check(name: Str, of_stream: F64?, of_block: F64?, factor: F64) {
  found = of_stream else panic("{name} is withheld")
  wanted = factor * (of_block else panic("{name} is withheld from the block"))
  if not found.is_near(wanted, 1e-10 * wanted.abs()) {
    panic("{name} is {found}, and not {wanted}")
  }
}

fn estimates_of(fit: Fit) -> List<Estimate> {
  all = [fit.intercept] + fit.terms[..plant.factors.size].map(term => term.estimate)
  all.map(estimate => estimate else panic("a coefficient is missing"))
}

fn add(edit summary: Summary, block: plant.Readings, way: Way, factor: F64 = 1.0) {
  match way {
    :in_batches => summary.add_batch(block.values, block.energy, block.weights)
    :one_by_one | :fading => for at, energy in block.energy {
      if way == :fading { summary.fade(factor) }
      values = block.values[at * plant.columns.size..][..plant.columns.size]
      _ = summary.add(values, energy, block.weights[at])
    }
  }
}

// Measures in the block's standard errors, since one of its coefficients is nearly 0.
fn largest_drift(fit: Fit, block_fit: Fit) -> F64 {
  var largest = 0.0
  block_estimates = estimates_of(block_fit)
  for at, found in estimates_of(fit) {
    wanted = block_estimates[at]
    error = wanted.standard_error else panic("a standard error is withheld")
    largest = max(largest, (found.coefficient - wanted.coefficient).abs() / error)
  }

  largest
}
