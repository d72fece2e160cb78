// Explains a plant's energy use from a dozen factors. Its one argument is the number of rows.

import parallel
import random
import rowfit { Estimate, Fit, Summary }
import ./plant

const shard_count = 4
const batch_rows = 16_384

fn main() -> u8 {
  rows = row_count() else {
    Log.line("usage: demo [ROWS]")
    return 2
  }

  summary = summarize(rows)
  Console.print("{summary.accepted_rows} rows accepted, {summary.rejected_rows} rejected")
  show("All factors", summary.fit())
  show("Output and weather alone", summary.fit_subset(["tonnes_made", "outside_celsius"]))
  0
}

fn row_count() -> Size? {
  match Env.args() {
    [] => 1_000_000
    [count] => Size.of(try count.to_int())
    else => none
  }
}

// Each shard is summarized on a core of its own, and then they're merged.
pub fn summarize(rows: Size) -> Summary {
  shards =
    parallel.filled_by(shard_count, shard => summarize_shard(shard, (rows + shard) / shard_count))
  var summary = Summary(plant.columns)
  for shard in shards { summary.merge(shard) }
  summary
}

fn summarize_shard(shard: Int, rows: Size) -> Summary {
  var summary = Summary(plant.columns), rng = random.stream(1, shard)
  for done in 0..rows by batch_rows {
    readings = plant.read_meters(edit rng, min(batch_rows, rows - done))
    summary.add_batch(readings.values, readings.energy, readings.weights)
  }

  summary
}

fn show(title: Str, fit: Fit) {
  Console.print("\n{title}")
  if fit.intercept is some(estimate) { Console.print(line("(intercept)", estimate)) }
  for term in fit.terms {
    if term.estimate is some(estimate) { Console.print(line(term.name, estimate)) }
  }

  for name in fit.redundant() { Console.print("  {name} is redundant") }
  if fit.r_squared is some(share) { Console.print("  R squared is {share.to_fixed(4)}") }
}

fn line(name: Str, estimate: Estimate) -> Text {
  error = if estimate.standard_error is some(size) { " ± {size.to_fixed(6)}" } else { "" }
  "  {name.pad_end(16)}{estimate.coefficient.to_fixed(6).pad_start(13)}{error}"
}
