// Rounding error mustn't build up, whatever the weights and however the rows reach a summary.

import random
import rowfit { Summary }
import ./arrivals { reread }
import ./helpers { Row, add_as_batch, agrees, doubled, intercept }

type Way = one_by_one | in_one_batch | as_shards | into_each_shard | saved_after_each | faded

const names: List<Text> = ["time", "elapsed", "constant"]

fn summarize(rows: [Row], way: Way) -> Summary {
  var summary = Summary(names)
  match way {
    :one_by_one => for row in rows { add(edit summary, row) }
    :in_one_batch => add_as_batch(edit summary, rows)
    :as_shards => for row in rows { summary.merge(shard_of(row)) }
    :into_each_shard => for row in rows {
      so_far = replace(edit summary, shard_of(row))
      summary.merge(so_far)
    }
    :saved_after_each => for row in rows {
      add(edit summary, row)
      summary = reread(summary, :in_bytes)
    }
    :faded => for row in rows {
      summary.fade(0.999_999)
      add(edit summary, row)
    }
  }

  summary
}

fn add(edit summary: Summary, row: Row) { _ = summary.add(row.values, row.response, row.weight) }

fn shard_of(row: Row) -> Summary {
  var shard = Summary(names)
  add(edit shard, row)
  shard
}

// Runs of one weight, each after a row that is up to 1e14 times as heavy. Only the time says
// anything, and the response is always `level`.
fn uneven_rows(edit rng: random.Rng, level: F64) -> List<Row> {
  var weights = List<F64>()
  for _ in 0..3 {
    light = 0.1 + rng.float()
    weights.push(light * F64(10).pow(14.0 * rng.float()))
    weights.grow_by(rng.below(1000), light)
  }

  weights.map(weight => {
    elapsed = F64(rng.below(86_400))
    Row { values: [1.8e9 + elapsed, elapsed, 7.0], response: level, weight }
  })
}

test "what doesn't vary in the rows doesn't vary in their summary" (seed: u16) {
  var rng = random.new(seed)
  level = 100.0 * rng.float()
  summary = summarize(uneven_rows(edit rng, level), each(Way.all))
  expect agrees(intercept(summary.fit_subset([])), level, 14)

  fit = summary.fit(tolerance: 0.0)
  expect fit.redundant() == ["elapsed", "constant"]
  expect fit.r_squared is none
}

test "a relation that uneven rows keep doesn't stray, and one that they break does" (
  seed: u16,
  ways: [Way; 2],
) {
  var rng = random.new(seed)
  baseline = summarize(uneven_rows(edit rng, 1.0), ways[0]).baseline(tolerance: 0.0)
  later = uneven_rows(edit rng, 1.0)
  expect baseline.compare(summarize(later, ways[1])).strayed.is_empty()
  expect baseline.predict([1.8e9 + 1e15, 1e15, 7.0]).strayed.is_empty()

  moved = later.map(row => Row { ..row, values: [row.values[0], row.values[1], 7.001] })
  expect baseline.compare(summarize(moved, ways[1])).strayed == ["constant"]
}

type Count = Int where 1 <= it <= 200
type Doublings = Int where 0 <= it <= 54
type Bits = Int where 0 <= it <= 52

// The offsets are whole numbers of up to 52 bits, so nothing is rounded before it's added.
fn explained_rows(edit rng: random.Rng, count: Count, bits: Bits) -> List<Row> {
  offsets = List.filled_by(3, _ => F64(rng.between(-(1 << bits), 1 << bits)))
  List.filled_by(count, _ => {
    elapsed = F64(rng.below(86_400))
    Row {
      values: [offsets[0] + elapsed, offsets[1] - 3.0 * elapsed, offsets[2]],
      response: rng.float(),
      weight: F64(10).pow(6.0 * rng.float()),
    }
  })
}

// A spread that is all rounding error gets no help from the tolerance.
test "a predictor that is explained exactly is redundant, with any offset" (
  seed: u16,
  count: Count,
  bits: Bits,
  doublings: Doublings,
  way: Way,
) {
  var rng = random.new(seed)
  summary = doubled(summarize(explained_rows(edit rng, count, bits), way), doublings)
  for tolerance in [0.0, rowfit.default_tolerance, 0.99] {
    redundant = summary.fit(tolerance).redundant()
    expect redundant.has("constant")

    // A large offset can hide the time, which is then no longer there to explain anything.
    expect redundant.has("elapsed") or (bits > 24 and redundant.has("time"))
  }
}
