// Sizes that generated inputs don't reach.

import rowfit { Summary }
import ./arrivals { reread }
import ./helpers {
  Row, add_as_batch, agrees, coefficient, doubled, expect_same_fit, intercept, sample_names,
  standard_error, summary_of,
}
import ./model { exact_fit }

// The third predictor is redundant.
const block: List<Row> = List.filled_by(11, at => Row {
  values: [F64(at), F64(at * at % 7), F64(2 * at + 1), F64(at % 3)],
  response: F64(at * at * at % 13),
  weight: F64(1 + at % 4) / 3.0,
})

test "billions of rows have the exact fit, with its standard errors" {
  doublings = each(14, 27, 40, 55)
  summary = doubled(summary_of(sample_names, block), doublings)
  for chosen in [[0, 1, 2, 3], [3, 2, 1, 0]] {
    exact = exact_fit(sample_names, block, chosen, repeats: 1 << doublings)
    expect_same_fit(summary.fit_subset(chosen.map(at => sample_names[at])), exact, digits: 12)
  }
}

test "long shards lose no rows when they're sent and merged" {
  shard = summary_of(sample_names, List.filled(7000, block).flat_map(rows => rows))
  var merged = copy shard
  merged.merge(shard)
  merged.merge(reread(shard, :in_bytes))
  merged.merge(reread(shard, :in_json))
  exact = exact_fit(sample_names, block, [0, 1, 2, 3], repeats: 4 * 7000)
  expect_same_fit(merged.fit(), exact, digits: 11)
}

// The columns of a Hadamard matrix hold 1 and -1, and are at right angles to each other.
fn hadamard(row: Int, column: Int) -> F64 {
  if (row & column).count_ones() % 2 == 0 { 1.0 } else { -1.0 }
}

// Predictor n is the sum of the first n of those columns, and the noise is one more. So its
// coefficient is the difference of two independent ones, or just one for the last predictor.
test "many predictors have the fit that is worked out by hand" {
  // A batch of 98 is the widest that is folded in lanes.
  width = each(30, 98, 99, 130)
  count = 2048
  names = List.filled_by(width, at => "sum of {at + 1}")
  rows = List.filled_by(count, at => {
    var values = List<F64>(), sum = 0.0, response = 5.0 + hadamard(at, count - 1)
    for column in 1..=width {
      sum += hadamard(at, column)
      values.push(sum)
      response += F64(column) * sum
    }

    Row { values, response }
  })

  var batched = Summary(names)
  add_as_batch(edit batched, rows)
  variance = 1.0 / F64(count - width - 1)
  for fit in [summary_of(names, rows).fit(), batched.fit()] {
    expect agrees(intercept(fit), 5.0, 9) and agrees(fit.residual_sum_of_squares, F64(count), 9)
    for at, name in names {
      expect agrees(coefficient(fit, name), F64(at + 1), 9)
      parts = if at == width - 1 { 1.0 } else { 2.0 }
      expect agrees(standard_error(fit, name), (parts * variance).sqrt(), 9)
    }
  }
}
