// Sizes that generated inputs don't reach.

import bytes
import json
import rowfit { Summary }
import ./helpers { Row, doubled, expect_same_fit, sample_names, summary_of }
import ./model { exact_fit }

// The third predictor is redundant.
const block: List<Row> = List.filled_by(11, at => Row {
  values: [F64(at), F64(at * at % 7), F64(2 * at + 1), F64(at % 3)],
  response: F64(at * at * at % 13),
  weight: F64(1 + at % 4) / 3.0,
})

test "billions of rows have the exact fit, with its standard errors" {
  doublings = each(14, 27, 40, 55)
  summary = doubled(summary_of(sample_names, block), doublings)
  for chosen in [[0, 1, 2, 3], [3, 2, 1, 0]] {
    exact = exact_fit(sample_names, block, chosen, repeats: 1 << doublings)
    expect_same_fit(summary.fit_subset(chosen.map(at => sample_names[at])), exact, digits: 12)
  }
}

// Each shard has some rows that have settled, and some that are recent.
test "long shards lose no rows when they're sent and merged" {
  shard = summary_of(sample_names, List.filled(7000, block).flat_map(rows => rows))
  var merged = copy shard
  merged.merge(shard)
  merged.merge(bytes.try_decode<Summary>(bytes.encode(shard)) else panic("it wasn't read back"))
  merged.merge(json.decode<Summary>(json.encode(shard)))
  exact = exact_fit(sample_names, block, [0, 1, 2, 3], repeats: 4 * 7000)
  expect_same_fit(merged.fit(), exact, digits: 11)
}
