// The ways in which rows can reach a summary. All of them should give the same fit.

import bytes
import json
import rowfit { Summary }
import ./helpers { Row, add_as_batch, summary_of }

// Rows that are merged come as one shard, or else each as a shard of its own. Either the summary
// takes the shard in, or it's merged into the shard.
pub type Arrival =
  | one_by_one
  | in_a_batch
  | merged_in
  | merged_into
  | each_merged_in
  | each_merged_into
  | saved_around_each

pub fn Arrival.is_merged(self) -> Bool {
  self is :merged_in | :merged_into | :each_merged_in | :each_merged_into
}

// Each shard is faded by `shard_factor` before it's merged.
pub fn Arrival.add(self, edit summary: Summary, rows: [Row], shard_factor: F64 = 1.0) {
  match self {
    :one_by_one => for row in rows { _ = summary.add(row.values, row.response, row.weight) }
    :in_a_batch => add_as_batch(edit summary, rows)
    :merged_in | :merged_into => {
      var shard = summary_of(summary.predictors, rows, summary.has_intercept)
      shard.fade(shard_factor)
      if self == :merged_into { swap(edit summary, edit shard) }
      summary.merge(shard)
    }
    :each_merged_in => for row in rows { Arrival.merged_in.add(edit summary, [row], shard_factor) }
    :each_merged_into => for row in rows {
      Arrival.merged_into.add(edit summary, [row], shard_factor)
    }
    :saved_around_each => {
      summary = reread_both_ways(summary)
      for row in rows {
        _ = summary.add(row.values, row.response, row.weight)
        summary = reread_both_ways(summary)
      }
    }
  }
}

pub fn Arrival.summary_of(self, names: [Text], rows: [Row]) -> Summary {
  var summary = Summary(names)
  @add(edit summary, rows)
  summary
}

pub type Format = in_bytes | in_json

// Saves a summary and reads it back.
pub fn reread(summary: Summary, format: Format) -> Summary {
  read_back = match format {
    :in_bytes => bytes.try_decode<Summary>(bytes.encode(summary))
    :in_json => json.try_decode<Summary>(json.encode(summary))
  }

  read_back else panic("it wasn't read back")
}

fn reread_both_ways(summary: Summary) -> Summary { reread(reread(summary, :in_bytes), :in_json) }

pub fn expect_to_read_back(summary: Summary) {
  for format in Format.all {
    expect bytes.encode(reread(summary, format)) == bytes.encode(summary)
  }
}

// Merges two shards, of which one was saved as JSON and the other as bytes.
pub fn from_saved_shards(names: [Text], rows: [Row], cut: Int) -> Summary {
  var merged = reread(summary_of(names, rows[..cut]), :in_json)
  merged.merge(reread(summary_of(names, rows[cut..]), :in_bytes))
  merged
}
