// The ways in which rows can reach a summary. All of them should give the same fit.

import bytes
import json
import rowfit { Summary }
import ./helpers { Row, summary_of }

pub type Format = in_bytes | in_json

// Saves a summary and reads it back.
pub fn reread(summary: Summary, format: Format) -> Summary {
  read_back = match format {
    :in_bytes => bytes.try_decode<Summary>(bytes.encode(summary))
    :in_json => json.try_decode<Summary>(json.encode(summary))
  }

  read_back else panic("it wasn't read back")
}

pub fn expect_to_read_back(summary: Summary) {
  for format in Format.all {
    expect bytes.encode(reread(summary, format)) == bytes.encode(summary)
  }
}

// Merges two shards, of which one was saved as JSON and the other as bytes.
pub fn from_saved_shards(names: [Text], rows: [Row], cut: Int) -> Summary {
  var merged = reread(summary_of(names, rows[..cut]), :in_json)
  merged.merge(reread(summary_of(names, rows[cut..]), :in_bytes))
  merged
}
