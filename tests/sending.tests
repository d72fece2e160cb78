import bytes
import json
import rowfit { Summary }
import ./arrivals { Format, expect_to_read_back, reread }
import ./helpers {
  Samples, add_as_batch, agrees, doubled, rows_of, sample_names, standard_error, summary_of,
}

test "a summary reads back with the same counts and the very same fit" (
  samples: Samples,
  has_intercept: Bool,
) {
  sent = summary_of(sample_names, samples.map(sample => sample.row()), has_intercept)
  for format in Format.all {
    received = reread(sent, format)
    expect received.accepted_rows == sent.accepted_rows
      and received.rejected_rows == sent.rejected_rows
    expect received.fit() == sent.fit()
  }
}

test "a summary that was read goes on just as the one that was written" (
  earlier: Samples,
  later: Samples,
  has_intercept: Bool,
) {
  var sent = summary_of(sample_names, earlier.map(sample => sample.row()), has_intercept)
  var received = reread(sent, each(Format.all))
  rows = later.map(sample => sample.row())
  add_as_batch(edit sent, rows)
  add_as_batch(edit received, rows)
  expect received.fit() == sent.fit()
}

test "a summary of any floats reads back" (rows: List<(F64, F64, F64, F64)>, has_intercept: Bool) {
  var sent = Summary(["a", "b"], has_intercept)
  for (a, b, response, weight) in rows { _ = sent.add([a, b], response, weight) }
  expect_to_read_back(sent)
}

test "a summary of the largest values reads back, however many rows it has" {
  sent = doubled(summary_of(["a"], rows_of([[1e290, -1e290]])), each(0, 10, 62))
  expect reread(sent, :in_bytes).fit() == sent.fit()
}

pub const without_means = """
  \{"predictors":["a"],"has_intercept":false,"accepted_rows":2,"rejected_rows":1,"cells":[2,6,1],
  "carries":[1e-16,0,0]}
  """.replace("\n", "")

test "a summary that no rows could have made is refused" {
  (sound, damaged) = each(
    ("[2,6,1]", "[2,6]"),
    ("[2,6,1]", `[2,"NaN",1]`),
    ("[2,6,1]", "[2,1e308,1]"),
    ("[2,6,1]", "[2,3e290,1]"),
    ("[2,6,1]", "[-2,6,1]"),
    ("[2,6,1]", "[0,6,1]"),
    ("[1e-16,0,0]", "[1e-16,0]"),
    ("[1e-16,0,0]", `[0,"NaN",0]`),
    ("[1e-16,0,0]", "[-5e-16,0,0]"),
    (`"accepted_rows":2`, `"accepted_rows":1`),
    (`"accepted_rows":2`, `"accepted_rows":-2`),
    (`"accepted_rows":2`, `"accepted_rows":9223372036854775807`),
    (`"rejected_rows":1`, `"rejected_rows":-1`),
    ("false", "true"),
  )

  expect json.try_decode<Summary>(without_means.replace(sound, damaged)) is none
}

test "a damaged count is read, and gives wrong standard errors" {
  damaged = json.decode<Summary>(without_means.replace(`"accepted_rows":2`, `"accepted_rows":101`))
  expect standard_error(json.decode<Summary>(without_means).fit(), "a") == 0.5
  expect agrees(standard_error(damaged.fit(), "a"), 0.05, 14)
}

test "a summary that names a predictor twice is refused" {
  text = json.encode(Summary(["a", "b"]))
  expect json.try_decode<Summary>(text) is not none
  expect json.try_decode<Summary>(text.replace(`"b"`, `"a"`)) is none
}

test "a summary is written in no more bytes after many rows" {
  var summary = Summary(["a", "b"])
  empty_size = bytes.encode(summary).size
  for at in 0..1000 { _ = summary.add([F64(at), F64(at % 7)], F64(at % 5)) }

  // The count takes two more.
  expect bytes.encode(summary).size == empty_size + 2
}

// The rows are (20, 249) and (22, 251), each of weight 2.
pub const with_means = """
  \{"predictors":["a"],"has_intercept":true,"accepted_rows":2,"rejected_rows":0,
  "cells":[2,42,500,2,2,0],"means":\{"root_weight":2,"carry":0,"columns":[
  \{"origin":20,"offset":2,"carry":0,"share":0.5},
  \{"origin":249,"offset":2,"carry":0,"share":0.5}]}}
  """

test "means that no rows could have made are refused" {
  (sound, damaged) = each(
    (`{"origin":20,"offset":2,"carry":0,"share":0.5},`, ""),
    (`"root_weight":2`, `"root_weight":-2`),
    (`"root_weight":2`, `"root_weight":1e300`),
    (`"carry":0,"columns"`, `"carry":-2,"columns"`),
    (`"origin":20`, `"origin":"NaN"`),
    (`"origin":20`, `"origin":1e300`),
    (`"offset":2`, `"offset":-1e300`),
    (`"carry":0,"share"`, `"carry":1e300,"share"`),
    ("0.5", "-0.5"),
    ("0.5", "1.5"),
  )

  expect json.try_decode<Summary>(with_means.replace(sound, damaged)) is none
}
