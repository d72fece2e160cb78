// Summaries that earlier builds wrote. One without means doesn't say how far its predictors had
// settled, and one without carries has lost what was rounded off its cells.

import bytes
import codec
import json
import rowfit { Summary }
import ./arrivals { Arrival }
import ./helpers {
  Row, Samples, agrees, coefficient, expect_estimate, expect_same_fit, line_rows, rounds_to,
  rows_of, sample_names, summary_of,
}
import ./model { exact_fit }
import ./sending { with_means, without_means }
import ./tolerance { expect_six_tenths_unexplained }

// Returns a summary as an earlier build would have written it.
fn reread_without_means(summary: Summary) -> Summary {
  json.decode<Summary>(json.encode(summary).cut_text(`,"means"`).0 + "}")
}

// The flag has been 0 for 2,071 rows, with a fade by 0.5 before each. The build that wrote these
// couldn't fit them.
const with_intercept = """
  \{"predictors":["x","flag"],"has_intercept":true,"accepted_rows":2171,"rejected_rows":0,
  "cells":[1.414213562373095,3.5745082954469565,0,337.858642554609,3.7931839892746506,0,
  42.53386603272568,2.716154612436e-312,9.94110207621e-311,8.527974956095036],
  "carries":[5.551115123125783e-17,2.220446049250313e-16,0,2.842170943040401e-14,0,0,0,0,0,
  -4.996003610813204e-16]}
  """

const without_intercept = """
  \{"predictors":["x","flag"],"has_intercept":false,"accepted_rows":2171,"rejected_rows":0,
  "cells":[5.212039363887102,0,262.66442069159336,2.716154612436e-312,3.63199059402007e-310,
  216.88181244201732],"carries":[-7.699386989523916e-17,0,-2.504533285834106e-14,0,0,0]}
  """

test "a flag that faded away in a summary without means is redundant, until it varies again" {
  (saved, slope) = each((with_intercept, "11.2132"), (without_intercept, "50.3957"))
  var summary = json.decode<Summary>(saved)
  expect summary.fit().redundant() == ["flag"] and rounds_to(coefficient(summary.fit(), "x"), slope)

  _ = summary.add([1.0, 0.0], 222.0)
  expect summary.fit().redundant() == ["flag"]
  _ = summary.add([1.0, 1.0], 262.0)
  expect summary.fit().redundant().is_empty()
}

// The build that wrote this gave the flag 90, where 40 was right.
test "a flag that stopped following its rows in a summary without means is redundant" {
  hex = [
    "86f812e12eab44cc79fc8940cdf106aa4c58e87ab6fb3f0000000000000000de3ae60634107b40af9ed1a79b52a31c",
    "26c7fee32a2c0b1dba6613c07bad51406144666c6167000104f106000000000000a03c000000000000000000000000",
    "0000203d000000000000000000000000000000000000000000000000",
  ].join("")
  saved = codec.from_hex(hex) else panic("it isn't hex")
  summary = bytes.try_decode<Summary>(saved) else panic("it wasn't read")
  expect summary.fit().redundant() == ["flag"]
}

// Values about a mean of 0 look the most like a flag that has faded.
fn line_in(x_unit: F64, response_unit: F64, weight: F64, mean: F64 = 0.0) -> List<Row> {
  line_rows.map(row => Row {
    values: [(row.values[0] - 2.0 + mean) * x_unit],
    response: row.response * response_unit,
    weight,
  })
}

test "a summary without means keeps a predictor that varies, in any units and after more rows" {
  sizes = [1e-100, 1.0, 1e100]
  rows = line_in(each(sizes), each(sizes), each(sizes))
  var whole = summary_of(["x"], rows, each(true, false))
  var read_back = reread_without_means(whole)
  expect read_back.fit() == whole.fit()

  for row in [rows[2], rows[4]] {
    _ = whole.add(row.values, row.response, row.weight)
    _ = read_back.add(row.values, row.response, row.weight)
    expect agrees(coefficient(read_back.fit(), "x"), coefficient(whole.fit(), "x"), 13)
  }
}

test "a summary without means keeps a tiny predictor if its responses are tiny or faded too" {
  (unit, factor) = each((1e-310, 1.0), (1.0, 1e-250))
  var summary = summary_of(["x"], line_in(unit, unit, 1.0), each(true, false))
  for _ in 0..2 { summary.fade(factor) }
  expect agrees(coefficient(reread_without_means(summary).fit(), "x"), 2.2, 11)
}

test "a summary without means refuses a slope that is too large for a float" {
  summary = summary_of(["x"], line_in(1e-90, 1e250, 1.0, mean: 2.0))
  expect reread_without_means(summary).fit() fails :out_of_range
}

test "a summary without means is written back as it came, and can take more rows" {
  var summary = json.decode<Summary>(without_means)
  expect json.encode(summary) == without_means and coefficient(summary.fit(), "a") == 3.0
  _ = summary.add([2.0], 10.0)
  expect summary.accepted_rows == 3 and agrees(coefficient(summary.fit(), "a"), 4.0, 14)
}

test "a summary takes rows and shards alike, whether or not it was written with its means" {
  var summary = json.decode<Summary>(with_means)
  if each(false, true) { summary = reread_without_means(summary) }

  later = rows_of([[22.0, 200.0], [22.0, 200.0], [22.0, 200.0]])
  summary.fade(0.5)
  each(Arrival.all).add(edit summary, later)

  all_rows = rows_of([[20.0, 249.0], [22.0, 251.0]]) + later
  expect_same_fit(summary.fit(), exact_fit(["a"], all_rows, [0]), digits: 13)
}

test "a build that skips the means reads the same fit" (samples: Samples, has_intercept: Bool) {
  sent = summary_of(sample_names, samples.map(sample => sample.row()), has_intercept)
  expect reread_without_means(sent).fit() == sent.fit()
}

test "a summary that was saved without means has its tolerance measured against the spread" {
  saved = """
    \{"predictors":["a","b"],"has_intercept":true,"accepted_rows":4,"rejected_rows":0,
    "cells":[2,2.220446049250313e-16,2000,7.000000000000001,2,7.999999999999848,4,
    5.999999999999834,1.9999999999999911,1.0000000000000182],
    "carries":[5.551115123125783e-17,0,0,0,-5.551115123125783e-17,0,0,-2.220446049250313e-16,0,0]}
    """
  expect_six_tenths_unexplained(json.decode<Summary>(saved))
}

const without_carries = without_means.replace(`,"carries":[1e-16,0,0]`, "")

test "a summary that was written without carries is read" {
  hex = "85f812e12eab44cc79fc89f10300000000000000400000000000001840000000000000f03f614161010002"
  saved = codec.from_hex(hex) else panic("it isn't hex")
  from_bytes = bytes.try_decode<Summary>(saved) else panic("it wasn't read")
  for summary in [from_bytes, json.decode<Summary>(without_carries)] {
    expect json.encode(summary) == without_means.replace("1e-16", "0")
  }
}

// README.md warns of this. The rows all had a weight of 0.3, and a setpoint of 20.
test "a constant can get a coefficient in a summary that was saved without carries" {
  saved = """
    \{"predictors":["tonnes","setpoint"],"has_intercept":true,"accepted_rows":100000,
    "rejected_rows":0,"cells":[173.20508075681587,346.41016151391835,3464.1016151391796,
    48324.21753119235,244.9489742783167,-6.691213818950893e-14,2939.3876913397826,
    2.4858751246902848e-9,-0.006215284810581106,866.0254037621363]}
    """
  summary = json.decode<Summary>(saved)
  expect summary.fit().redundant().is_empty()

  fit = summary.fit_subset(["tonnes"])
  expect_estimate(fit.intercept, "255.000", "0.0273864")
  expect_estimate(fit.estimate("tonnes"), "12.0000", "0.0111805")
}
