test "a missing or infinite value changes only the rejection count" {
  var summary = Summary(["a", "b"])
  expect summary.add([1.0, 2.0], 3.0) == :accepted
  before = copy summary

  var row = [4.0, 5.0, 6.0, 1.0]
  row[each(0..4)] = each(missing, F64.infinity(), -F64.infinity())
  expect summary.add(row[..2], row[2], row[3]) == :rejected(:not_finite)
  expect summary == Summary { ..before, rejected_rows: 1 }
  expect summary.accepted_rows == 1
}

test "a row of weight 0 changes nothing" {
  var summary = Summary(["a"])
  expect summary.add([1.0], 2.0, weight: 0.0) == :weightless
  expect summary == Summary(["a"])
}

test "a row of the wrong size is refused, and isn't counted" {
  var summary = Summary(["a", "b"])
  expect summary.add([1.0], 2.0) fails :wrong_size(WrongSize { expected: 2, given: 1 })
  expect summary == Summary(["a", "b"])
}

test "predictors need different names" {
  expect Summary(["a", "b", "a"]) fails :repeated_predictor("a")
}

test "no row puts a NaN or an infinity in the table" (rows: List<(F64, F64, F64, F64)>) {
  var summary = Summary(["a", "b"])
  for (a, b, response, weight) in rows { _ = summary.add([a, b], response, weight) }
  expect summary.accumulator.table.cells.all(cell => cell.is_finite())
}

test "a problem says what was wrong" {
  expect "{Problem.repeated_predictor("a")}" == "the predictor a is named twice"
  expect "{Problem.unknown_predictor("b")}" == "there is no predictor named b"
  expect "{Problem.wrong_size(WrongSize { expected: 2, given: 3 })}"
    == "expected 2 values, but got 3"
  expect "{Problem.different_models}"
    == "the summaries differ in their predictors or their intercept"
  expect "{Problem.too_many_rows}" == "there would be more rows than an Int can count"
  expect "{Problem.out_of_range}" == "an estimate is too large for a float"
  expect "{BadFactor {}}" == "the factor must be more than 0 and at most 1"
}
