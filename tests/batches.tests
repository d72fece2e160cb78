import random
import rowfit { Summary, WrongSize }
import ./helpers { Row, Samples, add_as_batch, expect_same_fit, rows_of, sample_names, summary_of }

fn random_rows(count: Size, width: Size, unit: F64 = 1.0) -> List<Row> {
  var rng = random.new(count)
  List.filled_by(count, _ => Row {
    values: List.filled_by(width, _ => unit * rng.normal()),
    response: rng.normal(),
    weight: 0.5 + rng.float(),
  })
}

test "a batch gives what its rows give one by one" (
  earlier: Samples,
  samples: Samples,
  has_intercept: Bool,
) {
  // The repeats make the batch long enough to be folded in lanes.
  repeats = each(1, 23)
  rows = List.filled(repeats, samples.map(sample => sample.row())).flat_map(part => part)
  earlier_rows = earlier.map(sample => sample.row())
  var batched = summary_of(sample_names, earlier_rows, has_intercept)
  add_as_batch(edit batched, rows)

  plain = summary_of(sample_names, earlier_rows + rows, has_intercept)
  expect batched.accepted_rows == plain.accepted_rows
    and batched.rejected_rows == plain.rejected_rows
  expect_same_fit(batched.fit(), plain.fit(), digits: 10, floor: 1.0)
}

test "no row is lost, however many are left over from the last full vector" {
  rows = random_rows(each(90..=130), 4)
  var batched = Summary(sample_names)
  add_as_batch(edit batched, rows)
  expect_same_fit(batched.fit(), summary_of(sample_names, rows).fit(), digits: 12, floor: 1.0)
}

test "each row of a long batch keeps its own values and weight" {
  rows = random_rows(100_000, 4)
  var weighted = Summary(sample_names), unweighted = Summary(sample_names)
  add_as_batch(edit weighted, rows)
  expect_same_fit(weighted.fit(), summary_of(sample_names, rows).fit(), digits: 12, floor: 1.0)

  unweighted.add_batch(rows.flat_map(row => row.values), rows.map(row => row.response))
  plain = summary_of(sample_names, rows.map(row => Row { ..row, weight: 1.0 }))
  expect_same_fit(unweighted.fit(), plain.fit(), digits: 12, floor: 1.0)
}

test "a batch can hold values whose squares don't fit in a float" {
  rows = random_rows(200, 4, unit: each(1e-290, 1e289))
  var batched = Summary(sample_names)
  add_as_batch(edit batched, rows)
  expect_same_fit(batched.fit(), summary_of(sample_names, rows).fit(), digits: 10)
}

test "a batch with no weights gives each row a weight of 1" {
  var batched = Summary(["a", "b"])
  batched.add_batch([1.0, 2.0, 3.0, 5.0, 0.0, 1.0, 4.0, 4.0], [1.0, 2.0, 3.0, 5.0])
  rows = rows_of([[1.0, 2.0, 1.0], [3.0, 5.0, 2.0], [0.0, 1.0, 3.0], [4.0, 4.0, 5.0]])
  expect batched.fit() == summary_of(["a", "b"], rows).fit()
}

test "a batch of bad rows changes only the rejection count" {
  var summary = summary_of(sample_names, random_rows(10, 4))
  before = summary.fit()
  summary.add_batch(List.filled(800, 1.0), List.filled(200, rowfit.missing))
  expect summary.accepted_rows == 10 and summary.rejected_rows == 200 and summary.fit() == before
}

test "bad rows in a batch don't change even the last bit of a fit" {
  good_rows = random_rows(each(60, 200), 4)
  bad_row = Row { values: [1.0, 2.0, F64.infinity(), 4.0], response: 5.0 }
  var clean = Summary(sample_names), mixed = Summary(sample_names)
  add_as_batch(edit clean, good_rows)
  add_as_batch(edit mixed, good_rows.flat_map(row => [bad_row, row]))
  expect mixed.rejected_rows == good_rows.size and mixed.fit() == clean.fit()
}

test "a batch whose sizes disagree is refused whole" {
  var summary = Summary(["a", "b"])
  expect summary.add_batch([1.0, 2.0, 3.0], [1.0, 2.0]) fails :wrong_size(WrongSize {
    expected: 4,
    given: 3,
  })

  expect summary.add_batch([1.0, 2.0], [1.0], [1.0, 1.0]) fails :wrong_size(WrongSize {
    expected: 1,
    given: 2,
  })

  expect summary.accepted_rows == 0 and summary.rejected_rows == 0
}
