import rowfit { Summary }
import ./helpers { Sample, agrees, coefficient, expect_same_fit, rows_of, sample_names, summary_of }
import ./model { exact_fit }

type Shard = Int where 0 <= it < 3
type Dealt = List<(Shard, Sample)> where it.size <= 24

test "merged shards have the exact fit of all their rows" (dealt: Dealt, has_intercept: Bool) {
  var merged = Summary(sample_names, has_intercept)
  for shard in 0..3 {
    own_rows = dealt.filter(pair => pair.0 == shard).map(pair => pair.1.row())
    merged.merge(summary_of(sample_names, own_rows, has_intercept))
  }

  rows = dealt.map(pair => pair.1.row())
  whole = summary_of(sample_names, rows, has_intercept)
  expect merged.accepted_rows == whole.accepted_rows and merged.rejected_rows == whole.rejected_rows
  exact = exact_fit(sample_names, rows, [0, 1, 2, 3], has_intercept)
  expect_same_fit(merged.fit(), exact, digits: 10, floor: 1.0)
}

test "a predictor that is constant within each shard is fitted once they're merged" {
  var north = summary_of(["site"], rows_of([[1.0, 10.0], [1.0, 12.0]]))
  south = summary_of(["site"], rows_of([[2.0, 15.0], [2.0, 17.0]]))
  expect north.fit().redundant() == ["site"] and south.fit().redundant() == ["site"]
  north.merge(south)
  expect agrees(coefficient(north.fit(), "site"), 5.0, 13)
}

test "summaries of different models aren't merged" {
  var summary = summary_of(["a", "b"], rows_of([[1.0, 2.0, 3.0]]))
  before = copy summary
  others = [Summary(["b", "a"]), Summary(["a"]), Summary(["a", "b"], has_intercept: false)]
  expect summary.merge(others[each(0..3)]) fails :different_models
  expect summary.accepted_rows == 1 and summary.fit() == before.fit()
}

test "the largest values, in as many rows as can be counted, don't overflow" {
  one = summary_of(["a"], rows_of([[1e290, -1e290]]), has_intercept: false)
  var summary = copy one
  for _ in 0..62 {
    summary.merge(copy summary)
    summary.merge(one)
  }

  expect summary.accepted_rows == Int.max_value()
  expect agrees(coefficient(summary.fit(), "a"), -1.0, 13)
  expect summary.merge(one) fails :too_many_rows
  expect summary.add([1.0], 1.0) fails :too_many_rows
}

test "a shard that is merged twice counts twice" {
  rows = rows_of([[0.0, 0.0], [1.0, 2.0], [2.0, 1.0]])
  var merged = Summary(["a"])
  for _ in 0..2 { merged.merge(summary_of(["a"], rows)) }
  expect merged.accepted_rows == 6
  expect_same_fit(merged.fit(), exact_fit(["a"], rows + rows, [0]), digits: 13)
}
