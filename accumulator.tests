test "rows on both sides of a settling are all kept, and so is their precision" {
  count = 5 * max_recent_rows + 7
  var accumulator = Accumulator(Triangle.new(2))
  for _ in 0..count { accumulator.fold([1.0, 0.1]) }
  expect accumulator.recent_rows == 7
  expect accumulator.recent.at(0, 0).powi(2).is_near(7.0, 1e-13)

  var merged = Accumulator(Triangle.new(2))
  merged.merge(accumulator)
  for total in [accumulator.total(), merged.total()] {
    expect (total.at(0, 0) / F64(count).sqrt()).is_near(1.0, 1e-13)
    expect (total.at(0, 1) / total.at(0, 0)).is_near(0.1, 1e-14)
  }
}
