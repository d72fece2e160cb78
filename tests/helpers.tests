import rowfit { Fit, Summary }

pub data Row { values: List<F64>, response: F64, weight: F64 = 1.0 }

pub fn summary_of(names: [Text], rows: [Row], has_intercept: Bool = true) -> Summary {
  var summary = Summary(names, has_intercept)
  for row in rows { _ = summary.add(row.values, row.response, row.weight) }
  summary
}

// Makes rows of weight 1 from lists that end with the response.
pub fn rows_of(lists: [List<F64>]) -> List<Row> {
  lists.map(list => Row { values: copy list[..list.size - 1], response: list[list.size - 1] })
}

pub fn coefficient(fit: Fit, name: Str) -> F64 {
  fit.estimate(name)?.coefficient else panic("{name} is redundant")
}

pub fn intercept(fit: Fit) -> F64 {
  fit.intercept?.coefficient else panic("there's no intercept")
}

pub fn agrees(actual: F64, expected: F64, digits: Int) -> Bool {
  actual.is_near(expected, expected.abs() * F64(10).powi(-digits))
}

pub fn standard_error(fit: Fit, name: Str) -> F64 {
  fit.estimate(name)?.standard_error else panic("{name} has no standard error")
}
