import rowfit { Estimate, Fit, Prediction, Summary, Uncertainty }

pub data Row { values: List<F64>, response: F64, weight: F64 = 1.0 }

pub fn summary_of(names: [Text], rows: [Row], has_intercept: Bool = true) -> Summary {
  var summary = Summary(names, has_intercept)
  for row in rows { _ = summary.add(row.values, row.response, row.weight) }
  summary
}

pub fn add_as_batch(edit summary: Summary, rows: [Row]) {
  summary.add_batch(
    rows.flat_map(row => row.values),
    rows.map(row => row.response),
    rows.map(row => row.weight),
  )
}

// Makes rows of weight 1 from lists that end with the response.
pub fn rows_of(lists: [List<F64>]) -> List<Row> {
  lists.map(list => Row { values: copy list[..list.size - 1], response: list[list.size - 1] })
}

pub fn coefficient(fit: Fit, name: Str) -> F64 {
  fit.estimate(name)?.coefficient else panic("{name} is redundant")
}

pub fn intercept(fit: Fit) -> F64 {
  fit.intercept?.coefficient else panic("there's no intercept")
}

pub fn intercept_error(fit: Fit) -> F64 {
  fit.intercept?.standard_error else panic("the intercept has no standard error")
}

pub fn agrees(actual: F64, expected: F64, digits: Int) -> Bool {
  actual.is_near(expected, expected.abs() * F64(10).powi(-digits))
}

pub fn standard_error(fit: Fit, name: Str) -> F64 {
  fit.estimate(name)?.standard_error else panic("{name} has no standard error")
}

// Expects two fits to have and to lack the same numbers, and each pair to agree to `digits` digits.
// A number that is smaller than `floor` may be off by as much as one of that size.
pub fn expect_same_fit(actual: Fit, expected: Fit, digits: Int, floor: F64 = 0.0) {
  expect actual.terms.map(term => term.name) == expected.terms.map(term => term.name)
  expect actual.redundant() == expected.redundant()
  expect actual.degrees_of_freedom == expected.degrees_of_freedom

  actual_numbers = numbers_of(actual)
  for at, number in numbers_of(expected) {
    expect (actual_numbers[at] is none) == (number is none)
    if actual_numbers[at] is some(got) and number is some(wanted) {
      expect got.is_near(wanted, max(wanted.abs(), floor) * F64(10).powi(-digits))
    }
  }
}

fn numbers_of(fit: Fit) -> List<F64?> {
  var numbers: List<F64?> = [
    fit.residual_sum_of_squares,
    fit.residual_standard_error,
    fit.r_squared,
  ]
  for estimate in [fit.intercept] + fit.terms.map(term => term.estimate) {
    numbers.extend([estimate?.coefficient, estimate?.standard_error])
  }

  numbers
}

pub const sample_names: List<Text> = ["a", "b", "c", "d"]

// Generated rows have so few values that predictors often explain each other.
pub type Small = Int where -2 <= it <= 2
pub type Quarters = Int where -1 <= it <= 8
pub type Spot = Int where 0 <= it < 30
pub data Sample { values: [Small; 4], response: i8, weight: Quarters, bad_spot: Spot }
pub type Samples = List<Sample> where it.size <= 24

pub fn Sample.row(self) -> Row {
  var numbers = @values.map(value => F64(value)) + [F64(@response), F64(@weight) / 4.0]

  // One spot in five is in the row, and holds a missing or an infinite value.
  at = @bad_spot - 10
  if 0 <= at < 6 {
    numbers[at] = if @response % 2 == 0 { rowfit.missing } else { F64.infinity() }
  }

  Row { values: copy numbers[..4], response: numbers[4], weight: numbers[5] }
}

// Some of the samples' predictors, in any order.
pub type Position = Int where 0 <= it < 4
pub data Subset { picks: List<Position> }

pub fn Subset.positions(self) -> List<Int> { Set.of(@picks.map(pick => Int(pick))).keys() }

pub fn Subset.names(self) -> List<Text> { @positions().map(at => sample_names[at]) }

// Returns a summary of the same rows, repeated 2^doublings times.
pub fn doubled(take summary: Summary, doublings: Size) -> Summary {
  for _ in 0..doublings { summary.merge(copy summary) }
  summary
}

// Five rows of one predictor, whose fit is 10 + 2.2 x.
pub const line_rows: List<Row> =
  rows_of([[0.0, 10.0], [1.0, 12.0], [2.0, 15.0], [3.0, 16.0], [4.0, 19.0]])

pub fn line() -> Summary { summary_of(["x"], line_rows) }

// Says whether a number is right to the digits that are written.
pub fn rounds_to(number: F64, written: Str) -> Bool {
  number.to_fixed(written.cut('.').1?.size else 0) == written
}

pub fn expect_estimate(actual: Estimate?, coefficient: Str, error: Str) {
  expect actual is some(given) and rounds_to(given.coefficient, coefficient)
  expect actual?.standard_error is some(given) and rounds_to(given, error)
}

pub fn expect_uncertainty(actual: Uncertainty?, error: Str, low: Str, high: Str) {
  given = actual else panic("the standard error is withheld")
  expect rounds_to(given.standard_error, error)
  expect rounds_to(given.low, low) and rounds_to(given.high, high)
}

pub fn error_of(uncertainty: Uncertainty?) -> F64 {
  uncertainty?.standard_error else panic("the standard error is withheld")
}

pub fn expect_the_line_at_five(prediction: Prediction) {
  expect agrees(prediction.expected, 21.0, 13)
  expect_uncertainty(prediction.uncertainty, "0.541603", "19.2764", "22.7236")
  expect_uncertainty(prediction.reading_uncertainty, "0.748331", "18.6185", "23.3815")
}
