// Least squares on some of the columns of a triangular table.

part redundancy

import ./accumulator { Accumulator }
import ./means { nothing_left }
import ./rounding { Allowance }
import ./swamping
import ./triangle { Triangle }
import ./wide { Wide }

pub data Estimate {
  coefficient: F64,

  // This is none until there are more rows than fitted coefficients.
  standard_error: F64?,
}

// The chosen columns, in a table of their own, with the response last. Each is divided by the power
// of two that brings its length near 1, so that no step overflows, whatever the units.
pub type System {
  table: Triangle,

  // Each column's length about zero. The table has it divided by 2^exponent.
  pub readonly lengths: List<Wide>,
  pub readonly rows: Int,

  // If so, it's the first column.
  pub readonly has_intercept: Bool,

  // For each column but the response, whether it was kept.
  pub readonly is_fitted: List<Bool>,

  // For each of those, its diagonal cell, which the table loses if the column is left out.
  diagonals: List<F64>,
}

// Takes the given columns of a table that stands for `rows` rows, and leaves out those that are
// redundant.
pub fn System.new(accumulator: Accumulator, columns: [Int], rows: Int, tolerance: F64) -> System {
  require rows >= 0
  claim result.rows == rows and result.is_fitted.size == columns.size
  claim result.has_intercept == accumulator.has_intercept
  claim result.degrees_of_freedom() >= 0

  source = accumulator.table
  (has_intercept, shares) = (accumulator.has_intercept, accumulator.shares())
  all_columns = columns + [source.size - 1]
  lengths = all_columns.map(column => Wide(source.column_length(column)))
  var table = Triangle.new(all_columns.size)
  table.fold_all(List.filled_by(source.size, row => {
    List.filled_by(
      all_columns.size,
      at => source.at(row, all_columns[at]).ldexp(-lengths[at].exponent),
    )
  }))

  // The columns' new order can swamp one too, and leaving another out would hide the signs.
  response_share = shares[source.size - 1]
  are_swamped = List.filled_by(columns.size, at => {
    has_intercept and swamping.is_swamped(table, at, shares[columns[at]], response_share)
  })

  var system = System { table, lengths, rows, has_intercept, is_fitted: [], diagonals: [] }
  for column in 0..columns.size {
    share = shares[columns[column]]
    is_redundant = system.is_redundant(column, share, are_swamped[column], tolerance)
    system.diagonals.push(system.table.at(column, column))
    if is_redundant { system.table.leave_out(column) }
    system.is_fitted.push(not is_redundant)
  }

  system
}

// Returns a column's length about its mean, or about zero if there's no intercept. The intercept's
// row holds all that the mean adds to a column, so the rows below it hold the rest.
fn System.spread(self, column: Int) -> F64 {
  @table.column_length(column, from_row: Int(@has_intercept))
}

pub fn System.allowance(self) -> Allowance { Allowance(@rows, @table.size) }

fn System.response(self) -> Int { @table.size - 1 }

// Converts a coefficient to the caller's units.
fn System.unscale(self, column: Int, value: F64) -> F64 {
  value.ldexp(@lengths[@response()].exponent - @lengths[column].exponent)
}

// Returns each column's estimate, or none if it was left out.
pub fn System.estimates(self) -> List<Estimate?> {
  claim result.size == @is_fitted.size
  claim every column, estimate in result { (estimate is not none) == @is_fitted[column] }
  claim every each in result {
    if each is some(estimate) {
      (estimate.standard_error is not none) == (@degrees_of_freedom() > 0)
    }
  }

  coefficients = @table.regress(@response())
  variances = @variance_factors()
  deviation = @scaled_deviation()
  List.filled_by(@is_fitted.size, column => {
    if not @is_fitted[column] { return none }
    some(Estimate {
      coefficient: @unscale(column, coefficients[column]),
      standard_error: deviation.map(each => @unscale(column, each * variances[column].sqrt())),
    })
  })
}

// Returns each coefficient's variance, as a multiple of the residuals'. That's the squared length
// of its row in the table's inverse, whose columns come from regressing each on those before it.
fn System.variance_factors(self) -> List<F64> {
  var factors = List.filled(@response(), 0.0)
  for column in 0..@response() {
    if not @is_fitted[column] { continue }

    diagonal = @table.at(column, column)
    factors[column] = (1.0 / diagonal).powi(2)
    for earlier, multiple in @table.regress(column) {
      factors[earlier] += (multiple / diagonal).powi(2)
    }
  }

  factors
}

pub fn System.degrees_of_freedom(self) -> Int { @rows - @is_fitted.count(is_kept => is_kept) }

fn System.scaled_residual(self) -> F64 { @table.at(@response(), @response()) }

fn System.scaled_deviation(self) -> F64? {
  spare_rows = @degrees_of_freedom()
  if spare_rows > 0 { @scaled_residual() / F64(spare_rows).sqrt() } else { none }
}

pub fn System.residual_sum_of_squares(self) -> F64 {
  @scaled_residual().ldexp(@lengths[@response()].exponent).powi(2)
}

pub fn System.residual_standard_error(self) -> F64? {
  @scaled_deviation().map(deviation => deviation.ldexp(@lengths[@response()].exponent))
}

// The residual standard error, with all its digits however small it is.
pub fn System.deviation(self) -> Wide? {
  @scaled_deviation().map(deviation => Wide(deviation, @lengths[@response()].exponent))
}

// Returns the share of the response's squared spread that the predictors explain. That's none if
// the spread is only rounding error.
pub fn System.r_squared(self) -> F64? {
  total = @spread(@response())
  if total <= @allowance().share * @lengths[@response()].fraction { return none }
  1.0 - (@scaled_residual() / total).powi(2)
}

// What the earlier kept columns give for a column, in a new row. The leverage is the variance of
// that value, as a multiple of the residuals'.
pub data Forecast { value: Wide, leverage: Wide }

// Takes a value for each column but the response, and returns a forecast for each, with the
// response's last.
//
// It finds the multiples of the table's rows that add up to the new row. An offset then cancels in
// the first subtraction, where among the coefficients' variances it would have been squared.
pub fn System.forecasts(self, values: [F64]) -> List<Forecast> {
  require values.size == @is_fitted.size

  var forecasts = List<Forecast>(), multiples = List<Wide>(), leverage = Wide(0.0)
  for column in 0..=values.size {
    var given = Wide(0.0)
    for row, multiple in multiples { given = given.plus(multiple.times(@cell(row, column))) }
    forecasts.push(Forecast { value: given, leverage })

    is_kept = column < values.size and @is_fitted[column]
    multiple = if is_kept {
      Wide(values[column]).minus(given).over(@cell(column, column))
    } else {
      Wide(0.0)
    }

    multiples.push(multiple)
    leverage = leverage.plus(multiple.squared())
  }

  forecasts
}

// Returns a cell of the table in the caller's units.
fn System.cell(self, row: Int, column: Int) -> Wide {
  Wide(@table.at(row, column), @lengths[column].exponent)
}

// Returns the length of the part of a column that the earlier kept ones don't explain. This and the
// next are in the caller's units as well.
pub fn System.unexplained(self, column: Int) -> Wide {
  Wide(@diagonals[column], @lengths[column].exponent)
}

// Returns the multiples of the earlier columns whose sum comes closest to this one.
pub fn System.multiples(self, column: Int) -> List<Wide> {
  scaled = @table.regress(column)
  List.filled_by(column, at => Wide(scaled[at], @lengths[column].exponent - @lengths[at].exponent))
}
