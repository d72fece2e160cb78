// Finds a settled column whose coefficient has been lost to another column's rounding error.
//
// Say that the heavy rows keep a relation which the light ones didn't, if only because there are
// few heavy rows yet. What's left of them in that column is rounding error, and a rotation mixes
// it with the light rows. One row of the table then has a heavy response beside a light row's share
// of the settled column. Their product must cancel with another, and its rounding error stays.

import ./triangle { Triangle }

// This many times the product's usual size leaves about six of its digits.
const max_excess = 1e10

// Takes a table that has an intercept, and the shares of the weight that the column and the
// response vary in. A column with a share of 0 has nothing left to lose.
pub inline fn is_swamped(table: Triangle, column: Int, share: F64, response_share: F64) -> Bool {
  0.0 < share < response_share / (max_excess * max_excess)
    and largest_product(table, column) > max_excess * (share / response_share).sqrt()
}

// Returns the largest product of the column's cell and the response's, between the intercept's row
// and the column's own. Each is measured against the largest below the intercept's row.
fn largest_product(table: Triangle, column: Int) -> F64 {
  response = table.size - 1
  var response_top = 0.0
  for row in 1..=response {
    response_top = max(response_top, table.at(row, response).abs())
  }

  if response_top == 0.0 { return 0.0 }

  var top = table.at(column, column), largest = 0.0
  for row in 1..column {
    cell = table.at(row, column).abs()
    top = max(top, cell)
    largest = max(largest, cell * (table.at(row, response).abs() / response_top))
  }

  if largest == 0.0 { 0.0 } else { largest / top }
}
