// Decides which columns a fit leaves out as redundant.

part of solving

// These are all of the reasons. The columns before this one have been decided. `share` is the share
// of the weight that it varies in, and `is_swamped` is for the order of this fit's columns.
fn System.is_redundant(self, column: Int, share: F64, is_swamped: Bool, tolerance: F64) -> Bool {
  claim if @degrees_of_freedom() == 0 { result }

  // With n rows, any n fitted columns explain all the others, whatever the rounding.
  @degrees_of_freedom() == 0
    or share == nothing_left
    or is_swamped
    or @has_faded_away(column, share)
    or @is_explained(column, tolerance)
}

// A column's diagonal cell is the length of the part that the earlier columns don't explain.
fn System.is_explained(self, column: Int, tolerance: F64) -> Bool {
  rounding = @allowance().in_fit(@table.regress(column), @lengths, @is_fitted.has(true))
  @table.at(column, column) <= max(tolerance * @spread(column), rounding)
}

// A column has settled once it varies in less than this share of the weight.
const settled_share = 1e-6

// In ordinary units this is reached first, so a column and its multiples fade away together.
const least_share = 1e-250

// This leaves 28 digits to spare at each end of a float's range.
const least_trace = 1e-280

// A settled column's trace is about the size of its cells in the heavy rows, and its coefficient
// stops following those rows if they underflow. Its standard error goes by the response's length
// over its spread, and mustn't overflow.
fn System.has_faded_away(self, column: Int, share: F64) -> Bool {
  if share < least_share { return true }

  trace = (share.sqrt() * @spread(column)).ldexp(@lengths[column].exponent)
  share < settled_share and trace < least_trace * max(1.0, @lengths[@response()].float())
}
