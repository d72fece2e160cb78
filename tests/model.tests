// Weighted least squares as a textbook has it: the normal equations, in exact fractions. It keeps
// all the rows, and shares no code with the package.

import big { Integer }
import rowfit { Estimate, Fit }
import ./helpers { Row }

data Fraction { top: Integer, bottom: Integer }

fn Fraction.new(top: Integer, bottom: Integer) -> Fraction {
  common = Integer.from_sign_and_magnitude(bottom.negative, top.magnitude.gcd(bottom.magnitude))
  Fraction { top: divide(top, common), bottom: divide(bottom, common) }
}

fn divide(a: Integer, b: Integer) -> Integer {
  a.div_rem_truncated(b)?.quotient else panic("division by zero")
}

fn exactly(value: F64) -> Fraction {
  (fraction, exponent) = value.frexp()
  digits = Integer.from_float(fraction.ldexp(53)) else panic("not finite")
  Fraction(digits.shl(max(exponent, 0)), Integer.from_int(1).shl(53 + max(-exponent, 0)))
}

fn Fraction.plus(self, other: Fraction) -> Fraction {
  Fraction(@top.mul(other.bottom).add(other.top.mul(@bottom)), @bottom.mul(other.bottom))
}

fn Fraction.minus(self, other: Fraction) -> Fraction {
  @plus(Fraction { top: other.top.neg(), bottom: other.bottom })
}

fn Fraction.times(self, other: Fraction) -> Fraction {
  Fraction(@top.mul(other.top), @bottom.mul(other.bottom))
}

fn Fraction.over(self, other: Fraction) -> Fraction {
  Fraction(@top.mul(other.bottom), @bottom.mul(other.top))
}

fn Fraction.is_at_most(self, other: Fraction) -> Bool { not other.minus(self).top.negative }

fn Fraction.float(self) -> F64 { @top.divide_to_float(@bottom) else panic("too large") }

// The response is the last.
fn columns_of(row: Row, chosen: [Int], has_intercept: Bool) -> List<Fraction> {
  values = List.filled(Int(has_intercept), 1.0) + chosen.map(at => row.values[at]) + [row.response]
  values.map(value => exactly(value))
}

// The weighted sums of products of each pair of columns.
fn products(
  rows: [Row],
  chosen: [Int],
  has_intercept: Bool,
  repeats: Size,
) -> List<List<Fraction>> {
  size = Int(has_intercept) + chosen.size + 1
  var sums = List.filled(size, List.filled(size, exactly(0.0)))
  for row in rows {
    values = columns_of(row, chosen, has_intercept)
    for i, a in values {
      weighted = exactly(F64(repeats)).times(exactly(row.weight)).times(a)
      for j, b in values { sums[i][j] = sums[i][j].plus(weighted.times(b)) }
    }
  }

  sums
}

// A step of Gauss-Jordan elimination, in place. The swept columns then hold their inverse, and the
// last column holds their coefficients and the residual sum of squares.
fn sweep(edit sums: List<List<Fraction>>, column: Int) {
  pivot = sums[column][column]
  sums[column][column] = exactly(1.0)
  pivot_row = sums[column].map(sum => sum.over(pivot))
  for i, edit row in sums {
    if i == column { continue }
    factor = replace(edit row[column], exactly(0.0))
    for j, value in pivot_row { row[j] = row[j].minus(factor.times(value)) }
  }

  sums[column] = pivot_row
}

// The sum of weight × (value − weighted mean)², for the predictor at a position.
fn squared_spread(rows: [Row], at: Int) -> Fraction {
  var weights = exactly(0.0), sum = exactly(0.0), squares = exactly(0.0)
  for row in rows {
    weights = weights.plus(exactly(row.weight))
    sum = sum.plus(exactly(row.weight).times(exactly(row.values[at])))
  }

  for row in rows {
    deviation = exactly(row.values[at]).minus(sum.over(weights))
    squares = squares.plus(exactly(row.weight).times(deviation).times(deviation))
  }

  squares
}

pub fn accepted(rows: [Row]) -> List<Row> {
  rows.filter(row => {
    row.weight > 0.0 and (row.values + [row.response, row.weight]).all(value => value.is_finite())
  })
}

// Returns the rows as they would have come with the faded weights.
pub fn faded(rows: [Row], factor: F64) -> List<Row> {
  rows.map(row => Row { ..row, weight: factor * row.weight })
}

// Fits the predictors at the chosen positions. Nothing is rounded, so with no tolerance, only one
// that is explained exactly is redundant. Each row is taken to have come `repeats` times.
pub fn exact_fit(
  names: [Text],
  all_rows: [Row],
  chosen: [Int],
  has_intercept: Bool = true,
  repeats: Size = 1,
  tolerance: F64 = 0.0,
) -> Fit {
  rows = accepted(all_rows)
  var sums = products(rows, chosen, has_intercept, repeats), fitted = List<Int>()
  last = sums.size - 1
  var total = sums[last][last]

  // The squared lengths that the tolerance is a fraction of. It doesn't apply to the intercept.
  measures = List.filled_by(last, column => {
    if not has_intercept { return copy sums[column][column] }
    if column == 0 { return exactly(0.0) }
    squared_spread(rows, chosen[column - 1]).times(exactly(F64(repeats)))
  })

  for column in 0..last {
    limit = exactly(tolerance).times(exactly(tolerance)).times(measures[column])
    if sums[column][column].is_at_most(limit) { continue }
    sweep(edit sums, column)
    fitted.push(column)
    if has_intercept and column == 0 { total = sums[last][last] }
  }

  residual = sums[last][last]
  spare_rows = repeats * rows.size - fitted.size
  variance: F64? = if spare_rows > 0 { residual.float() / F64(spare_rows) } else { none }
  var estimates = List<Estimate?>.filled(last, none)
  for column in fitted {
    estimates[column] = Estimate {
      coefficient: sums[column][last].float(),
      standard_error: variance.map(each => (each * sums[column][column].float()).sqrt()),
    }
  }

  Fit {
    intercept: if has_intercept { estimates.remove(0) } else { none },
    terms: List.filled_by(chosen.size, at => rowfit.Term {
      name: names[chosen[at]],
      estimate: estimates[at],
    }),
    degrees_of_freedom: spare_rows,
    residual_sum_of_squares: residual.float(),
    residual_standard_error: variance.map(each => each.sqrt()),
    r_squared: if total.top.is_zero() { none } else { total.minus(residual).over(total).float() },
  }
}

// A baseline's rows, which were all accepted, and what is fitted to them.
pub data ExactBaseline {
  names: List<Text>,
  rows: List<Row>,
  chosen: List<Int>,
  has_intercept: Bool = true,
  tolerance: F64 = 0.0,
}

pub data ExactTotals {
  actual: F64,
  expected: F64,
  saving: F64,

  // The standard errors of the expected total, and of the saving.
  expected_error: F64?,
  saving_error: F64?,
  strayed: List<Text>,
}

// Goes through a period's accepted rows one at a time. Over its weight, the totals of a single row
// are its prediction.
pub fn ExactBaseline.totals(self, period: [Row]) -> ExactTotals {
  fit = exact_fit(@names, @rows, @chosen, @has_intercept, tolerance: @tolerance)
  var sums = products(@rows, @chosen, @has_intercept, 1), kept = List<Int>(), strayed = List<Text>()
  (first, last) = (Int(@has_intercept), sums.size - 1)
  for column in 0..last {
    if column < first or fit.terms[column - first].estimate is not none {
      sweep(edit sums, column)
      kept.push(column)
    } else {
      limit = exactly(100.0).times(@squared_gaps(@rows, sums, kept, column))
      gaps = @squared_gaps(period, sums, kept, column)
      is_near_by_rows = gaps.over(count_of(period)).is_at_most(limit.over(count_of(@rows)))
      is_near_by_weight = gaps.over(weight_of(period)).is_at_most(limit.over(weight_of(@rows)))
      if not is_near_by_rows and not (@has_intercept and is_near_by_weight) {
        strayed.push(fit.terms[column - first].name)
      }
    }
  }

  var totals = List.filled(sums.size, exactly(0.0))
  for row in period {
    for column, value in columns_of(row, @chosen, @has_intercept) {
      totals[column] = totals[column].plus(exactly(row.weight).times(value))
    }
  }

  var factor = exactly(0.0)
  for i in kept {
    factor = factor.plus(totals[i].times(given(totals, sums, kept, i)))
  }

  expected = given(totals, sums, kept, last)
  deviation = fit.residual_standard_error
  ExactTotals {
    actual: totals[last].float(),
    expected: expected.float(),
    saving: expected.minus(totals[last]).float(),
    expected_error: deviation.map(each => each * factor.float().sqrt()),
    saving_error: deviation.map(each => each * factor.plus(weight_of(period)).float().sqrt()),
    strayed,
  }
}

// Multiplies the kept values by a column of the swept sums.
fn given(values: [Fraction], sums: [List<Fraction>], kept: [Int], column: Int) -> Fraction {
  var sum = exactly(0.0)
  for i in kept { sum = sum.plus(values[i].times(sums[i][column])) }
  sum
}

fn count_of(rows: [Row]) -> Fraction { exactly(F64(rows.size)) }

fn weight_of(rows: [Row]) -> Fraction {
  var sum = exactly(0.0)
  for row in rows { sum = sum.plus(exactly(row.weight)) }
  sum
}

// The sum of weight × gap².
fn ExactBaseline.squared_gaps(
  self,
  rows: [Row],
  sums: [List<Fraction>],
  kept: [Int],
  column: Int,
) -> Fraction {
  var sum = exactly(0.0)
  for row in rows {
    values = columns_of(row, @chosen, @has_intercept)
    gap = values[column].minus(given(values, sums, kept, column))
    sum = sum.plus(exactly(row.weight).times(gap).times(gap))
  }

  sum
}
