// Decides which rows may enter a summary. One NaN or overflow in its table would spoil every later
// fit, and couldn't be taken out again.

// A row is weightless if it's sound but its weight is 0.
pub type Outcome = accepted | weightless | rejected(Flaw)

pub type Flaw = not_finite | negative_weight | too_large

// The limit on a value times the root of its weight. A column's length grows with the root of the
// row count, so this leaves room in a float for as many rows as an Int can count.
pub const max_weighted_value = 1e290

pub spec fn has_bad_value(values: [F64], response: F64, weight: F64) -> Bool {
  not weight.is_finite()
    or not response.is_finite()
    or any value in values { not value.is_finite() }
}

pub spec fn is_usable(values: [F64], response: F64, weight: F64) -> Bool {
  weight > 0.0
    and (weight.sqrt() * response).abs() <= 1e290
    and every value in values { (weight.sqrt() * value).abs() <= 1e290 }
}

pub spec fn is_flawed(values: [F64], response: F64, weight: F64) -> Bool {
  has_bad_value(values, response, weight)
    or (weight != 0.0 and not is_usable(values, response, weight))
}

pub inline fn screen(values: [F64], response: F64, weight: F64) -> Outcome {
  claim (result == :rejected(:not_finite)) == has_bad_value(values, response, weight)
  claim (result == :accepted) == is_usable(values, response, weight)
  claim (result is :rejected(_)) == is_flawed(values, response, weight)
  claim (result == :rejected(:negative_weight))
    == (weight < 0.0 and not has_bad_value(values, response, weight))

  // Nearly every row passes this one test, which no NaN or infinity can.
  root = weight.sqrt()
  var misfits = Int(not fits(root * response))
  for value in values { misfits += Int(not fits(root * value)) }
  if misfits == 0 and weight > 0.0 { return :accepted }

  if not (weight.is_finite() and response.is_finite() and values.all(value => value.is_finite())) {
    return :rejected(:not_finite)
  }

  if weight < 0.0 { return :rejected(:negative_weight) }
  if weight == 0.0 { :weightless } else { :rejected(:too_large) }
}

fn fits(weighted: F64) -> Bool { weighted.abs() <= max_weighted_value }
