// Decides which rows may enter a summary. One NaN or overflow in its table would spoil every later
// fit, and couldn't be taken out again.

// A row is weightless if it's sound but its weight is 0.
pub type Outcome = accepted | weightless | rejected(Flaw)

pub type Flaw = not_finite | negative_weight | too_large

// The limit on a value times the root of its weight. A column's length grows with the root of the
// row count, so this leaves room in a float for as many rows as an Int can count.
pub const max_weighted_value = 1e290

pub fn screen(values: [F64], response: F64, weight: F64) -> Outcome {
  if not (weight.is_finite() and response.is_finite() and values.all(value => value.is_finite())) {
    return :rejected(:not_finite)
  }

  if weight < 0.0 { return :rejected(:negative_weight) }
  if weight == 0.0 { return :weightless }

  root = weight.sqrt()
  if is_too_large(root * response) or values.any(value => is_too_large(root * value)) {
    return :rejected(:too_large)
  }

  :accepted
}

fn is_too_large(weighted: F64) -> Bool { weighted.abs() > max_weighted_value }
