type Shift = Int where -5000 <= it <= 5000

// No step on these overflows or vanishes as a float.
fn moderate(digits: i32, shift: i8) -> F64 { F64(digits).ldexp(shift) }

test "the arithmetic is a float's, at any size" (
  first: (i32, i8),
  second: (i32, i8),
  shift: Shift,
) {
  (a, b) = (moderate(first.0, first.1), moderate(second.0, second.1))
  (wide_a, wide_b, back) = (Wide(a, shift), Wide(b, shift), Wide(1.0, -shift))
  expect wide_a.plus(wide_b).times(back).float() == a + b
  expect wide_a.minus(wide_b).times(back).float() == a - b
  expect wide_a.times(wide_b).times(back.squared()).float() == a * b
  expect b == 0.0 or wide_a.over(wide_b).float() == a / b
  expect Wide(a, 2 * shift).abs().sqrt().times(back).float() == a.abs().sqrt()
  expect wide_a.exceeds(wide_b) == (a > b)
}

test "any finite float comes back unchanged" (value: F64) {
  expect not value.is_finite() or Wide(value).float() == value
}

test "a number is only too large or too small once it's a float" {
  (huge, tiny) = (Wide(1e300).squared(), Wide(1e-300).squared())
  expect huge.float() == F64.infinity() and tiny.float() == 0.0
  expect huge.plus(tiny).sqrt().float() == 1e300 and tiny.exceeds(Wide(0.0))
}

test "a zero that came from large numbers hides no small one" {
  (zero, tiny) = (Wide(1.0, 5000).minus(Wide(1.0, 5000)), Wide(1e-300))
  expect zero.plus(tiny).float() == 1e-300 and tiny.plus(zero).float() == 1e-300
}
