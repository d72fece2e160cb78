// Finds how many standard errors an interval reaches on each side, by Student's t.

import math { pi }

pub const min_level = 0.5
pub const max_level = 0.999999

// From here on, the series in `expanded` is right to 12 digits at every level.
const many_degrees = 1000

// Returns the t for which a share `level` of the distribution lies between -t and t.
pub fn multiplier(level: F64, degrees_of_freedom: Int) -> F64 {
  require min_level <= level <= max_level, degrees_of_freedom > 0

  // The work is done on the tails, since a share that is nearly 1 has few digits to tell it by.
  (share, degrees) = (1.0 - level, F64(degrees_of_freedom))
  normal = solve(share, (-2.0 * share.ln()).sqrt(), z => normal_tails(z))
  estimate = expanded(normal, degrees)
  if degrees_of_freedom >= many_degrees { return estimate }
  solve(share, estimate, t => student_tails(t, degrees))
}

// The share of a distribution that lies outside -t to t, and how fast its logarithm falls as t's
// rises.
data Tails { share: F64, steepness: F64 }

// Newton's method, on the logarithms. The steepness only grows with t, so it converges from any
// start, and each step doubles the digits that are right.
fn solve(share: F64, start: F64, tails_at: fn(F64) -> Tails) -> F64 {
  var t = start
  for _ in 0..20 {
    tails = tails_at(t)
    step = (tails.share / share).ln() / tails.steepness
    t *= step.exp()
    if step.abs() < 1e-7 { return t }
  }

  panic("Newton's method takes only a few steps at any level")
}

fn normal_tails(z: F64) -> Tails {
  share = (z / F64(2).sqrt()).erfc()
  Tails { share, steepness: z * (2.0 / pi).sqrt() * (-0.5 * z * z).exp() / share }
}

// Student's t from the normal distribution's z, as in Abramowitz and Stegun, 26.7.5.
fn expanded(z: F64, degrees: F64) -> F64 {
  s = z * z
  first = (s + 1.0) / 4.0
  second = ((5.0 * s + 16.0) * s + 3.0) / 96.0
  third = (((3.0 * s + 19.0) * s + 17.0) * s - 15.0) / 384.0
  fourth = ((((79.0 * s + 776.0) * s + 1482.0) * s - 1920.0) * s - 945.0) / 92160.0
  z * (1.0 + (first + (second + (third + fourth / degrees) / degrees) / degrees) / degrees)
}

// The share is the incomplete beta function I(x; a, 1/2).
fn student_tails(t: F64, degrees: F64) -> Tails {
  (a, x) = (degrees / 2.0, degrees / (degrees + t * t))
  inverse_beta = ((a + 0.5).ln_gamma() - a.ln_gamma()).exp() / pi.sqrt()
  steepness = degrees * beta_fraction(a, x)
  Tails { share: 2.0 * inverse_beta * x.pow(a) * (1.0 - x).sqrt() / steepness, steepness }
}

// Returns 1 + d1 / (1 + d2 / (1 + …)) of Abramowitz and Stegun, 26.5.8, by Lentz's method.
fn beta_fraction(a: F64, x: F64) -> F64 {
  var fraction = 1.0, upper = 1.0, lower = 0.0
  for pair in 0..1000 {
    (m, before) = (F64(pair), fraction)
    odd = -(a + m) * (a + m + 0.5) * x / ((a + 2.0 * m) * (a + 2.0 * m + 1.0))
    even = -(m + 1.0) * (m + 0.5) * x / ((a + 2.0 * m + 1.0) * (a + 2.0 * m + 2.0))
    for term in [odd, even] {
      upper = 1.0 + term / upper
      lower = 1.0 / (1.0 + term * lower)
      fraction *= upper * lower
    }

    if fraction.is_near(before, 1e-14 * before) { return fraction }
  }

  panic("the fraction settles within a few hundred terms at any level")
}
