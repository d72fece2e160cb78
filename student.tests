import math { pi }

const levels = [0.5, 0.8, 0.95, 0.999, 0.999999]

// The multipliers at those levels, which mpmath worked out with 60 digits.
const references: List<(Int, [F64; 5])> = [
  (1, [1.0, 3.077683537175, 12.70620473617, 636.6192487687, 636619.7723488]),
  (2, [0.8164965809277, 1.885618083164, 4.302652729749, 31.59905457644, 999.9992499855]),
  (3, [0.7648923284043, 1.637744353696, 3.182446305284, 12.92397863669, 130.1545895571]),
  (4, [0.7406970841127, 1.533206274059, 2.776445105198, 8.610301581379, 49.45863675658]),
  (9, [0.7027221467513, 1.383028738397, 2.262157162798, 4.780912585931, 11.63678202729]),
  (30, [0.6827556933213, 1.310415025391, 2.042272456301, 3.645958635042, 6.119075620374]),
  (363, [0.6751662071283, 1.283888092904, 1.966520640568, 3.317529837879, 4.976889061997]),
  (999, [0.6747354103467, 1.282399570037, 1.962341461133, 3.300292440399, 4.922320372361]),
  (1000, [0.674735164607, 1.282398721461, 1.962339080826, 3.300282648424, 4.922289523424]),
  (100_000, [0.6744922035533, 1.281560031449, 1.959987707535, 3.290624031412, 4.891943340709]),
  (
    5_368_709_118,
    [0.6744897502418, 1.281551565702, 1.959963984982, 3.290526733304, 4.891638481371],
  ),
  (
    9_223_372_036_854_775_807,
    [0.6744897501961, 1.281551565545, 1.95996398454, 3.290526731492, 4.891638475693],
  ),
]

test "a multiplier is right to 11 digits, with any degrees of freedom" {
  for (degrees, multipliers) in references {
    for at, wanted in multipliers {
      expect multiplier(levels[at], degrees).is_near(wanted, 1e-11 * wanted)
    }
  }
}

// The share between -t and t as a finite sum, from Abramowitz and Stegun, 26.7.3 and 26.7.4.
fn share_within(t: F64, degrees: Int) -> F64 {
  angle = (t / F64(degrees).sqrt()).atan()
  is_odd = degrees % 2 == 1
  var sum = 0.0, term = if is_odd { angle.cos() } else { 1.0 }
  for power in Int(is_odd)..degrees - 1 by 2 {
    sum += term
    term *= angle.cos().powi(2) * F64(power + 1) / F64(power + 2)
  }

  if is_odd { (angle + angle.sin() * sum) * 2.0 / pi } else { angle.sin() * sum }
}

test "every count of degrees up to 1,200 leaves the chosen share inside" {
  for degrees in 1..=1200 {
    for level in levels {
      expect share_within(multiplier(level, degrees), degrees).is_near(level, 1e-12)
    }
  }
}

type Degrees = Int where 1 <= it <= 1200

test "any level leaves that share inside" (step: u16, degrees: Degrees) {
  level = 1.0 - 0.5 * F64(2e-6).pow(F64(step) / 65_536.0)
  expect share_within(multiplier(level, degrees), degrees).is_near(level, 1e-12)
}
