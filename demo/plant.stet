// Made-up meter readings from a plant whose energy use is known, so that a fit can be judged.

import random { Rng }
import rowfit

// A factor is spread evenly from `low` to `low + span`, and each unit of it uses `effect` kWh.
pub data Factor { name: Text, low: F64, span: F64, effect: F64 }

pub const factors: List<Factor> = [
  Factor { name: "outside_celsius", low: -10.0, span: 45.0, effect: -3.2 },
  Factor { name: "humidity", low: 20.0, span: 70.0, effect: 0.4 },
  Factor { name: "wind", low: 0.0, span: 20.0, effect: 1.1 },
  Factor { name: "sunshine", low: 0.0, span: 900.0, effect: -0.02 },
  Factor { name: "air_pascals", low: 98_000.0, span: 6_000.0, effect: 0.0 },
  Factor { name: "staff", low: 10.0, span: 190.0, effect: 0.3 },
  Factor { name: "tonnes_made", low: 0.0, span: 40.0, effect: 12.5 },
  Factor { name: "line_speed", low: 0.5, span: 2.0, effect: 18.0 },
  Factor { name: "oven_celsius", low: 180.0, span: 60.0, effect: 0.9 },
  Factor { name: "doors_opened", low: 0.0, span: 30.0, effect: 0.7 },
  Factor { name: "filter_days", low: 0.0, span: 90.0, effect: 0.05 },
]

pub const base_load = 250.0

// The twelfth column says nothing that the first doesn't.
pub const columns: List<Text> = factors.map(factor => factor.name) + ["outside_fahrenheit"]

pub data Readings { values: List<F64>, energy: List<F64>, weights: List<F64> }

// About one reading in a thousand is lost, and one in four comes from a meter with twice the error.
pub fn read_meters(edit rng: Rng, count: Size) -> Readings {
  var values = List.filled(count * columns.size, 0.0), energy = List<F64>(), weights = List<F64>()
  for at in 0..count {
    edit row = values[at * columns.size..][..columns.size]
    var used = base_load
    for column, factor in factors {
      row[column] = factor.low + factor.span * rng.float()
      used += factor.effect * row[column]
    }

    row[factors.size] = 1.8 * row[0] + 32.0
    spread = if rng.chance(0.25) { 2.0 } else { 1.0 }
    energy.push(
      if rng.chance(0.001) { rowfit.missing } else { used + 10.0 * spread * rng.normal() }
    )
    weights.push(1.0 / (spread * spread))
  }

  Readings { values, energy, weights }
}
