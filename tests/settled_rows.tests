// Helpers for the tests of predictors that settle, fade away or are swamped.

import random { Rng }
import rowfit { Fit, Summary }
import ./helpers { Row }

// The plant is retrofitted at row 100. The flag ends at `settled`, which is 0 or 1.
pub fn add_reading(edit summary: Summary, at: Int, factor: F64, settled: F64) {
  (x, is_after) = (F64(at % 7), at >= 100)
  response = 250.0 + 12.0 * x - 40.0 * F64(Int(is_after)) + 10.0 * F64(at % 3 - 1)
  summary.fade(factor)
  _ = summary.add([x, if is_after { settled } else { 1.0 - settled }], response)
}

pub const era_names: List<Text> = ["x", "first", "explained", "second"]

// In each era, one more predictor has settled. The rest vary by about 1.
pub fn era_rows(edit rng: Rng, era: Int, constants: [F64]) -> List<Row> {
  List.filled_by(6, at => {
    x = F64(10 * at + rng.below(10))
    first = constants[0] + if era < 1 { F64(at % 2) + rng.float() / 4.0 } else { 0.0 }
    second = constants[1] + if era < 2 { F64(at % 3 % 2) + rng.float() / 4.0 } else { 0.0 }
    Row {
      values: [x, first, 3.0 * x + 7.0, second],
      response: F64(rng.below(100)),
      weight: 0.5 + rng.float(),
    }
  })
}

// Returns the fit without its redundant terms, and the positions of the others.
pub fn kept_part(fit: Fit, columns: [Text]) -> (Fit, List<Int>) {
  terms = fit.terms.filter(term => term.estimate is not none)
  (Fit { ..fit, terms }, terms.filter_map(term => columns.find(term.name)))
}
