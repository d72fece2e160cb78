// Makes up for what earlier builds didn't save. The first had no carries, and the next no means.
//
// Carries are filled in as a summary is read. Means are only guessed when they're needed, so that
// a guess isn't saved as if it were known, until a row or a merge has built on it.

import ./means { Means }
import ./triangle { Triangle }

// With no carries, the cells are taken as exact.
pub fn carries_or_zeros(take saved: List<F64>, cell_count: Size) -> List<F64> {
  claim are_carries_from(old saved, result)
  claim if (old saved).is_empty() { result.size == cell_count }

  if saved.is_empty() { List.filled(cell_count, 0.0) } else { saved }
}

pub spec fn are_carries_from(saved: [F64], carries: [F64]) -> Bool {
  if saved.is_empty() {
    every carry in carries { carry == 0.0 }
  } else {
    identical(carries, saved)
  }
}

// Makes do with the table of a summary that was written without its means. With no intercept, that
// doesn't even have the total weight, which is then taken as 1.
pub fn guess_means(table: Triangle, has_intercept: Bool) -> Means {
  first = Int(has_intercept)
  var means = Means(table.size - first)
  if has_intercept {
    (means.root_weight, means.carry) = (table.cells[0], table.carries[0])
  } else if table.cells.any(cell => cell != 0.0) {
    means.root_weight = 1.0
  }

  for at, edit mean in means.columns {
    if has_intercept {
      (mean.offset, mean.carry) = (table.cells[1 + at], table.carries[1 + at])
    }

    mean.share = guess_share(table, first + at, has_intercept)
  }

  means
}

// A column is taken to have faded only as far as it's shorter than values of 1e-40 would make it,
// or than that share of the response. An unknown weight may account for another 1e-50. The guess
// is high enough that no predictor which varies by 1e-100 is dropped for it.
fn guess_share(table: Triangle, column: Int, has_intercept: Bool) -> F64 {
  (length, response) = (table.column_length(column), table.column_length(table.size - 1))
  usual = if has_intercept {
    1e-40 * min(table.at(0, 0), response)
  } else {
    1e-90 * min(1.0, response)
  }

  if length == 0.0 or length >= usual { return 1.0 }

  // A column's mean can't make up more of its length than its rows do of the weight.
  of_mean = if has_intercept { table.at(0, column).abs() } else { 0.0 }
  min(max(length / usual, of_mean / length).powi(2), 1.0)
}
