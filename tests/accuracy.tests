import random
import rowfit { Fit }
import ./helpers {
  Row, Samples, Subset, agrees, coefficient, expect_same_fit, intercept, rows_of, sample_names,
  standard_error, summary_of,
}
import ./model { exact_fit }

test "any subset, in any order, has the exact fit" (
  samples: Samples,
  subset: Subset,
  has_intercept: Bool,
) {
  rows = samples.map(sample => sample.row())
  summary = summary_of(sample_names, rows, has_intercept)
  fit = summary.fit_subset(subset.names())
  exact = exact_fit(sample_names, rows, subset.positions(), has_intercept)
  expect_same_fit(fit, exact, digits: 10, floor: 1.0)
}

// The row of a redundant column holds a share of the later columns, which mustn't be lost.
test "predictors after a redundant one have the exact fit" (seed: u16) {
  var rng = random.new(seed)
  rows = List.filled_by(12, _ => {
    (a, c) = (F64(rng.below(100)), F64(rng.below(100)))
    Row {
      values: [a, 3.0 * a - 7.0, c, a - c],
      response: F64(rng.below(100)),
      weight: F64(rng.between(1, 9)),
    }
  })

  fit = summary_of(sample_names, rows).fit()
  expect fit.redundant() == ["b", "d"]
  expect_same_fit(fit, exact_fit(sample_names, rows, [0, 1, 2, 3]), digits: 11, floor: 1.0)
}

test "the others are fitted as if a nearly explained predictor had been left out" (
  samples: Samples,
  has_intercept: Bool,
) {
  rows = samples.map(sample => sample.row())
  fit = summary_of(sample_names, rows, has_intercept).fit(tolerance: each(0.3, 0.9))
  kept = [0, 1, 2, 3].filter(at => fit.terms[at].estimate is not none)
  rest = Fit { ..fit, terms: kept.map(at => fit.terms[at]) }
  expect_same_fit(rest, exact_fit(sample_names, rows, kept, has_intercept), digits: 10, floor: 1.0)
}

// Longley's data, with the values that NIST's Statistical Reference Datasets certify for it.
const longley: List<List<F64>> = [
  [83.0, 234289.0, 2356.0, 1590.0, 107608.0, 1947.0, 60323.0],
  [88.5, 259426.0, 2325.0, 1456.0, 108632.0, 1948.0, 61122.0],
  [88.2, 258054.0, 3682.0, 1616.0, 109773.0, 1949.0, 60171.0],
  [89.5, 284599.0, 3351.0, 1650.0, 110929.0, 1950.0, 61187.0],
  [96.2, 328975.0, 2099.0, 3099.0, 112075.0, 1951.0, 63221.0],
  [98.1, 346999.0, 1932.0, 3594.0, 113270.0, 1952.0, 63639.0],
  [99.0, 365385.0, 1870.0, 3547.0, 115094.0, 1953.0, 64989.0],
  [100.0, 363112.0, 3578.0, 3350.0, 116219.0, 1954.0, 63761.0],
  [101.2, 397469.0, 2904.0, 3048.0, 117388.0, 1955.0, 66019.0],
  [104.6, 419180.0, 2822.0, 2857.0, 118734.0, 1956.0, 67857.0],
  [108.4, 442769.0, 2936.0, 2798.0, 120445.0, 1957.0, 68169.0],
  [110.8, 444546.0, 4681.0, 2637.0, 121950.0, 1958.0, 66513.0],
  [112.6, 482704.0, 3813.0, 2552.0, 123366.0, 1959.0, 68655.0],
  [114.2, 502601.0, 3931.0, 2514.0, 125368.0, 1960.0, 69564.0],
  [115.7, 518173.0, 4806.0, 2572.0, 127852.0, 1961.0, 69331.0],
  [116.9, 554894.0, 4007.0, 2827.0, 130081.0, 1962.0, 70551.0],
]

test "Longley's data gives the certified values to 10 digits" {
  names: List<Text> = ["prices", "product", "jobless", "forces", "people", "year"]
  fit = summary_of(names, rows_of(longley)).fit()
  certified = [
    (15.0618722713733, 84.9149257747669),
    (-0.0358191792925910, 0.0334910077722432),
    (-2.02022980381683, 0.488399681651699),
    (-1.03322686717359, 0.214274163161675),
    (-0.0511041056535807, 0.226073200069370),
    (1829.15146461355, 455.478499142212),
  ]

  for at, (value, error) in certified {
    expect agrees(coefficient(fit, names[at]), value, 10)
    expect agrees(standard_error(fit, names[at]), error, 10)
  }

  expect agrees(intercept(fit), -3482258.63459582, 10)
  expect fit.residual_standard_error is some(error) and agrees(error, 304.854073561965, 10)
  expect fit.r_squared is some(share) and agrees(share, 0.995479004577296, 10)
}

// Summed in floats, the squares of these values would lose all of the variation.
test "a predictor with a large offset keeps its slope" {
  rows = rows_of(List.filled_by(50, at => [2e9 + F64(at), F64(3 * at + at * at % 7)]))
  expect_same_fit(summary_of(["time"], rows).fit(), exact_fit(["time"], rows, [0]), digits: 6)
}

test "a polynomial of degree 10 keeps all of its terms" {
  names = List.filled_by(10, at => "power {at + 1}")
  rows = List.filled_by(40, at => {
    x = 3.0 + F64(at) / 8.0
    Row { values: List.filled_by(10, power => x.powi(power + 1)), response: F64(at * at % 11) }
  })

  exact = exact_fit(names, rows, List.filled_by(10, at => at))
  expect_same_fit(summary_of(names, rows).fit(), exact, digits: 5)
}
