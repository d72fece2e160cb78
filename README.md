# rowfit
Fits a linear model to a stream of weighted rows, without keeping them. Each row is folded into a small triangular table by Givens rotations, which avoid the precision loss of summing squares. At any moment you can ask for the coefficients, standard errors and fit of any subset of the predictors, and summaries of separate shards can be merged. Earlier rows can be faded, so that they count for less. A fit can also serve as a baseline, to predict new rows and to measure what a later period saved.

Add it to a Stet project with `stet add PATH/TO/THIS/FOLDER stats/rowfit`. Then this program

```stet
import stats/rowfit { Summary }

fn main() {
  var summary = Summary(["celsius", "fahrenheit", "tonnes"])
  _ = summary.add([10.0, 50.0, 4.0], 271.0)
  _ = summary.add([20.0, 68.0, 9.0], 302.0)
  _ = summary.add([5.0, 41.0, 7.0], 324.0, weight: 0.25)
  _ = summary.add([15.0, 59.0, 2.0], 229.0)
  _ = summary.add([25.0, 77.0, rowfit.missing], 260.0)

  fit = summary.fit()
  Console.print("{summary.rejected_rows} rejected, redundant: {fit.redundant().join(", ")}")
  if fit.estimate("tonnes") is some(estimate) and estimate.standard_error is some(error) {
    Console.print("{estimate.coefficient.to_fixed(2)} ± {error.to_fixed(2)} kWh a tonne")
  }

  if summary.fit_subset(["tonnes"]).r_squared is some(share) {
    Console.print("tonnes alone explain {share.to_fixed(2)}")
  }
}
```

prints

```text
1 rejected, redundant: fahrenheit
12.69 ± 0.12 kWh a tonne
tonnes alone explain 0.83
```

demo/main.stet explains a plant's energy use from a dozen factors, in four shards. Build it with `stet build demo/main.stet -o tmp/demo`, and run `tmp/demo`, or `tmp/demo 1000000000` for a billion rows.

## Calls
| Call | What it does |
|-|-|
| `Summary(names, has_intercept: true)` | Starts a summary with no rows. |
| `add(values, response, weight: 1.0)` | Adds a row, and returns `:accepted`, `:rejected(flaw)` or `:weightless`. |
| `add_batch(values, responses, weights: none)` | Adds many rows, whose values come one row after another. Give it thousands at a time. Rows whose weights are over 1e16 apart go as separate batches. |
| `merge(other)` | Takes in a summary with the same predictors, in the same order. |
| `fade(factor)` | Multiplies the weight of each row so far by a factor that is more than 0 and at most 1. |
| `fit(tolerance: 1e-9)` | Fits all of the predictors. |
| `fit_subset(names, tolerance: 1e-9)` | Fits the chosen ones, in the order given. |
| `accepted_rows`, `rejected_rows` | The counts so far. |
| `bytes.encode(summary)`, `json.encode(summary)` | Write a summary, to save it or send it to another machine. The same modules read it back. |

One of these calls that can't be done fails with a `Problem`, such as `:unknown_predictor(name)` or `:wrong_size(…)`. Only `fade` fails with a `BadFactor` instead, if its factor is out of range or missing.

A `Fit` has an `intercept`, a list of `terms`, `degrees_of_freedom`, `residual_sum_of_squares`, `residual_standard_error` and `r_squared`. `fit.redundant()` names the redundant predictors. `fit.estimate(name)` returns a predictor's `coefficient` and `standard_error`, or none if it's redundant.

A `tolerance` is at least 0 and less than 1. `r_squared` is measured about the weighted mean, or about 0 without an intercept. A missing value rejects its row for every subset. Batches and merges can change a fit's last digits.

A build that doesn't know `carries` or `means` skips them in JSON, but refuses them in bytes. In a summary that was written without `means`, a predictor whose values are below about 1e-100 can be named redundant, unless the responses are tiny too.

- **Weights** are precisions: one over a row's variance, in any unit. A heavy row is still one row, and a sound row of weight 0 changes nothing.
- **A row is rejected** if it has a missing value (`rowfit.missing`, or any NaN), an infinite one or a negative weight. So is one where a value times the root of the weight is over 1e290 in size, since the table could overflow.
- **The lower limit** on a value times the root of the weight is about 1e-308, and a row below it is still accepted. Such a value loses digits, and below about 1e-324 it counts as 0, with no warning. So responses near 1e-200 with weights of 1e-260 give coefficients of 0 ± 0, and a predictor that small is named redundant. Choose units that keep clear of both limits.
- **A predictor is redundant** if the part that the intercept and the earlier kept predictors don't explain is at most `tolerance` times its spread. That's the root of the sum of weight × (value − weighted mean)², so it doesn't matter where a scale has its zero. Without an intercept, its length is measured about zero instead. "Earlier" goes by the order of the list being fitted. One that has [faded away](#a-predictor-that-settles) is redundant too.
- **Rounding hides** an unexplained part that is tiny beside the values themselves, and such a predictor is redundant at any tolerance. The allowance is about 1e-15 times the root of the row count, and 6e-14 from 4,096 rows on. It's a share of the weighted lengths about zero of the predictor and of the terms that explain it, the intercept among them. So in a long stream, a predictor is hidden if it varies by less than about 1e-13 of its size, which is 0.2 ms for a Unix time. So is a small one that differs that little from a difference of large ones. And one row hides every predictor if it outweighs all the others 1e26 to 1e30 times, or less where there's an offset.
- **Standard errors** are none until there are more accepted rows than fitted coefficients. The intercept counts as one, and a redundant predictor doesn't.
- **Guard a summary that you store or send,** with a checksum of your own. It has none, and reading refuses only the damage that is listed below. A damaged count can be read, and gives wrong standard errors. A shard that is merged twice counts twice.
- **A summary that was written without `carries`,** by an early build, keeps that build's rounding error, and gets no larger allowance. That error can exceed the allowance even if all the weights were equal, as it did for 100,000 rows of weight 0.3. A constant predictor then gets a coefficient, or seems to stray. Rebuild such a summary from its rows, or leave that predictor out with `fit_subset`.

With a dozen predictors, a billion rows took 130 seconds in batches on one core of a busy machine, and 730 one at a time. The demo took 30 seconds for them on four cores, in 10 MB. For p predictors, memory and the time for a row grow as p², and the time for a fit as p³.

## Fading earlier rows
```stet
import stats/rowfit { Summary }

fn main() {
  var summary = Summary(["tonnes"])
  for (tonnes, energy) in [(0.0, 10.0), (1.0, 12.0), (2.0, 15.0), (3.0, 16.0), (4.0, 19.0)] {
    _ = summary.add([tonnes], energy)
  }

  // That meter turns out to have had twice the error of the new one, so four times the variance.
  summary.fade(0.25)
  _ = summary.add([5.0], 18.0)
  _ = summary.add([6.0], 19.0)

  if summary.fit().estimate("tonnes") is some(estimate) and estimate.standard_error is some(error) {
    Console.print("{estimate.coefficient.to_fixed(2)} ± {error.to_fixed(2)} kWh a tonne")
  }
}
```

prints

```text
1.37 ± 0.20 kWh a tonne
```

You can fade at any moment, and again later: the factors multiply. Rows that are added or merged in later keep the weights that they come with. Fits, baselines that are made afterwards and a period's totals all use the faded weights. Both row counts stay as they are, so a faded row is still one row in the degrees of freedom.

- **Standard errors take a faded row to be a noisier one.** If it's only older, they come out too small, and so do intervals. With weights falling by 1% a day for five years, 95% intervals held the truth about half the time.
- **Without an intercept, fading can raise false alarms.** The baseline's gaps shrink with its weights, so rows just like its own can be named as strayed. With an intercept they aren't.
- **The lower limit applies to faded weights,** and enough fades can reach it. Below it, each fade loses more digits. So if values are that small, and there are a hundred or so fades for each row, a predictor that earlier ones explain exactly can get a coefficient.
- **A summary that takes no more rows** keeps its coefficients and their standard errors if it has an intercept, because fading stops when the root of its total weight is down to the row count times 2e-308. Values that are far smaller than 1 have lost digits by then. Without an intercept, all of its values lose their digits at the lower limit, and end as zeros.

With a dozen predictors, a fade takes about 0.2 microseconds, which is less than adding a row. It grows as p².

### A predictor that settles
A predictor has settled when it stays at one value, as a flag does after a retrofit, and the rows in which it had any other hold less than a millionth of the total weight. They may have faded, or have come with such weights. Without an intercept, only a value of 0 counts. A settled predictor keeps its coefficient, with an ever larger standard error, until it's named redundant in one of three ways. The others are then fitted as if it had been left out, and it's fitted again as soon as it varies.

- **Rounding hides it,** if it has settled at a value other than 0. That's when it varies by less than about 1e-13 of its size, as for any predictor. For a flag of 1, it takes about 6,000 fades of 1%.
- **It has faded away,** once those rows have less than 1e-250 of the weight, or a little later if it took a while to settle. For a flag of 0, that takes about 57,000 fades of 1%. In extreme units it comes sooner: when its spread times the root of that share is less than 1e-280, or less than 1e-280 of the response's weighted length. This drops no predictor that still varies in the heaviest rows, if the values and weights are from 1e-100 to 1e100 in size, or 0.
- **Other predictors' rounding error has swamped it.** With an intercept, that can happen once those rows have less than 1e-20 of the weight, if the heavy rows keep a relation among the others that they didn't. Three rows that lie on a line can be enough, if they're the first after a deep fade.

There are three limits:
- **A predictor that settles into a relation with others,** and not at a constant, can lose all the digits of its coefficient before rounding hides it. So can the other coefficients in a fit that keeps it, even a settled flag's, so leave it out with `fit_subset`. Its standard error is then huge.
- **Without an intercept,** a settled predictor never makes a fit fail, but it can lose digits and still be kept. Two that settle at constants other than 0 are in a relation, and swamping isn't looked for.
- **A summary that was written without `means`,** by an earlier build, keeps any error that a settled predictor's coefficient already had, until that predictor varies again or is named redundant. How far each had settled is guessed from its size, so a flag at 0 can also be kept too long, and stop following the rows.

## Measuring a saving
```stet
import stats/rowfit { Summary }

fn main() {
  // Each row is a month's daily averages, weighted by its days.
  var before = Summary(["tonnes", "setpoint"])
  _ = before.add([4.0, 20.0], 271.0, weight: 31.0)
  _ = before.add([9.0, 20.0], 334.0, weight: 28.0)
  _ = before.add([7.0, 20.0], 305.0, weight: 31.0)
  _ = before.add([2.0, 20.0], 247.0, weight: 30.0)
  _ = before.add([6.0, 20.0], 298.0, weight: 31.0)
  baseline = before.baseline()

  var after = Summary(["tonnes", "setpoint"])
  _ = after.add([5.0, 20.0], 262.0, weight: 30.0)
  _ = after.add([8.0, 19.0], 297.0, weight: 31.0)

  comparison = baseline.compare(after)
  Console.print(
    "saved {comparison.saving.to_fixed(0)} of {comparison.expected_total.to_fixed(0)} kWh"
  )
  if comparison.uncertainty is some(range) {
    Console.print("95% interval: {range.low.to_fixed(0)} to {range.high.to_fixed(0)}")
  }

  for name in comparison.strayed { Console.print("the baseline can't account for {name}") }

  prediction = baseline.predict([10.0, 20.0])
  Console.print("10 tonnes would have taken {prediction.expected.to_fixed(0)} kWh a day")
}
```

prints

```text
saved 1375 of 18442 kWh
95% interval: 986 to 1764
the baseline can't account for setpoint
10 tonnes would have taken 345 kWh a day
```

| Call | What it does |
|-|-|
| `summary.baseline(tolerance: 1e-9)`, `summary.baseline_subset(names, tolerance: 1e-9)` | Fit as `fit` and `fit_subset` do, and return a `Baseline`, whose `fit` is that fit. Later rows don't change it. To keep one, save its summary. |
| `baseline.predict(values, weight: 1.0, level: 0.95)` | Takes a value for each of the fit's predictors, redundant ones too, in its order. Gives the `expected` response with its `uncertainty`, the `reading_uncertainty` of one new reading of that weight, and `strayed`. |
| `baseline.compare(period, level: 0.95)` | Takes a summary of later rows, which needs an intercept and each of the fit's predictors, and may have others. Gives the `actual_total`, the `expected_total`, the `saving` with its `uncertainty`, and `strayed`. |

An `Uncertainty` has a `standard_error`, and an interval from `low` to `high`. It's none if the fit has no standard errors. `predict` and `compare` fail with a `Refusal`: `:wrong_size(…)`, `:bad_value(name)`, `:bad_weight`, `:bad_level`, `:empty_baseline`, `:empty_period`, `:period_lacks_intercept`, `:period_lacks_predictor(name)`, or `:out_of_range` if a number in the answer is too large for a float.

- **Intervals assume independent errors,** and so do standard errors. Readings that are close in time often err the same way, and the true uncertainty is then larger. An interval is two-sided, by Student's t with the baseline's degrees of freedom, at a level from 0.5 to 0.999999.
- **Totals** are sums of weight × response over the period's accepted rows, and the saving is the expected total less the actual one. So weights of 1 give plain totals, and so do daily averages that are weighted by their days. Give new rows' weights in the same unit as the baseline's.
- **Check `strayed`.** A redundant predictor adds nothing to an answer, so the numbers are given as if it had stayed as it was. A row's gap is the predictor's value, less what the intercept and the earlier kept predictors give for it in the baseline. Only kept predictors count in that, so a copy of a dropped predictor strays when that one does.
- **A predictor has strayed** if two measures of its gaps are both more than ten times the baseline's. The first is the root of: the sum of weight × gap², over the number of rows. The second is the weighted gap, which has the sum of the weights in place of that number. If the baseline has no intercept, only the first is used.
- **A gap that may be rounding error doesn't count.** The allowance is the fit's, so near the rows of a long baseline it's a few times 1e-13 of the values involved. It grows with the new rows' distance from those, as the standard error of a prediction does. It's also larger for light rows, if a few of the baseline's outweigh all the rest.

With a dozen predictors, a prediction takes about 9 microseconds and a comparison about 50, however many rows there were. They grow as p² and at most p³: with 1,000 predictors, they took 0.05 and 10 seconds.

## What's proved
The proofs cover which calls fail, how rows are counted and what an answer contains. They don't show that any coefficient, standard error, prediction or saving is right, and they don't rule out a panic.
- A new summary has the given predictors and intercept, no rows and a table of zeros. Making one fails only if a name is repeated, and the problem gives that name.
- `add` fails only if the row is the wrong size or the counts would overflow. Otherwise a row with a missing or infinite value adds 1 to the rejection count and changes nothing else. One with a positive weight and values within the upper limit is counted as accepted, once.
- A batch's rows are counted by the same rules, each with its own values and weight. A batch with no accepted row changes only the rejection count.
- A merge adds up both counts. It fails only if the summaries differ in their predictors or intercept, or the counts would overflow.
- A fade fails exactly if its factor isn't more than 0 and at most 1. It never changes either row count, the predictors or whether there's an intercept. It changes nothing at all if it fails, if the factor is 1 or if there are no accepted rows.
- An `add`, `add_batch` or `merge` that fails gives the problem for its cause, and leaves the summary as it was.
- A fit fails if a chosen name is repeated or unknown, and the problem gives that name. Its coefficients and their standard errors are finite, because that's checked on every call, and it fails with `:out_of_range` if one isn't. Nothing else makes it fail.
- A fit has one term for each chosen predictor, in order. `redundant()` names exactly those that have no coefficient. `estimate(name)` gives the estimate of the term with that name, and fails only if there's no such term.
- The degrees of freedom are the accepted rows less the fitted coefficients. They're never negative, because a fit stops keeping predictors once it has a coefficient for each row.
- Every coefficient in a fit has a standard error if there are more accepted rows than fitted coefficients, and otherwise none has.
- Saving hands a summary's predictors, intercept, counts, table and means to the encoder unchanged, and reading takes them from the decoder unchanged. The bytes and JSON in between are only tested, and so is the rule that a summary that you saved can always be read back.
- Reading refuses a summary exactly if a name is repeated, a count is negative or too large, or the table or the means are malformed. That means the wrong shape, a negative diagonal or total weight, a share of the weight outside 0 to 1, a number that is too large or not finite, or more rows in use than were accepted.
- The size of the table depends only on the number of predictors and on whether there's an intercept.
- A baseline can be made exactly when its fit can, and its `fit` is that very fit.
- `predict` needs a row of the right size, with finite values and a positive, finite weight. `compare` needs a period with an intercept, each of the fit's predictors and an accepted row. Both need a level in range, and a baseline with an accepted row. Without one of those the call fails, and gives a true cause. With all of them, it can only fail with `:out_of_range`.
- Every number in a prediction or a comparison is finite, because that's checked on every call. They have standard errors and intervals exactly when the fit has standard errors.
- Only redundant predictors are named as strayed. That one which has strayed is named is only tested, and so is their order.

For fits, predictions and comparisons alike, it's only tested that `:out_of_range` means that the true answer is too large for a float.

## What's only tested
None of the arithmetic is proved: what an accepted row, a merge or a fade does to the table, the values in a fit, a prediction or a saving, and which predictors are found redundant or strayed.
- Fits of generated rows, in any subset and from merged shards, are compared with least squares in exact fractions. So are summaries that were merged up to 2^58 rows. Longley's data gives NIST's certified values to 10 digits, and models of up to 130 predictors give the fit that is worked out by hand.
- Which predictors are redundant is compared with the rule in exact fractions, at six tolerances, and is the same after offsets of up to ten million are added. One that is explained exactly is tried with offsets of up to 2^52, in units down to the smallest float, at tiny weights with and without an intercept, and after merges that repeat the rows up to 2^54 times.
- The default tolerance and the allowance for rounding are tried from just above and just below, the second both for predictors and for R squared. With a tolerance of 0, variation of a trillionth is still found after the rows have been repeated up to 2^55 times.
- That real rounding error stays within the allowance is tried on long runs of one weight, and on light rows among some up to 1e14 times as heavy. Those are added one by one, in a batch and as shards, and with the summary saved and read back after each.
- Generated floats of any size give no NaN, no negative standard error and no R squared outside 0 to 1.
- Batches of up to 100,000 rows are compared with adding their rows one by one. Bad rows among good ones don't change a fit's last bit.
- A summary that was written is accepted when it's read, and has the same fit, also after more rows. There is no checksum, so a number that was changed to another plausible one isn't noticed.
- Generated mixes of rows, batches, merges, fades and saves are compared with exact fractions on rows with the faded weights, and so are faded baselines and periods. The factors of 100,000 fades multiply to 14 digits, and such a run doesn't make up variation.
- A faded summary of any floats is accepted when it's read. Fading one predictor, or all of the rows, below what a float holds is tried both in large steps and in small ones.
- Predictors that settle at a constant are compared with exact fractions, however their rows arrive, in units from 1e-100 to 1e100, and with the earlier rows faded by as much as 1e-1000. Each has its coefficient or is redundant, also beside others that fall into a relation, and one that varies in the heaviest rows is kept. The limits for settling and for fading away are tried from just above and just below.
- Rows with gaps like a baseline's own don't stray after generated fades, and much larger gaps do.
- Over a long stream, the coefficients, standard errors, residuals and R squared don't drift, and a redundant predictor is still found. test/long_stream.stet tries millions of rows, and slow/billion_rows.stet a billion. Both also try it with a fade before each row, as a period and as a baseline.
- Predictions, totals, savings, their standard errors and what has strayed are compared with exact fractions, for any subset of merged shards at three tolerances, and with offsets of up to 1e12. An offset costs about as many digits as it has more than the variation.
- Rows that keep an exact relation are tried at up to 1e200 times the baseline's spread, in units down to the smallest float, with weights up to 1e14 apart, and with the rows repeated up to 2^50 times. Breaks of a ten-billionth are found, and the allowance is tried from just above and just below.
- Student's multiplier is compared to 11 digits with 60 values from mpmath, at up to 2^63 − 1 degrees of freedom. It's also put back into the distribution's finite sum, at every count up to 1,200.

Indexes and integer overflow are checked at run time where they aren't proved.
