# rowfit
This package explains one number, such as a plant's energy use, from many others, such as its output and the weather. It fits a linear model to a stream of weighted rows, and can then predict new rows and measure what a later period saved.

It keeps no rows. Each is folded into a small summary by Givens rotations, which avoid the precision loss of summing squares. So a billion rows need no more memory than ten, and you can ask for a fit at any moment.

Add it to a Stet project with `stet add PATH/TO/THIS/FOLDER stats/rowfit`.

## Fitting a model
Make a `Summary` with the names of your predictors. Add each row's values and its response, and then ask for a fit.

```stet
import stats/rowfit { Summary }

fn main() {
  var summary = Summary(["celsius", "fahrenheit", "tonnes"])
  _ = summary.add([10.0, 50.0, 4.0], 271.0)
  _ = summary.add([20.0, 68.0, 9.0], 302.0)
  _ = summary.add([5.0, 41.0, 7.0], 324.0, weight: 0.25)
  _ = summary.add([15.0, 59.0, 2.0], 229.0)
  _ = summary.add([25.0, 77.0, rowfit.missing], 260.0)

  fit = summary.fit()
  Console.print("{summary.rejected_rows} rejected, redundant: {fit.redundant().join(", ")}")
  if fit.estimate("tonnes") is some(estimate) and estimate.standard_error is some(error) {
    Console.print("{estimate.coefficient.to_fixed(2)} ± {error.to_fixed(2)} kWh a tonne")
  }

  if summary.fit_subset(["tonnes"]).r_squared is some(share) {
    Console.print("tonnes alone explain {share.to_fixed(2)}")
  }
}
```

prints

```text
1 rejected, redundant: fahrenheit
12.69 ± 0.12 kWh a tonne
tonnes alone explain 0.83
```

The last row was rejected, because it has a missing value. Fahrenheit is *redundant*, because Celsius already explains it, so it gets no coefficient.

A row's weight is its precision: one over its variance, in any unit. A heavy row is still one row, and a sound row of weight 0 changes nothing.

## Measuring a saving
Summarize the rows from before a change, and make a *baseline* of them. Then compare it with a summary of the rows that came after.

```stet
import stats/rowfit { Summary }

fn main() {
  // Each row is a month's daily averages, weighted by its days.
  var before = Summary(["tonnes", "setpoint"])
  _ = before.add([4.0, 20.0], 271.0, weight: 31.0)
  _ = before.add([9.0, 20.0], 334.0, weight: 28.0)
  _ = before.add([7.0, 20.0], 305.0, weight: 31.0)
  _ = before.add([2.0, 20.0], 247.0, weight: 30.0)
  _ = before.add([6.0, 20.0], 298.0, weight: 31.0)
  baseline = before.baseline()

  var after = Summary(["tonnes", "setpoint"])
  _ = after.add([5.0, 20.0], 262.0, weight: 30.0)
  _ = after.add([8.0, 19.0], 297.0, weight: 31.0)

  comparison = baseline.compare(after)
  Console.print(
    "saved {comparison.saving.to_fixed(0)} of {comparison.expected_total.to_fixed(0)} kWh"
  )
  if comparison.uncertainty is some(range) {
    Console.print("95% interval: {range.low.to_fixed(0)} to {range.high.to_fixed(0)}")
  }

  for name in comparison.strayed { Console.print("the baseline can't account for {name}") }

  prediction = baseline.predict([10.0, 20.0])
  Console.print("10 tonnes would have taken {prediction.expected.to_fixed(0)} kWh a day")
}
```

prints

```text
saved 1375 of 18442 kWh
95% interval: 986 to 1764
the baseline can't account for setpoint
10 tonnes would have taken 345 kWh a day
```

The totals are sums of weight × response over the period's accepted rows, and the saving is the expected total less the actual one. So weights of 1 give plain totals, and so do daily averages that are weighted by their days. Give new rows' weights in the same unit as the baseline's.

Always check `strayed`. The setpoint never changed in this baseline, so it's redundant, and the numbers are given as if it had stayed as it was. Before you report an interval, read [the first few limits](#limits).

## Fading earlier rows
A fade multiplies the weight of each row so far by a factor, so that those rows count for less.

```stet
import stats/rowfit { Summary }

fn main() {
  var summary = Summary(["tonnes"])
  for (tonnes, energy) in [(0.0, 10.0), (1.0, 12.0), (2.0, 15.0), (3.0, 16.0), (4.0, 19.0)] {
    _ = summary.add([tonnes], energy)
  }

  // That meter turns out to have had twice the error of the new one, so four times the variance.
  summary.fade(0.25)
  _ = summary.add([5.0], 18.0)
  _ = summary.add([6.0], 19.0)

  if summary.fit().estimate("tonnes") is some(estimate) and estimate.standard_error is some(error) {
    Console.print("{estimate.coefficient.to_fixed(2)} ± {error.to_fixed(2)} kWh a tonne")
  }
}
```

prints

```text
1.37 ± 0.20 kWh a tonne
```

You can fade at any moment, and again later, and the factors multiply. Rows that are added or merged in later keep the weights that they come with. Fits, baselines that are made afterwards and a period's totals all use the faded weights. Both row counts stay as they are, so a faded row is still one row in the degrees of freedom.

## Calls
| Call | What it does |
|-|-|
| `Summary(names, has_intercept: true)` | Starts a summary with no rows. |
| `add(values, response, weight: 1.0)` | Adds a row, and returns `:accepted`, `:rejected(flaw)` or `:weightless`. |
| `add_batch(values, responses, weights: none)` | Adds many rows, whose values come one row after another. Give it thousands at a time. |
| `merge(other)` | Takes in the summary of another shard, with the same predictors in the same order. |
| `fade(factor)` | Takes a factor that is more than 0 and at most 1. |
| `fit(tolerance: 1e-9)` | Fits all of the predictors. A tolerance is at least 0 and less than 1. |
| `fit_subset(names, tolerance: 1e-9)` | Fits the chosen ones, in the order given. |
| `accepted_rows`, `rejected_rows` | Give the counts so far. |
| `bytes.encode(summary)`, `json.encode(summary)` | Write a summary, to save it or send it to another machine. The same modules read it back. |
| `baseline(tolerance: 1e-9)`, `baseline_subset(names, tolerance: 1e-9)` | Return a `Baseline`, whose `fit` is what `fit` or `fit_subset` gives. Later rows don't change it. To keep one, save its summary. |
| `baseline.predict(values, weight: 1.0, level: 0.95)` | Takes a value for each of the fit's predictors, redundant ones too, in its order. Gives the `expected` response with its `uncertainty`, the `reading_uncertainty` of one new reading of that weight, and `strayed`. |
| `baseline.compare(period, level: 0.95)` | Takes a summary of later rows, which needs an intercept and each of the fit's predictors, redundant ones too, and may have others. Gives the `actual_total`, the `expected_total`, the `saving` with its `uncertainty`, and `strayed`. |

A `Fit` has an `intercept`, a list of `terms`, `degrees_of_freedom`, `residual_sum_of_squares`, `residual_standard_error` and `r_squared`. R squared is measured about the weighted mean, or about 0 without an intercept. `fit.redundant()` names the redundant predictors. `fit.estimate(name)` returns a predictor's `coefficient` and `standard_error`, or none if it's redundant.

Standard errors are none until there are more accepted rows than fitted coefficients. The intercept counts as one, and a redundant predictor doesn't. An `Uncertainty` is none until then too. It has a `standard_error`, and a two-sided interval from `low` to `high`, by Student's t with the baseline's degrees of freedom. Its level is from 0.5 to 0.999999.

A row is rejected if it has a missing value (`rowfit.missing`, or any NaN), an infinite one or a negative weight, or is [too large](#at-the-ends-of-a-floats-range). A call that can't be done fails, and changes nothing:
- `fade` fails with a `BadFactor`, if its factor is out of range or missing.
- `predict` and `compare` fail with a `Refusal`: `:wrong_size(…)`, `:bad_value(name)`, `:bad_weight`, `:bad_level`, `:empty_baseline`, `:empty_period`, `:period_lacks_intercept`, `:period_lacks_predictor(name)`, or `:out_of_range` if a number in the answer is too large for a float.
- The others fail with a `Problem`, such as `:unknown_predictor(name)`, or `:wrong_size(…)` for a row of the wrong size, which isn't counted as rejected.

### When a predictor is redundant
A predictor is redundant if the part that the intercept and the earlier kept predictors don't explain is at most `tolerance` times its spread. "Earlier" goes by the order of the list being fitted. The spread is the root of the sum of weight × (value − weighted mean)², so it doesn't matter where a scale has its zero. Without an intercept, its length about zero is used instead.

It's also redundant, at any tolerance, if [rounding hides it](#rounding), or if it has [faded away or been swamped](#a-predictor-that-stops-varying). The others are fitted as if it had been left out.

### When a predictor has strayed
Only a redundant predictor can stray. A row's *gap* is the predictor's value, less what the intercept and the earlier kept predictors give for it in the baseline. It has strayed if two measures of its gaps are both more than ten times the baseline's. The first is the root of: the sum of weight × gap², over the number of rows. The second has the sum of the weights in place of that number. If the baseline has no intercept, only the first is used.

### Speed
With a dozen predictors, a billion rows took 130 seconds in batches on one core of a busy machine, and 730 one at a time. A fade takes about 0.2 microseconds, a prediction 9 and a comparison 50, however many rows there were.

For p predictors, memory and the time for a row, a fade or a prediction grow as p². The time for a fit grows as p³, and for a comparison at most that fast. With 1,000 predictors, a prediction took 0.05 seconds and a comparison 10.

demo/main.stet explains a plant's energy use from a dozen factors, in four shards. Build it with `stet build demo/main.stet -o tmp/demo`, and run `tmp/demo`. For a billion rows, `tmp/demo 1000000000` took 30 seconds on four cores, in 10 MB.

## Limits
Those that ordinary data meets come first.

### In everyday use
- **Intervals and standard errors assume independent errors.** Readings that are close in time often err the same way, and you can then see a saving that isn't there. One year of daily rows was compared with the next, with no true saving, and a correlation of 0.8 between one day's error and the next. Of 1,000 intervals at 95%, 529 left out 0, where about 50 should have.
- **Standard errors take a faded row to be a noisier one.** If it's only older, they come out too small, and so do intervals. With weights falling by 1% a day for five years, 95% intervals held the truth about half the time.
- **A missing value rejects its whole row,** even for a subset that doesn't use that predictor. That row is then missing from a period's totals too, so check the period's `rejected_rows`.
- **A saved summary has no checksum,** so guard it with one of your own. Reading refuses only the damage that is [listed below](#whats-proved). A damaged count can be read, and gives wrong standard errors.
- **A shard that is merged twice counts twice.**
- **Gaps are measured from the kept predictors alone,** so a copy of a dropped predictor strays when that one does.
- **Without an intercept, fading can raise false alarms.** The baseline's gaps shrink with its weights, so rows just like its own can be named as strayed. With an intercept they aren't.
- **A batch is slower if its weights are far apart,** since rows whose weights are over 1e16 apart go as separate batches. With a dozen predictors and weights over a range of 1e100, batches of 1,000 take about three times as long as with equal weights.

### Rounding
- **Batches and merges can change a fit's last digits,** since rows are then rounded in another order.
- **An offset costs about as many digits as it has more than the variation.**
- **Rounding hides an unexplained part that is tiny beside the values themselves.** In a long stream, a predictor is hidden if it varies by less than about 1e-13 of its size, which is 0.2 ms for a Unix time. So is a small one that differs that little from a difference of large ones. The allowance for rounding is about 1e-15 times the root of the row count, and 6e-14 from 4,096 rows on. It's a share of the weighted lengths about zero of the predictor and of the terms that explain it, the intercept among them.
- **One row hides every predictor if it outweighs all the others** 1e26 to 1e30 times, or less where there's an offset. The first row after a very deep fade can do that.
- **A gap that may be rounding error doesn't count as straying.** Near the rows of a long baseline, that's a few times 1e-13 of the values involved. The allowance grows with the new rows' distance from those, as the standard error of a prediction does. It's also larger for a long period, and for light rows if a few of the baseline's outweigh all the rest.

### A predictor that stops varying
A predictor has *settled* when it stays at one value, as a flag does after a retrofit, and the rows in which it had any other hold less than a millionth of the total weight. They may have faded, or have come with such weights. Without an intercept, only a value of 0 counts. A settled predictor keeps its coefficient, with an ever larger standard error, until it's named redundant in one of three ways. It's fitted again as soon as it varies.

1. **Rounding hides it,** if it has settled at a value other than 0. For a flag of 1, that takes about 6,000 fades of 1%.
2. **It has faded away,** once those rows have less than 1e-250 of the weight, or a little later if it took a while to settle. For a flag of 0, that takes about 57,000 fades of 1%. In extreme units it comes sooner: when its spread times the root of that share is less than 1e-280, or less than 1e-280 of the response's weighted length. This drops no predictor that still varies in the heaviest rows, if the values and weights are from 1e-100 to 1e100 in size, or 0.
3. **Other predictors' rounding error has swamped it.** With an intercept, that can happen once those rows have less than 1e-20 of the weight, if the heavy rows keep a relation among the others that they didn't. Three rows that lie on a line can be enough, if they're the first after a deep fade.

In two cases, a predictor can be kept although its coefficient is wrong:
- **One that settles into a relation with others,** and not at a constant, can lose all the digits of its coefficient before rounding hides it. Its standard error is then huge. The other coefficients in a fit that keeps it can lose theirs too, even a settled flag's, so leave it out with `fit_subset`.
- **Without an intercept,** a settled predictor never makes a fit fail, but it can lose digits and still be kept. Two that settle at constants other than 0 are in a relation, and swamping isn't looked for.

### Summaries that earlier builds saved
A saved summary has `carries`, which hold what was rounded off its table, and `means`, which say how far each predictor has settled. One that lacks them is still read. A build that doesn't know them skips them in JSON, but refuses them in bytes.
- **Without `carries`, a constant predictor can get a coefficient, or seem to stray.** That can happen even if all the weights were equal, as it did with 100,000 rows of weight 0.3. The summary keeps its build's rounding error, and gets no larger allowance. Rebuild it from its rows, or leave that predictor out with `fit_subset`.
- **Without `means`, a settled predictor's coefficient keeps any error that it had,** until that predictor varies again or is named redundant. How far each had settled is guessed from its size. So a flag at 0 can be kept too long, and stop following the rows. And a predictor whose values are below about 1e-100 can be named redundant, unless the responses are tiny too.

### At the ends of a float's range
Choose units that keep each value times the root of its weight well between 1e-308 and 1e290 in size.
- **Above 1e290, the row is rejected,** since the table could overflow.
- **Below about 1e-308, the row is still accepted,** but the value loses digits. Below about 1e-324 it counts as 0, with no warning. So responses near 1e-200 with weights of 1e-260 give coefficients of 0 ± 0, and a predictor that small is named redundant.
- **Enough fades can reach that lower limit,** and each fade then loses more digits. If there are a hundred or so fades for each row, a predictor that earlier ones explain exactly can then get a coefficient.
- **A summary that fades and takes no more rows** keeps its coefficients and their standard errors if it has an intercept, because fading stops when the root of its total weight is down to the row count times 2e-308. Values that are far smaller than 1 have lost digits by then. Without an intercept, all of its values lose their digits at the lower limit, and end as zeros.

## What's proved
The proofs cover which calls fail, how rows are counted and what an answer contains. They don't show that any coefficient, standard error, prediction or saving is right, and they don't rule out a panic. Indexes and integer overflow are checked at run time where they aren't proved.
- **A new summary** has the given predictors and intercept, no rows and a table of zeros. Making one fails only if a name is repeated, and gives that name. The table's size never depends on the rows.
- **A row with a missing or infinite value** adds 1 to the rejection count and changes nothing else. One with a positive weight and weighted values of at most 1e290 is counted as accepted, once.
- **A batch's rows** are counted by the same rules, and a batch with no accepted row changes only the rejection count. A merge adds up both counts.
- **Adding or merging fails only** if a size is wrong, the summaries differ in their predictors or intercept, or the counts would overflow. It then gives that cause, and leaves the summary as it was.
- **A fade** fails exactly if its factor is out of range. It never changes either row count, the predictors or whether there's an intercept. It changes nothing at all if it fails, if the factor is 1 or if there are no accepted rows.
- **A fit** has one term for each chosen predictor, in order, and `redundant()` and `estimate(name)` report those terms truly. Its degrees of freedom are the accepted rows less the fitted coefficients, and are never negative. Every coefficient has a standard error if they're more than 0, and otherwise none has.
- **A fit fails only** for a repeated or unknown name, which it gives, or with `:out_of_range`. A baseline can be made exactly when its fit can, and has that very fit.
- **`predict` and `compare`** need a level in range, and a baseline with an accepted row. `predict` needs a row of the right size, with finite values and a positive, finite weight. `compare` needs a period with an intercept, each of the fit's predictors and an accepted row. Without one of those, the call fails and gives a true cause. With all of them, it can only fail with `:out_of_range`.
- **A prediction and a comparison** have standard errors and intervals exactly when the fit has standard errors, and name only redundant predictors as strayed.
- **Coefficients, their standard errors, and all the numbers in a prediction or a comparison are finite,** because that's checked on every call, which fails with `:out_of_range` if one isn't.
- **Saving and reading** hand a summary's contents to the encoder, and take them from the decoder, unchanged. Missing carries are read as zeros.
- **Reading refuses a summary** exactly if a name is repeated, a count is negative or too large, or the table or the means are malformed. That means the wrong shape, a negative diagonal or total weight, a share of the weight outside 0 to 1, a number that is too large or not finite, or more rows in use than were accepted.

## What's only tested
None of the arithmetic is proved. These are only tested:
- **The numbers** in a fit, a prediction or a saving are compared with least squares in exact fractions, on generated mixes of rows, batches, merges, fades and saves. Longley's data gives NIST's certified values to 10 digits, and Student's multiplier agrees with mpmath to 11.
- **Which predictors are redundant or have strayed** is compared with the same model. The tolerance, the allowance for rounding and the limits for settling and fading away are tried from just above and just below.
- **Rounding error doesn't build up** over a billion rows, or over summaries that are merged up to 2^58 rows. test/long_stream.stet tries millions of rows, and slow/billion_rows.stet the billion.
- **A summary that was saved can be read back** from its bytes or its JSON, and goes on just as the original does.
- **Floats of any size** give no NaN, no negative standard error and no R squared outside 0 to 1, and `:out_of_range` means that the true answer is too large for a float.
