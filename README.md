# rowfit
Fits a linear model to a stream of weighted rows, without keeping them. Each row is folded into a small triangular table by Givens rotations, which avoid the precision loss of summing squares. At any moment you can ask for the coefficients, standard errors and fit of any subset of the predictors, and summaries of separate shards can be merged.

Add it to a Stet project with `stet add PATH/TO/THIS/FOLDER stats/rowfit`. Then this program

```stet
import stats/rowfit { Summary }

fn main() {
  var summary = Summary(["celsius", "fahrenheit", "tonnes"])
  _ = summary.add([10.0, 50.0, 4.0], 271.0)
  _ = summary.add([20.0, 68.0, 9.0], 302.0)
  _ = summary.add([5.0, 41.0, 7.0], 324.0, weight: 0.25)
  _ = summary.add([15.0, 59.0, 2.0], 229.0)
  _ = summary.add([25.0, 77.0, rowfit.missing], 260.0)

  fit = summary.fit()
  Console.print("{summary.rejected_rows} rejected, redundant: {fit.redundant().join(", ")}")
  if fit.estimate("tonnes") is some(estimate) and estimate.standard_error is some(error) {
    Console.print("{estimate.coefficient.to_fixed(2)} ± {error.to_fixed(2)} kWh a tonne")
  }

  if summary.fit_subset(["tonnes"]).r_squared is some(share) {
    Console.print("tonnes alone explain {share.to_fixed(2)}")
  }
}
```

prints

```text
1 rejected, redundant: fahrenheit
12.69 ± 0.12 kWh a tonne
tonnes alone explain 0.83
```

demo/main.stet explains a plant's energy use from a dozen factors, in four shards. Build it with `stet build demo/main.stet -o tmp/demo`, and run `tmp/demo`, or `tmp/demo 1000000000` for a billion rows.

## Calls
| Call | What it does |
|-|-|
| `Summary(names, has_intercept: true)` | Starts a summary with no rows. |
| `add(values, response, weight: 1.0)` | Adds a row, and returns `:accepted`, `:rejected(flaw)` or `:weightless`. |
| `add_batch(values, responses, weights: none)` | Adds many rows, whose values come one row after another. Give it thousands at a time. |
| `merge(other)` | Takes in a summary with the same predictors, in the same order. |
| `fit(tolerance: 1e-9)` | Fits all of the predictors. |
| `fit_subset(names, tolerance: 1e-9)` | Fits the chosen ones, in the order given. |
| `accepted_rows`, `rejected_rows` | The counts so far. |
| `bytes.encode(summary)`, `json.encode(summary)` | Write a summary, to save it or send it to another machine. The same modules read it back. |

A call that can't be done fails with a `Problem`, such as `:unknown_predictor(name)` or `:wrong_size(…)`.

A `Fit` has an `intercept`, a list of `terms`, `degrees_of_freedom`, `residual_sum_of_squares`, `residual_standard_error` and `r_squared`. `fit.redundant()` names the redundant predictors. `fit.estimate(name)` returns a predictor's `coefficient` and `standard_error`, or none if it's redundant.

- **Weights** are precisions: one over a row's variance, in any unit. A heavy row is still one row, and a sound row of weight 0 changes nothing.
- **A row is rejected** if it has a missing value (`rowfit.missing`, or any NaN), an infinite one or a negative weight. So is one where a value times the root of the weight is over 1e290 in size, since the table could overflow.
- **The lower limit** on a value times the root of the weight is about 1e-308, and a row below it is still accepted. Such a value loses digits, and below about 1e-324 it counts as 0, with no warning. So responses near 1e-200 with weights of 1e-260 give coefficients of 0 ± 0, and a predictor that small is named redundant. Choose units that keep clear of both limits.
- **A predictor is redundant** if the part that the intercept and the earlier kept predictors don't explain is at most `tolerance` times its spread. That's the root of the sum of weight × (value − weighted mean)², so it doesn't matter where a scale has its zero. Without an intercept, its length is measured about zero instead. "Earlier" goes by the order of the list being fitted.
- **Rounding hides** an unexplained part that is tiny beside the values themselves, and such a predictor is redundant at any tolerance. The allowance is about 1e-15 times the root of the row count, and 6e-14 from 4,096 rows on. It's a share of the weighted lengths about zero of the predictor and of the terms that explain it, the intercept among them. So in a long stream, a predictor is hidden if it varies by less than about 1e-13 of its size, which is 0.2 ms for a Unix time. So is a small one that differs that little from a difference of large ones. And one row hides every predictor if it outweighs all the others 1e26 to 1e30 times, or less where there's an offset.
- **Standard errors** are none until there are more accepted rows than fitted coefficients. The intercept counts as one, and a redundant predictor doesn't.
- **Guard a summary that you store or send,** with a checksum of your own. It has none, and reading refuses only the damage that is listed below. A damaged count can be read, and gives wrong standard errors. A shard that is merged twice counts twice.
- **A summary that was written without `carries`,** by an early build, keeps that build's rounding error. If its weights were a billion times apart or so, that can exceed the allowance, and a constant predictor then gets a coefficient. Rebuild such a summary from its rows, or leave that predictor out with `fit_subset`.

With a dozen predictors, a billion rows took 140 seconds in batches on one core, and 530 one at a time. The demo took 40 seconds for them on four cores, in 10 MB. For p predictors, memory and the time for a row grow as p², and the time for a fit as p³.

## What's proved
These hold for every call that returns.
- A new summary has the given predictors and intercept, no rows and a table of zeros. It's refused only if a name is repeated, and the problem gives that name.
- A row is refused only if it's the wrong size or the counts would overflow. Otherwise one with a missing or infinite value adds 1 to the rejection count and changes nothing else, and one with a positive weight and values within the limit is counted as accepted, once.
- A batch's rows are counted by the same rules, each with its own values and weight. A batch with no accepted row changes only the rejection count.
- A merge adds up both counts. It's refused only if the models differ or the counts would overflow.
- An `add`, `add_batch` or `merge` that fails gives the problem for its cause, and leaves the summary as it was.
- A fit is refused exactly if a chosen name is repeated or unknown, which the problem then gives, or with `:out_of_range` if a coefficient or a standard error came out as infinite or NaN. So those in a fit are always finite. That they only overflow when the true value is too large is only tested.
- A fit has one term for each chosen predictor, in order. `redundant()` names exactly those that have no coefficient. `estimate(name)` gives the estimate of a term with that name, and fails only if there's none.
- The degrees of freedom are the accepted rows less the fitted coefficients. They're never negative, because a fit stops keeping predictors once it has a coefficient for each row.
- Every coefficient in a fit has a standard error if there are more accepted rows than fitted coefficients, and otherwise none has.
- A summary is written with its own predictors, intercept, counts and table, and one that is read has those that it was given. It's refused exactly if a name is repeated, a count is negative or too large, or the table has the wrong shape, a number that is too large or not finite, or more rows in use than were accepted. This proof stops at the `Snapshot`, so its bytes and JSON are only tested.
- The size of the table depends only on the number of predictors and on whether there's an intercept.

## What's only tested
None of the arithmetic is proved: what an accepted row or a merge does to the table, the values in a fit, and which predictors are found redundant.
- Fits of generated rows, in any subset and from merged shards, are compared with least squares in exact fractions. So are summaries that were merged up to 2^58 rows. Longley's data gives NIST's certified values to 10 digits, and models of up to 130 predictors give the fit that is worked out by hand.
- Which predictors are redundant is compared with the rule in exact fractions, at six tolerances, and is the same after offsets of up to ten million are added. One that is explained exactly is tried with offsets of up to 2^52, in units down to the smallest float, and after merges that repeat the rows up to 2^54 times.
- The default tolerance and the allowance for rounding are tried from just above and just below, the second both for predictors and for R squared. With a tolerance of 0, variation of a trillionth is still found after the rows have been repeated up to 2^55 times.
- That real rounding error stays within the allowance is tried on long runs of one weight, and on light rows among some up to 1e14 times as heavy. Those are added one by one, in a batch and as shards, and with the summary saved and read back after each.
- Generated floats of any size give no NaN, no negative standard error and no R squared outside 0 to 1.
- Batches of up to 100,000 rows are compared with adding their rows one by one. Bad rows among good ones don't change a fit's last bit.
- A summary that was written is accepted when it's read, and has the same fit, also after more rows. There is no checksum, so a number that was changed to another plausible one isn't noticed.
- Over a long stream, the coefficients, standard errors, residuals and R squared don't drift, and a redundant predictor is still found. test/long_stream.stet tries millions of rows, and slow/billion_rows.stet a billion.

Indexes and integer overflow are checked at run time where they aren't proved.
