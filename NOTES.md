# Notes

## Open questions
- **Is the first limit on rule 18 acceptable?** The ticket lets a predictor that settles into a relation lose digits. While a fit still keeps it, its error passes to the other coefficients, and a flag that settled at the same time was off by 4%. I took that as the same limit. Once it's redundant or left out, the flag is right or redundant.

## Rules that must always hold
1. The coefficients, standard errors and fit of any subset are those of weighted least squares on the accepted rows, even where summing squares would have lost them.
2. A row with a missing or infinite value changes only the rejection count, and a good row is counted exactly once.
3. Merged shards give what one stream of all their rows would have given, to within rounding.
4. A predictor that earlier ones explain, or that has faded away or been swamped, is named as redundant and has no coefficient, and the others are fitted as if it had been left out.
5. There are no standard errors until there are more rows than fitted coefficients, and then every coefficient has one.
6. A summary doesn't grow with its rows.
7. A call that fails leaves the summary as it was.
8. Rounding error doesn't build up with the rows, whatever their weights, and however often a summary is merged, faded, or saved and read back.
9. With an intercept, adding a constant to a predictor doesn't change which predictors are named redundant, unless the constant is so large that rounding hides what was unexplained.
10. A predictor that earlier ones explain exactly is named redundant, with or without an intercept, at any tolerance, with any offset, and after any number of rows and merges. One limit on this rule is a summary that was written without `carries`. It gets no larger allowance for rounding, so if its weights were a billion times apart, a constant predictor in it can get a coefficient. The second is a predictor whose weighted values are below about 1e-308, in a summary with a hundred or so fades for each row.
11. Predictions, savings and their standard errors are those of weighted least squares, with any offset, even where summing squares would have lost them.
12. New rows that break an exact relation among a baseline's predictors by more than rounding always get the redundant one named. Rows that keep it never do, however far they lie from the baseline's. The limits on rule 10 apply here too. Another limit is that a gap is measured from the kept predictors alone. So if a relation involves one that was dropped, the other is named along with it, although the relation was kept, and a break between the two isn't named until it's ten times the baseline's gaps.
13. Any fit can serve as a baseline. Rows that its summary takes later don't change it, and asking it changes no summary.
14. A prediction or a saving has standard errors and intervals exactly when its baseline's fit has standard errors.
15. A faded summary answers as if its rows had come with the faded weights. The limit on this rule is that, with an intercept, fading stops when the root of the total weight is down to the row count times 2e-308. Rule 10 would fail further down, where a float loses the intercept before it loses a large constant.
16. Fading changes neither row count.
17. With an intercept, rows whose gaps are like the baseline's own don't stray, however it was faded.
18. With an intercept, a predictor that settles at a constant has its right coefficient or is named redundant, however far its earlier rows fade. With or without one, it never makes the fit fail. The limits on this rule are a predictor that settles into a relation with others, which can cost the others their digits too for as long as it's kept, and a summary that was written without `means`.
19. The rule for a predictor that has faded away, which README.md gives, drops none that still varies in the heaviest rows, if the values and weights are from 1e-100 to 1e100 in size, or 0.

## Other rules
- With an intercept, a predictor is redundant if the part that the intercept and the earlier kept predictors don't explain is at most the tolerance times its spread: the root of the sum of weight × (value − weighted mean)², over the accepted rows. Without one, its length is measured about zero. A part that is small enough to be rounding error is redundant at any tolerance.
- "Earlier" means the intercept, and then the order of the list being fitted.
- A weight is a precision: a row of weight 2 has half the variance, and a heavy row is still one row.
- A negative weight is rejected and counted. A sound row of weight 0 changes nothing.
- A row whose weighted values are too small for a float is accepted.
- Reading refuses only the damage that README.md lists, and there is no checksum. So a damaged count can be read, even one that counts rows in an empty table.
- With no accepted rows, a fit has no intercept and names every predictor as redundant.
- A row of the wrong size is the caller's mistake: the call fails, and it isn't counted as rejected.
- A missing value rejects its row for every subset, even one that doesn't use that predictor.
- A row of weight 0 that has a missing or infinite value is rejected.
- R squared is about the weighted mean, or about 0 if there's no intercept. It's none if the response doesn't vary.
- A fit fails with `out_of_range` if a coefficient or a standard error is too large for a float. A residual sum of squares that is too large is infinite.
- A tolerance is at least 0 and less than 1. Rounding error is allowed for as well, at about 1e-15 times the root of the row count, of the lengths about zero of the columns involved. That stops growing at 4,096 rows, where it's 6e-14. R squared is none if the response varies by no more than that share of its own length.
- A predictor's length counts in that allowance as at least the row count times 2e-308, since smaller floats are rounded more coarsely. Rule 10 would fail for such values otherwise. Without an intercept, that doesn't apply to the first predictor that isn't 0, since nothing could explain it.
- Batches and merges can change a fit's last digits, since rows are then rounded in another order.
- A shard that is merged twice counts twice.
- A written summary has `carries`: what was rounded off each cell. One without them is read too. A build that doesn't know them skips them in JSON, but refuses them in bytes. The same goes for its `means`, which the next rows are measured from, and which say how far each predictor has settled. One that was read without those gets them when it takes more rows. How far its predictors had settled is then guessed from how short their columns are, so one whose values are below about 1e-100 can be named redundant, unless the responses are tiny too.
- An interval is two-sided, by Student's t with the baseline's degrees of freedom, and its multiplier is right to nine digits. Its level is from 0.5 to 0.999999.
- A new reading's variance is the expected response's, plus the residual variance over the weight. A saving's is the expected total's, plus the residual variance times the period's total weight.
- A redundant predictor has strayed if the root mean square of its gaps in the new rows, each times the root of its weight, is more than ten times that in the baseline's. With an intercept, their weighted gap, as README.md gives it, must be more than ten times the baseline's as well. It's named, and the numbers are still given. A gap small enough to be rounding error doesn't count.
- The allowance for rounding in a gap is the fit's own, times the root of the new rows' leverage, plus the same allowance on the new rows. So it grows with their distance from the baseline's rows. If the baseline's gaps are within the fit's allowance, they count for no more in a light row than a rounding error of their size could.
- A baseline can be made from a summary with no rows, and then refuses every question. A level is checked even if there are no intervals. An answer is too large if any of its numbers is, even one end of an interval.
- A period needs an intercept and all of the fit's predictors, and a row needs a finite value for each. That includes the redundant ones.
- A fade multiplies the weight of each row accepted so far by a factor that is more than 0 and at most 1. Rows that are added or merged in later keep the weights that they come with. A faded row is still one row in the degrees of freedom.
- A factor of 1 changes nothing, and nor does fading a summary with no accepted rows. A factor that is out of range or missing makes the call fail, even if there are no rows.
