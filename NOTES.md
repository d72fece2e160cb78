# Notes

## Open questions
There are none.

## Rules that must always hold
1. The coefficients, standard errors and fit of any subset are those of weighted least squares on the accepted rows, and so are predictions, savings and their standard errors. That holds with any offset, even where summing squares would have lost them.
2. A row with a missing or infinite value changes only the rejection count, and a good row is counted exactly once.
3. Merged shards give what one stream of all their rows would have given, to within rounding.
4. A predictor that earlier ones explain, or that has faded away or been swamped, is named as redundant and has no coefficient. The others are fitted as if it had been left out.
   - One that is explained exactly is named with or without an intercept, at any tolerance, with any offset, and after any number of rows and merges. One limit on this is a summary that was written without `carries`, in which a constant can get a coefficient even if all the weights were equal. The other is a predictor whose weighted values are below about 1e-308, with a hundred or so fades for each row.
   - With an intercept, adding a constant to a predictor doesn't change which are named, unless the constant is so large that rounding hides what was unexplained.
   - With an intercept, one that settles at a constant has its right coefficient or is named, however far its earlier rows fade. With or without an intercept, it never makes the fit fail. One limit on this is a predictor that settles into a relation with others, which can cost the others their digits too for as long as it's kept. The other is a summary that was written without `means`.
   - One that still varies in the heaviest rows has never faded away, if the values and weights are from 1e-100 to 1e100 in size, or 0.
5. There are no standard errors until there are more rows than fitted coefficients. Then every coefficient has one, and every prediction and saving from that fit has standard errors and intervals.
6. A summary doesn't grow with its rows.
7. A call that fails leaves the summary as it was.
8. Rounding error doesn't build up with the rows, whatever their weights, and however often a summary is merged, faded, or saved and read back.
9. Any fit can serve as a baseline. Rows that its summary takes later don't change it, and asking it changes no summary.
10. New rows that break an exact relation among a baseline's predictors by more than rounding always get the redundant one named as strayed. Rows that keep it never do, however far they lie from the baseline's. With an intercept, nor do rows whose gaps are like the baseline's own, however it was faded.
    - Rule 4's limits on a predictor that is explained exactly apply here too.
    - Another limit is that a gap is measured from the kept predictors alone. So if a relation involves one that was dropped, the other is named along with it, although the relation was kept, and a break between the two isn't named until it's ten times the baseline's gaps.
11. A faded summary answers as if its rows had come with the faded weights, and has both row counts as they were. The limit on this is that, with an intercept, fading stops when the root of the total weight is down to the row count times 2e-308. Rule 4 would fail further down, where a float loses the intercept before it loses a large constant.

## Other rules
- With no accepted rows, a fit has no intercept and names every predictor as redundant. A baseline can still be made of it.
- A row of weight 0 that has a missing or infinite value is rejected.
- A residual sum of squares that is too large for a float is infinite, and the fit is still given. A prediction or a comparison is refused if any of its numbers is too large, even one end of an interval.
- R squared is none if the response varies by no more than the allowance for rounding, as a share of its own length.
- A predictor's length counts in that allowance as at least the row count times 2e-308, since smaller floats are rounded more coarsely. Without an intercept, a fit doesn't apply that to the first predictor that isn't 0, since nothing could explain it.
- The allowance for rounding in a gap is the baseline's, times the root of the new rows' leverage, plus the same allowance on the new rows. If the baseline's gaps are within its allowance, they count for no more in a light row than a rounding error of their size could.
- A new reading's variance is the expected response's, plus the residual variance over the weight. A saving's is the expected total's, plus the residual variance times the period's total weight.
- An interval's multiplier is right to nine digits.
- A summary that was read without `means` is written without them, until it takes a row or a merge.
