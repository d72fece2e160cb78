# Notes

## Open questions
SPEC.md leaves these open. Each has the answer that the package gives today.
- **What is a weight?** A precision: a row of weight 2 has half the variance, and is still one row. It doesn't stand for two rows, which would give smaller standard errors.
- **What about a weight of zero or less?** A negative weight is rejected and counted. A sound row of weight 0 changes nothing at all, so it can't bring standard errors out early.
- **Which predictors are "earlier"?** The intercept, and then those that come before in the list that is being fitted.
- **What is the tolerance measured against?** The predictor's own weighted length, about zero and not about its mean. So its unit doesn't matter, but a large offset does.

## Rules that must always hold
1. The coefficients, standard errors and fit of any subset are those of weighted least squares on the accepted rows, even where summing squares would have lost them.
2. A row with a missing or infinite value changes only the rejection count, and a good row is counted exactly once.
3. Merged shards give what one stream of all their rows would have given, to within rounding.
4. A predictor that earlier ones explain is named as redundant and has no coefficient, and the others are fitted as if it had been left out.
5. There are no standard errors until there are more rows than fitted coefficients, and then every coefficient has one.
6. A summary doesn't grow with its rows.
7. A call that fails leaves the summary as it was.
