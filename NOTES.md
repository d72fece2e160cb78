# Notes

## Open questions
SPEC.md leaves these open. Each has the answer that the package gives today.
- **What is a weight?** A precision: a row of weight 2 has half the variance, and is still one row. It doesn't stand for two rows, which would give smaller standard errors.
- **What about a weight of zero or less?** A negative weight is rejected and counted. A sound row of weight 0 changes nothing at all, so it can't bring standard errors out early.
- **Which predictors are "earlier"?** The intercept, and then those that come before in the list that is being fitted.
- **What is the tolerance measured against?** The predictor's own weighted length, about zero and not about its mean. So its unit doesn't matter, but a large offset does: at the default, a Unix time is redundant until the rows span about 6 seconds. So does a very heavy row: one of weight 1e20 among a few of weight 1 makes every predictor redundant. Measuring about the mean would keep both, but would also keep a predictor that is constant but for noise in its last digits.
- **Should reading refuse a summary that counts rows, but has nothing in the intercept's column?** No rows could have made one, but it's read today, and merging it adds to the row count alone, which makes the standard errors too small. Any other damage to the count does that too, and only a checksum would notice. Refusing it would narrow the saved format, which takes `stet accept` with `Summary:lost`, or a new version.
- **Should a row be rejected if a weighted value is too small for a float?** It's accepted today. A value times the root of its weight loses digits below about 1e-308, and counts as 0 below about 1e-324, so responses near 1e-200 with weights of 1e-260 give coefficients of 0 ± 0. Rejecting would also turn away harmless rows, such as those whose weight has decayed to almost nothing.

## Rules that must always hold
1. The coefficients, standard errors and fit of any subset are those of weighted least squares on the accepted rows, even where summing squares would have lost them.
2. A row with a missing or infinite value changes only the rejection count, and a good row is counted exactly once.
3. Merged shards give what one stream of all their rows would have given, to within rounding.
4. A predictor that earlier ones explain is named as redundant and has no coefficient, and the others are fitted as if it had been left out.
5. There are no standard errors until there are more rows than fitted coefficients, and then every coefficient has one.
6. A summary doesn't grow with its rows.
7. A call that fails leaves the summary as it was.
8. Rounding error doesn't build up with the rows, whatever their weights, and however often a summary is merged, or saved and read back.

## Other rules
- With no accepted rows, a fit has no intercept and names every predictor as redundant.
- A row of the wrong size is the caller's mistake: the call fails, and it isn't counted as rejected.
- A missing value rejects its row for every subset, even one that doesn't use that predictor.
- A row of weight 0 that has a missing or infinite value is rejected.
- R squared is about the weighted mean, or about 0 if there's no intercept. It's none if the response doesn't vary.
- A fit fails with `out_of_range` if a coefficient or a standard error is too large for a float. A residual sum of squares that is too large is infinite.
- A tolerance is at least 0 and less than 1. Rounding error is allowed for as well, at about 1e-15 times the root of the row count, of the lengths of the columns involved. That stops growing at 4,096 rows, where it's 6e-14. R squared is none if the response varies by no more than that share of its own length.
- Batches and merges can change a fit's last digits, since rows are then rounded in another order.
- Merging the same shard twice counts its rows twice.
- A written summary has `carries`: what was rounded off each cell. One without them is read too. A build that doesn't know them skips them in JSON, but refuses them in bytes.
