# Reviews

## 2027-01-07, at 39b8e5d
I called the package from a separate program, and compared its answers with least squares in 120 digits or more. I tried 600 random mixes of rows, batches, fades, merges and saves, and 150 long faded streams with an exact relation, where some predictors stop varying. I also tried 200 million rows with a fade before each, 2,000 predictors and none, a summary merged into itself, odd names, and the edges of a factor. Nothing panicked, was slow or failed to read back. I didn't try a summary that an early build wrote without `carries`.

### Bugs
None is severe. In the first two, the standard error is right and is larger than the mistake, so only a caller who ignores it is misled. Rows have an intercept and a weight of 1 unless it says otherwise, and a row's last number is its response.

1. **A predictor that has settled at a value other than 0 gets a wrong coefficient as its earlier rows fade, before it's named redundant.** A flag for a retrofit is such a predictor.
   - Input: `Summary(["new"])` takes (0, 249) and (0, 251), is faded by 1e-16, and takes (1, 200), (1, 210) and (1, 220).
   - Right answer: −40, with an intercept of 250, since the two groups' means are 250 and 210 at any factor (rules 1 and 15).
   - It gave −35.35 ± 5.8e8 and 245.35. With a factor of 1e-20 it gave −50 and 260. Giving the early rows those weights, with no fade, does the same.
   - As a stream: for `at` in `0..=5000`, fade by 0.99 and add `x = at % 7`, `new` = 1 from `at` = 100 on and 0 before, and the response `250 + 12x − 40 new + 10 (at % 3 − 1)`. The coefficient of `new` is −39.84, and the response expected at (3, 0) is 285.9. It gave **+58,716** ± 7.2e9 and **−58,470**, with nothing redundant or strayed. The coefficient is off by 3% at 4,000 rows, is −4,256,251 at 5,500, and is gone by 6,000. With the flag's 0 and 1 swapped, it's right to 12 digits throughout.
   - README.md says that rounding hides a predictor that varies by less than 1e-13 of its size, and that an offset costs about as many digits as it has more than the variation. The stream's flag varies by about 1e-10 of its size, and no digit is right.
2. **The coefficient of a predictor that has settled at 0 stops following later rows, far above the lower limit.**
   - Input: `Summary(["night"])` takes (1, 290), is faded twice by 1e-170, and takes (0, 200), (0, 250) and (0, 300).
   - Right answer: 290 − 250 = 40 (rule 15). The weighted values are about 1e-170, and README.md puts the limit at 1e-308.
   - It gave 90 ± 5e171. With a fade of 0.9 before each row, it begins after about 7,000 rows. When the plant then changed, it stayed at 38.2 where −35.9 was right.
3. **Without an intercept, an exact multiple of a tiny predictor gets a coefficient.** No real meter is likely to meet this.
   - Input: `Summary(["a", "b"], has_intercept: false)` takes (xk, 3xk, yk) with a weight of 1e-36, where k is 2^−1000 and (x, y) is (1, 10), (2, 12), (3, 15), (5, 16) and (7, 19).
   - Right answer: `b` is redundant, and `a` is 3.318. Rule 10's limit for values this small only covers summaries with many fades, and this has none. With an intercept, `b` is named.
   - It gave `a` = −136,418 ± 87,883 and `b` = 45,474 ± 29,294.

### For the owner to decide
README.md or NOTES.md names each of these gaps, and I saw each. They could still hurt a user.
- **One faded predictor stops the whole fit for a while.** With a flag that is 0 after the first 100 rows, `baseline` fails with `:out_of_range`, as `fit` must then too, from about row 142,000 to 145,100 at a fade of 0.99 for each row. At the ticket's 0.5, it's from row 2,153 to 2,210. It's the first open question in NOTES.md.
- **Fading makes sound rows stray, even at the default tolerance.** Celsius and Fahrenheit were each rounded to 11 digits, in 50,000 rows with a fade of 0.99 before each. Fahrenheit was then named as strayed in 139 of 200 new rows of the same kind, and in none without the fades. README.md only warns of this for a loose tolerance.
- **A faded predictor can hide another's straying.** A baseline has a setpoint that is always 20, a night flag that is 0 after the first 100 rows, and 6,000 fades of 0.99. A setpoint of 25 is named by day, but not at night, since the allowance grows with the row's distance. That prediction's standard error is 1e12.
- **A very small factor can't be used to start afresh.** The ticket's line, faded by 1e-32 and given (5, 18), has `x` redundant and an intercept of 18 ± 5e-16, with 5 degrees of freedom. Without an intercept, a summary that has faded away predicts 0 ± 0. Both name `x` as strayed.
- **Intervals are too narrow if faded rows are only older.** They held the truth in 514 of 1,000 runs of five years at 1% a day, as README.md warns.
- **A damaged count or a repeated shard goes unnoticed.** The line's slope has a standard error of 0.163. It's 0.0127 if the saved count of 5 is changed to 500, and 0.1 if the line is merged twice.
- **A constant below 1e-308 can get a coefficient.** One of 1.3e-318, with 1,000 fades of 0.999999 before each of 30 rows, got −3e20 for responses near 1e-300. It's the second open question in NOTES.md, and no real meter is likely to meet it.
