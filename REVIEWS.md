# Reviews

## 2027-01-07, at 39b8e5d
I called the package from a separate program, and compared its answers with least squares in 120 digits or more. I tried 600 random mixes of rows, batches, fades, merges and saves, and 150 long faded streams with an exact relation, where some predictors stop varying. I also tried 200 million rows with a fade before each, 2,000 predictors and none, a summary merged into itself, odd names, and the edges of a factor. Nothing panicked, was slow or failed to read back. I didn't try a summary that an early build wrote without `carries`.

### Bugs
None is severe. In the first two, the standard error is right and is larger than the mistake, so only a caller who ignores it is misled. Rows have an intercept and a weight of 1 unless it says otherwise, and a row's last number is its response.

1. **A predictor that has settled at a value other than 0 gets a wrong coefficient as its earlier rows fade, before it's named redundant.** A flag for a retrofit is such a predictor.
   - Input: `Summary(["new"])` takes (0, 249) and (0, 251), is faded by 1e-16, and takes (1, 200), (1, 210) and (1, 220).
   - Right answer: −40, with an intercept of 250, since the two groups' means are 250 and 210 at any factor (rules 1 and 15).
   - It gave −35.35 ± 5.8e8 and 245.35. With a factor of 1e-20 it gave −50 and 260. Giving the early rows those weights, with no fade, does the same.
   - As a stream: for `at` in `0..=5000`, fade by 0.99 and add `x = at % 7`, `new` = 1 from `at` = 100 on and 0 before, and the response `250 + 12x − 40 new + 10 (at % 3 − 1)`. The coefficient of `new` is −39.84, and the response expected at (3, 0) is 285.9. It gave **+58,716** ± 7.2e9 and **−58,470**, with nothing redundant or strayed. The coefficient is off by 3% at 4,000 rows, is −4,256,251 at 5,500, and is gone by 6,000. With the flag's 0 and 1 swapped, it's right to 12 digits throughout.
   - README.md says that rounding hides a predictor that varies by less than 1e-13 of its size, and that an offset costs about as many digits as it has more than the variation. The stream's flag varies by about 1e-10 of its size, and no digit is right.
2. **The coefficient of a predictor that has settled at 0 stops following later rows, far above the lower limit.**
   - Input: `Summary(["night"])` takes (1, 290), is faded twice by 1e-170, and takes (0, 200), (0, 250) and (0, 300).
   - Right answer: 290 − 250 = 40 (rule 15). The weighted values are about 1e-170, and README.md puts the limit at 1e-308.
   - It gave 90 ± 5e171. With a fade of 0.9 before each row, it begins after about 7,000 rows. When the plant then changed, it stayed at 38.2 where −35.9 was right.
3. **Without an intercept, an exact multiple of a tiny predictor gets a coefficient.** No real meter is likely to meet this.
   - Input: `Summary(["a", "b"], has_intercept: false)` takes (xk, 3xk, yk) with a weight of 1e-36, where k is 2^−1000 and (x, y) is (1, 10), (2, 12), (3, 15), (5, 16) and (7, 19).
   - Right answer: `b` is redundant, and `a` is 3.318. Rule 10's limit for values this small only covers summaries with many fades, and this has none. With an intercept, `b` is named.
   - It gave `a` = −136,418 ± 87,883 and `b` = 45,474 ± 29,294.

### For the owner to decide
README.md or NOTES.md names each of these gaps, and I saw each. They could still hurt a user.
- **One faded predictor stops the whole fit for a while.** With a flag that is 0 after the first 100 rows, `baseline` fails with `:out_of_range`, as `fit` must then too, from about row 142,000 to 145,100 at a fade of 0.99 for each row. At the ticket's 0.5, it's from row 2,153 to 2,210. It's the first open question in NOTES.md.
- **Fading makes sound rows stray, even at the default tolerance.** Celsius and Fahrenheit were each rounded to 11 digits, in 50,000 rows with a fade of 0.99 before each. Fahrenheit was then named as strayed in 139 of 200 new rows of the same kind, and in none without the fades. README.md only warns of this for a loose tolerance.
- **A faded predictor can hide another's straying.** A baseline has a setpoint that is always 20, a night flag that is 0 after the first 100 rows, and 6,000 fades of 0.99. A setpoint of 25 is named by day, but not at night, since the allowance grows with the row's distance. That prediction's standard error is 1e12.
- **A very small factor can't be used to start afresh.** The ticket's line, faded by 1e-32 and given (5, 18), has `x` redundant and an intercept of 18 ± 5e-16, with 5 degrees of freedom. Without an intercept, a summary that has faded away predicts 0 ± 0. Both name `x` as strayed.
- **Intervals are too narrow if faded rows are only older.** They held the truth in 514 of 1,000 runs of five years at 1% a day, as README.md warns.
- **A damaged count or a repeated shard goes unnoticed.** The line's slope has a standard error of 0.163. It's 0.0127 if the saved count of 5 is changed to 500, and 0.1 if the line is merged twice.
- **A constant below 1e-308 can get a coefficient.** One of 1.3e-318, with 1,000 fades of 0.999999 before each of 30 rows, got −3e20 for responses near 1e-300. It's the second open question in NOTES.md, and no real meter is likely to meet it.

## 2027-01-07, at c6a21be
The code hasn't changed since the review above, so its bugs and gaps still stand. I looked elsewhere, from a separate program that took the package by `stet add`. The bug below is the only one that I found.
- **Saved summaries:** ones written by the builds at e4da7da and c5b7d52, which have no `carries`, and today's cut short at every byte, written twice and with each bit flipped. All of the cut and doubled ones were refused, and none caused a panic or a NaN.
- **Hard fits,** against least squares in 120 digits or more: polynomials up to degree 10 and in Unix time, start and end times, rounded unit conversions, hour and weekday flags, 30 lags, fill values of 1e37, and rows with weights up to 1e24. I also tried 1,500 random subsets of merged shards with exact relations, each compared with a period. They agreed, within the rounding that README.md describes.
- **Intervals:** 3.3 million pairs of a level and up to 1,100 degrees of freedom gave no panic. I checked 6,600 of the multipliers, and they were right to 12 digits.
- **Size and speed:** a billion rows of weight 0.3 were right. Constant, repeated and periodic rows are no slower than random ones, with up to 150 predictors. Adding rows is 3 to 12 times slower once a predictor's only nonzero rows have faded by 1e-290 to 1e-310, and is fast again further down. README.md's three examples print what it says.

### Bug
1. **A constant gets a coefficient in a summary that the first build saved, although all of its weights are equal.** It only matters if someone has kept a summary from before 130bf08. Those that c5b7d52 wrote were right.
   - Input: the build at e4da7da adds 100,000 rows with `add`, each of weight 0.3. For `at` in `0..100_000`, `tonnes` is `at % 5`, `setpoint` is 20, and the response is `250 + 12 tonnes + 10 (at % 2)`. Read what it saves with today's package, and call `fit()`. Its bytes do the same as its JSON, which is:
     ```json
     {"predictors":["tonnes","setpoint"],"has_intercept":true,"accepted_rows":100000,"rejected_rows":0,"cells":[173.20508075681587,346.41016151391835,3464.1016151391796,48324.21753119235,244.9489742783167,-6.691213818950893e-14,2939.3876913397826,2.4858751246902848e-9,-0.006215284810581106,866.0254037621363]}
     ```
   - Right answer: `setpoint` is redundant, and the intercept is 255 ± 0.0274 (rules 4 and 10). The build that saved it says so, and so does today's from the same rows. A prediction at (2, 19) should be 279, with `setpoint` strayed.
   - It gave `setpoint` **−2,500,240** ± 1.1e9 and an intercept of **50,005,058** ± 2.2e10, even at a tolerance of 0.001. The prediction was **2,500,519** ± 1.1e9, with nothing strayed. Used as a period, against a baseline of its first 1,000 rows, it has `setpoint` strayed although that never moved.
   - The owner has settled that such a summary gets no larger allowance. But README.md and rule 10 only warn of weights "a billion times apart", so a user with equal weights would keep the summary and not rebuild it. Of 26 equal weights that I tried, 12 did this: 0.01, 0.04, 0.1, 1/9, 0.2, 0.3, 1/3, 0.4, 0.6, 0.7, 0.8 and 0.9. No whole number did.

### For the owner to decide
README.md or NOTES.md names each of these gaps, and I saw each. They aren't in the list above.
- **A missing value in a predictor that the baseline doesn't use shrinks a saving.** The baseline is the ticket's line. A period of `x` and `humidity` takes (1, 5, 11) of weight 30 and (3, 7, 15) of weight 20, and the saving is 68. With the second humidity missing, it's 36. Only the period's `rejected_rows` shows that a row was left out, and the comparison doesn't.
- **Errors that run on from day to day show savings that aren't there.** I compared one year of daily rows with the next, with no true saving. When each day's error had a correlation of 0.8 with the last, the 95% interval left out 0 in 512 of 1,000 runs. With independent errors it did in 44. README.md warns of this, but not of its size.
- **Most damage to a saved summary is read without complaint.** Of the 2,952 one-bit changes to the bytes of a summary with four predictors, 2,620 were accepted. The owner has settled that there is no checksum.
