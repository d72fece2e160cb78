// The allowance for rounding: how much of what the earlier columns leave of a column may be nothing
// but rounding error. A fit drops a predictor that is within it, and a baseline ignores such a gap.
//
// It's a share of the lengths of the column and of the terms that explain it, since a small
// difference of large columns has the error of the large ones. The lengths are about zero, since an
// offset is rounded along with the rest of a value.

import ./wide { Wide }

// The floor is for values below the smallest normal float. They're rounded as coarsely as it is,
// and no carry can hold what each row loses, so their error is no longer a share of their length.
pub type Allowance { pub readonly share: F64, floor: F64 }

// The share stops growing here, or a long stream would hide real predictors. The carries keep the
// error to a few epsilons at any length. The rest of the room is for summaries that were made
// without them, which are commonly off by up to 100.
const max_rounding_rows = 4096

// The columns include the response.
pub fn Allowance.new(rows: Int, columns: Size) -> Allowance {
  Allowance {
    share: 4.0 * F64.epsilon() * F64(min(rows, max_rounding_rows) + columns).sqrt(),
    floor: F64(rows) * F64.smallest_normal(),
  }
}

// The next two take a multiple of each earlier column, and lengths that go on to the column's own.
// They're the same sum, but for three things:
// - A fit has scaled each column to its length's fraction, so floats will do, and they're faster.
//   New rows can be in any proportion to a baseline's, so gaps need Wides.
// - A fit has no floor until it has kept a column. Nothing can explain one before that, so it's
//   real however tiny it is. A gap always has the floor.
// - A fit raises a length to the floor, and a gap adds the floor to it. So a gap gets up to twice
//   as much, and errs toward no alarm. Either would cover the error, but to use one for both would
//   change which predictors near 1e-308 are redundant, or which have strayed.

pub fn Allowance.in_fit(self, multiples: [F64], lengths: [Wide], is_any_kept: Bool) -> F64 {
  floor = if is_any_kept { @floor } else { 0.0 }
  var parts = scaled_at_least(lengths[multiples.size], floor)
  for column, multiple in multiples {
    parts += multiple.abs() * scaled_at_least(lengths[column], floor)
  }

  @share * parts
}

pub fn Allowance.in_gaps(self, multiples: [Wide], lengths: [Wide]) -> Wide {
  floor = Wide(@floor)
  var parts = lengths[multiples.size].plus(floor)
  for column, multiple in multiples {
    parts = parts.plus(multiple.abs().times(lengths[column].plus(floor)))
  }

  parts.times(Wide(@share))
}

fn scaled_at_least(length: Wide, floor: F64) -> F64 {
  max(length.fraction, floor.ldexp(-length.exponent))
}
