// A triangular table and its means, which together stand for all the rows so far.
//
// The table has a column of ones if there is an intercept, then a column for each predictor, and
// then one for the response. The intercept's row is never rotated. It's a copy of the means, and
// the rows below it take deviations from them.

import ./means { Means }
import ./older_saves { guess_means }
import ./triangle { Fade, Triangle }

pub type Accumulator {
  pub readonly has_intercept: Bool,
  pub readonly table: Triangle,

  // One that an earlier build saved has none, until it takes more rows.
  pub readonly means: Means?,
}

// Rows that were folded elsewhere: their table's rows in full, and their means. An intercept's row
// is ignored.
pub data Shard { rows: List<List<F64>>, means: Means }

pub fn column_count(predictors: Size, has_intercept: Bool) -> Size {
  Int(has_intercept) + predictors + 1
}

pub fn Accumulator.new(predictors: Size, has_intercept: Bool) -> Accumulator {
  table = Triangle.new(column_count(predictors, has_intercept))
  Accumulator { has_intercept, table, means: Means(predictors + 1) }
}

// Takes a table and means that were saved together, and have been checked.
pub fn Accumulator.restore(
  has_intercept: Bool,
  take table: Triangle,
  take means: Means?,
) -> Accumulator {
  Accumulator { has_intercept, table, means }
}

pub spec fn Accumulator.has_shape_of(self, other: Accumulator) -> Bool {
  @has_intercept == other.has_intercept and @table.size == other.table.size
}

// Least squares on rows that are scaled by the roots of their weights is weighted least squares.
pub fn Accumulator.add_row(edit self, values: [F64], response: F64, weight: F64) {
  claim @has_shape_of(old self)

  // Joining the two would allocate twice.
  var row = List.filled(values.size + 1, response)
  row[..values.size].copy_from(values)

  var means = @take_means()
  means.add(edit row, weight.sqrt(), @has_intercept)
  @table.fold(row)
  @put_back(means)
}

pub fn Accumulator.add_shard(edit self, take shard: Shard) {
  claim @has_shape_of(old self)

  var means = @take_means()
  deviations = means.merge(shard.means)
  if @has_intercept { shard.rows[0] = [0.0] + deviations }
  @table.fold_all(take shard.rows)
  @put_back(means)
}

pub fn Accumulator.merge(edit self, other: Accumulator) {
  claim @has_shape_of(old self)

  @add_shard(Shard { rows: other.table.rows(), means: other.known_means() })
}

fn Accumulator.known_means(self) -> Means { @means else guess_means(@table, @has_intercept) }

// Gives the known means without copying them, for a row or a shard to change.
inline fn Accumulator.take_means(edit self) -> Means { @means.take() else @known_means() }

// Ends each row and each shard, by bringing the table and its means into step.
inline fn Accumulator.put_back(edit self, take means: Means) {
  if @has_intercept {
    // This can't wait for the end of a batch, since the next row can hide the signs.
    means.mark_swamped(@table)
    means.write_to(edit @table)
  }

  @means = means
}

// Missing means stay missing, and are guessed from the faded table when they're needed.
pub fn Accumulator.fade(edit self, factor: F64) {
  claim @has_shape_of(old self)

  fade = Fade(factor)
  @table.fade(fade)
  if edit @means is some(means) { means.fade(fade) }
}

// Returns the share of the weight that each of the table's columns varies in. An intercept's is 1.
pub fn Accumulator.shares(self) -> List<F64> {
  List.filled(Int(@has_intercept), 1.0) + @known_means().columns.map(mean => mean.share)
}
