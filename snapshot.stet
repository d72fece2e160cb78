// Writes a summary as bytes or JSON, and checks one that is read.

part of rowfit

// How a summary is written as bytes or JSON, to be saved or sent to where the shards are merged.
pub data Snapshot {
  predictors: List<Text>,
  has_intercept: Bool,
  accepted_rows: Int,
  rejected_rows: Int,

  // The triangular table's rows, each from its diagonal on.
  cells: List<F64>,

  // What was rounded off each cell. Earlier builds didn't save this or the next, and
  // older_saves.stet makes up for them.
  carries: List<F64> = [],

  // What the next rows are measured from.
  means: Means? = none,
}

spec fn Snapshot.is_plausible(self) -> Bool {
  are_distinct(@predictors)
    and @accepted_rows >= 0
    and @rejected_rows >= 0
    and @accepted_rows + @rejected_rows <= Int.max_value()
    and are_plausible_cells(
      Int(@has_intercept) + @predictors.size + 1,
      @cells,
      @accepted_rows,
      1e290,
    )
    and (@carries.is_empty() or are_plausible_carries(@cells, @carries))
    and if @means is some(means) {
      are_plausible_means(@predictors.size + 1, means, @accepted_rows, 1e290)
    }
}

spec fn Snapshot.has_model_and_counts_of(self, summary: Summary) -> Bool {
  @predictors == summary.predictors
    and @has_intercept == summary.has_intercept
    and @accepted_rows == summary.accepted_rows
    and @rejected_rows == summary.rejected_rows
}

pub Summary is Bytes, Json

pub Summary is StandIn {
  fn stand_in(self) -> Snapshot {
    claim result.has_model_and_counts_of(self)
    claim identical(result.cells, @accumulator.table.cells)
      and identical(result.carries, @accumulator.table.carries)
    claim identical(result.means, @accumulator.means)

    Snapshot {
      predictors: @predictors,
      has_intercept: @has_intercept,
      accepted_rows: @accepted_rows,
      rejected_rows: @rejected_rows,
      cells: @accumulator.table.cells,
      carries: @accumulator.table.carries,
      means: @accumulator.means,
    }
  }

  rejection = "must be a summary that some rows could have made"

  fn from_stand_in(take snapshot: Snapshot) -> Summary? {
    claim (result is not none) == (old snapshot).is_plausible()
    claim if result is some(summary) {
      (old snapshot).has_model_and_counts_of(summary)
        and identical(summary.accumulator.table.cells, (old snapshot).cells)
        and are_carries_from((old snapshot).carries, summary.accumulator.table.carries)
        and identical(summary.accumulator.means, (old snapshot).means)
    }

    // A NaN or an infinity would spoil every summary that this one is merged into.
    claim if result is not none {
      every number in (old snapshot).cells + (old snapshot).carries { number.is_finite() }
    }

    Snapshot { predictors, has_intercept, accepted_rows, rejected_rows, cells, carries, means } =
      take snapshot
    check_distinct(predictors) catch _ { return none }
    if accepted_rows < 0 or rejected_rows < 0 { return none }
    if accepted_rows.checked_add(rejected_rows) is none { return none }

    if means is some(given)
        and not given.could_come_from(predictors.size + 1, accepted_rows, max_weighted_value) {
      return none
    }

    size = column_count(predictors.size, has_intercept)
    all_carries = carries_or_zeros(carries, cells.size)
    table = try Triangle.restore(size, cells, all_carries, accepted_rows, max_weighted_value)
    accumulator = Accumulator.restore(has_intercept, table, means)
    Summary { predictors, has_intercept, accepted_rows, rejected_rows, accumulator }
  }
}
