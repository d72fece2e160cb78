// Tells rounding error from real variation. Neither may pass for the other.

import rowfit { Summary }

// Adding the same weight to a sum rounds the same way each time, so these errors don't cancel out.
test "a long run of one weight doesn't make up variation" {
  weight = each(0.1, 0.3, 1.0 / 9.0, 1.1)
  var summary = Summary(["time", "elapsed", "constant"])
  for at in 0..60_000 {
    elapsed = F64(at % 3600)
    _ = summary.add([1.8e9 + elapsed, elapsed, 7.0], 20.0, weight)
  }

  for fit in [summary.fit(), summary.fit(tolerance: 0.0)] {
    expect fit.redundant() == ["elapsed", "constant"]
    expect fit.r_squared is none
  }
}
