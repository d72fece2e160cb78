// The size that SPEC.md speaks of. Built with optimization, it takes about 25 minutes.

import /test/support/repeating { check_stream }

fn main() {
  check_stream(1_000_000_000, :in_batches)
  check_stream(1_000_000_000, :one_by_one)
  check_stream(1_000_000_000, :fading)
}
