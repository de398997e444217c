// Checks the package against two-pointer merges, on more and larger requests than the other tests
// can afford. Those run vector code a lane at a time, and this runs the real instructions.
//
// It prints a digest of its plans, which test/stress.sh compares between runs.

import ./refusals
import ./results
import ./threads
import ./tracing

fn main() {
  digest = results.check()
  refusals.check()
  tracing.check()
  threads.check()
  Console.print("all results agree, and the plans' digest is {digest.hex(16)}")
}
