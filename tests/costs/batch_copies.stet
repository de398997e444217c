// Checks that a long list isn't copied or checked again for each batch.

import ../../reconcile
import ../mismatch { Mismatch }
import ../samples { numbers }

// This is a program of its own, so that test/costs.sh can run it on several numbers of cores.
fn main() {
  check_day_of_batches(is_shared: false)
  check_day_of_batches(is_shared: true)
  Console.print("all batches keep to their times")
}

// This takes milliseconds. Checking or copying the list for each batch would take about a minute.
fn check_day_of_batches(is_shared: Bool) {
  var deposited = reconcile.list("deposited", numbers(0, 10_000_000))
  earlier = if is_shared { copy deposited } else { reconcile.list("unrelated", []) }
  start = Clock.monotonic()
  for batch in 0..10_000 {
    first = 10_000_000 + 100 * batch
    deposited.add_batch(numbers(first, first + 100))
  }

  // The one copy that sharing costs can be slow on a busy machine.
  taken = Clock.monotonic() - start
  limit = if is_shared { 10s } else { 1s }
  if taken > limit { fail Mismatch { what: "10,000 batches took {taken}" } }

  expected = """
    10999999: count 1, excess 0
      use 0, deposited: 1 at position 10999999
    """
  if "{deposited.trace([10_999_999], :counts)}" != expected
      or deposited.evaluate(:counts).ids != numbers(0, 11_000_000) {
    fail Mismatch { what: "the list after 10,000 batches" }
  }

  if is_shared and earlier.evaluate(:counts).ids != numbers(0, 10_000_000) {
    fail Mismatch { what: "a copy from before 10,000 batches" }
  }
}
