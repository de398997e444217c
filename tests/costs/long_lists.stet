// Checks the time and the memory of requests that take one long list through thousands of steps.

import tasks
import ../../reconcile { Expression, Id, Outcome }
import ../ledger
import ../mismatch { Mismatch }
import ../requests
import ../samples { numbers }
import ./limits { compare_under, evaluate_under, expect_outcome, mib }

const day_size = 10_000_000

pub fn check() {
  day = reconcile.list("day", numbers(0, day_size))
  check_small_banks(day, 2000, 64 * mib, 500ms)
  check_small_banks(day, 10_000, 256 * mib, 1s)
  check_large_banks(day)
  check_ledger(day)
}

// Each bank has ten of the day's parcels, so the day is only searched.
fn check_small_banks(day: Expression, count: Size, memory: Size, time: Duration) {
  var sum = nothing(), found = nothing(), unknown = nothing()
  for bank in requests.banks(count, 10, day_size / 10) {
    sum = sum.plus(bank)
    found = found.plus(bank.intersection(day))
    unknown = unknown.union(bank.minus(day))
  }

  all = List.filled_by(10 * count, i => Id(i % count + 1_000_000 * (i / count)))
  start = Clock.monotonic()
  expect_outcome("the banks' parcels in the day", evaluate_under(memory, found, :counts), all, [])
  expect_outcome("the banks' other parcels", evaluate_under(memory, unknown, :once), [], [])

  comparison = compare_under(memory, sum, found)
  if not comparison.changes.is_empty() or not comparison.excess.is_empty() {
    fail Mismatch { what: "the changes of {count} small banks" }
  }

  taken = Clock.monotonic() - start
  if taken > time {
    fail Mismatch { what: "three requests of {count} small banks took {taken}" }
  }
}

// One request costs about what its merges do when they're done apart.
fn check_large_banks(day: Expression) {
  parts = requests.banks(2000, 5000, 2000).map(bank => bank.intersection(day))
  var together = nothing()
  for part in parts { together = together.plus(part) }

  // Apart, the parts' results and their sum take 160 MB.
  memory = 300 * mib
  all = numbers(0, day_size)
  expect_outcome("the large banks, on all cores", together.evaluate(:counts), all, [])
  expect_outcome("the large banks", evaluate_under(memory, together, :counts), all, [])

  // The quickest of a few runs is the one that a busy machine disturbed least.
  var time_together = 1h, time_apart = 1h
  for _ in 0..3 {
    time_together = min(time_together, time_on_one_core(() => together.evaluate(:counts).ids.size))
    time_apart = min(time_apart, time_on_one_core(() => sum_apart(parts).ids.size))
  }

  if time_together > time_apart * 2 {
    fail Mismatch { what: "the large banks took {time_together}, and {time_apart} apart" }
  }
}

// The two quick ways to write a ledger of 2,000 pairs. As it runs, it would take seconds.
fn check_ledger(day: Expression) {
  // What goes out is what the next pair brings in, so the day ends as it began.
  lists = requests.banks(2000, 10, day_size / 10)
  pairs = List.filled_by(2000, k => (copy lists[k], copy lists[(k + 1) % 2000]))
  all = numbers(0, day_size)
  for request in [ledger.sums_first(day, pairs), ledger.split(day, pairs)] {
    start = Clock.monotonic()
    expect_outcome("a ledger", request.evaluate(:counts), all, [])

    taken = Clock.monotonic() - start
    if taken > 1s { fail Mismatch { what: "a ledger took {taken}" } }
  }
}

fn sum_apart(parts: [Expression]) -> Outcome {
  var sum = nothing()
  for part in parts {
    sum = sum.plus(reconcile.list("part", part.evaluate(:counts).ids))
  }

  sum.evaluate(:counts)
}

fn time_on_one_core(work: fn() -> Size fails reconcile.Unsorted) -> Duration {
  start = Clock.monotonic()
  _ = tasks.isolated(() => work())
  Clock.monotonic() - start
}

fn nothing() -> Expression { reconcile.list("nothing", []) }
