// Checks the package against two-pointer merges, on more and larger requests than the other tests
// can afford. Those run vector code a lane at a time, and this runs the real instructions.

import parallel
import random
import ../merging/rules { Id, Repeats }
import ../reconcile
import ./plain
import ./requests
import ./samples

data Mismatch { what: Text }

fn main() {
  for seed in 0..20_000 { check_request(u64(seed), 400) }
  for seed in 0..1000 { check_request(u64(seed), 5000) }
  for seed in 0..4 { check_request(u64(seed), 1_000_000) }
  for seed in 0..8 { check_many_lists(u64(seed), 2000, 2000) }
  check_callers_at_once(8, 500_000)
  check_long_expressions(200_000)
  Console.print("all results agree")
}

fn check_request(seed: u64, max_size: Size) {
  var rng = random.new(seed)
  check_lists(samples.overlapping(edit rng, 4, max_size), seed, max_size, edit rng)
  check_lists(samples.related(edit rng, 4, max_size), seed, max_size, edit rng)
}

fn check_lists(lists: [List<Id>], seed: u64, max_size: Size, edit rng: random.Rng) {
  for repeats in Repeats.all {
    request = requests.drawn(edit rng, lists, repeats, 1 + rng.below(8))
    outcome = request.expression.evaluate(repeats)
    if outcome.ids != request.ids or outcome.excess != request.excess {
      fail Mismatch { what: "request {seed} of size {max_size}, with {repeats.name}" }
    }

    sliced = request.expression.evaluate_in_slices(repeats, 1 + rng.below(max_size))
    if sliced.ids != request.ids or sliced.excess != request.excess {
      fail Mismatch { what: "slices of request {seed} of size {max_size}, with {repeats.name}" }
    }

    var gains = List<Id>(), losses = List<Id>()
    for change in reconcile.list("before", lists[0])
        .changes_to(request.expression, repeats).changes {
      if change.amount > 0 {
        gains.grow_by(change.amount, change.id)
      } else {
        losses.grow_by(-change.amount, change.id)
      }
    }

    expected = plain.merge(:comparison, repeats, request.ids, lists[0])
    if gains != expected.ids or losses != expected.excess {
      fail Mismatch { what: "changes {seed} of size {max_size}, with {repeats.name}" }
    }
  }
}

fn check_many_lists(seed: u64, count: Size, max_size: Size) {
  var rng = random.new(seed)
  lists = samples.overlapping(edit rng, count, max_size)
  var sum = reconcile.list("nothing", [])
  for ids in lists { sum = sum.plus(reconcile.list("bank", ids)) }

  all = lists.flatten().sorted()
  if sum.evaluate(:counts).ids != all or sum.evaluate(:once).ids != plain.distinct(all) {
    fail Mismatch { what: "sum {seed} of {count} lists" }
  }
}

// Several threads evaluate copies of one request, which share its lists.
fn check_callers_at_once(callers: Size, max_size: Size) {
  var rng = random.new(1)
  lists = samples.related(edit rng, 4, max_size)
  request = requests.drawn(edit rng, lists, :counts, 8)
  nothing = reconcile.list("nothing", [])
  outcomes = parallel.filled_by(callers, _ => request.expression.plus(nothing).evaluate(:counts))
  if outcomes.any(outcome => outcome.ids != request.ids or outcome.excess != request.excess) {
    fail Mismatch { what: "{callers} callers at once" }
  }
}

// These would overflow the stack if nesting took recursion, or take minutes if it were quadratic.
fn check_long_expressions(size: Size) {
  nothing = reconcile.list("nothing", [])
  var from_left = nothing, from_right = nothing, alternating = nothing
  for i in 0..size {
    parcel = reconcile.list("parcel", [Id(i)])
    from_left = from_left.plus(parcel)
    from_right = parcel.plus(from_right)
    alternating = alternating.plus(parcel).minus(parcel).minus(parcel)
  }

  all = List.filled_by(size, i => Id(i))
  if from_left.evaluate(:counts).ids != all { fail Mismatch { what: "a sum built from the left" } }
  if from_right.evaluate(:counts).ids != all {
    fail Mismatch { what: "a sum built from the right" }
  }

  outcome = alternating.evaluate(:counts)
  if not outcome.ids.is_empty() or outcome.excess != all { fail Mismatch { what: "deep nesting" } }
}
