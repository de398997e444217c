// Checks results, excesses, changes and plans against two-pointer merges.

import random
import ../../planning/running { usual_slice_size }
import ../../reconcile { Comparison, Id, Plan, Repeats }
import ../mismatch { Mismatch }
import ../plain
import ../plans
import ../requests { Request }
import ../samples { Kind, numbers }

type Digest { value: u64 = 0 }

fn Digest.add(edit self, plan: Plan) {
  for byte in "{plan}\n".bytes { @value = (@value ^ u64(byte)) *% 0x100_0000_01B3 }
}

// Returns a digest of the plans.
pub fn check() -> u64 {
  var digest = Digest {}
  for seed in 0..20_000 { check_request(u64(seed), 400, edit digest) }
  for seed in 0..1000 { check_request(u64(seed), 5000, edit digest) }
  for seed in 0..4 { check_request(u64(seed), 1_000_000, edit digest) }
  for seed in 0..8 { check_many_lists(u64(seed), 2000, 2000, edit digest) }
  check_long_expressions(200_000)
  check_long_first_run(1_000_000)
  digest.value
}

fn check_request(seed: u64, max_size: Size, edit digest: Digest) {
  var rng = random.new(seed)
  for lists in Kind.all.map(kind => samples.of_kind(kind, edit rng, 4, max_size)) {
    for repeats in Repeats.all {
      check_lists(lists, repeats, max_size, edit rng, edit digest) catch e {
        fail Mismatch { what: "request {seed} of size {max_size}, with {repeats.name}: {e}" }
      }
    }
  }
}

fn check_lists(
  lists: [List<Id>],
  repeats: Repeats,
  max_size: Size,
  edit rng: random.Rng,
  edit digest: Digest,
) {
  before = requests.drawn_request(edit rng, lists, repeats, 1 + rng.below(3))
  after = requests.drawn_request(edit rng, lists, repeats, 1 + rng.below(8))
  both_given = before.given + after.given
  for slice_size in [usual_slice_size, 1 + rng.below(max_size)] {
    outcome = after.expression.evaluate_in_slices(repeats, slice_size)
    if outcome.ids != after.ids or outcome.excess != after.excess {
      fail Mismatch { what: "the outcome, in slices of {slice_size}" }
    }

    comparison = before.expression.changes_in_slices(after.expression, repeats, slice_size)
    if not is_comparison_of(before, after, repeats, comparison) {
      fail Mismatch { what: "the changes, in slices of {slice_size}" }
    }

    plans.check_outcome(outcome, lists, after.given, repeats, slice_size)
    plans.check_comparison(comparison, lists, both_given, repeats, slice_size)
    digest.add(outcome.plan)
    digest.add(comparison.plan)
  }
}

fn is_comparison_of(before: Request, after: Request, repeats: Repeats, found: Comparison) -> Bool {
  for i, change in found.changes {
    if change.amount == 0 or (i > 0 and found.changes[i - 1].id >= change.id) { return false }
  }

  plans.gains_and_losses(found.changes) == plain.merge(:comparison, repeats, after.ids, before.ids)
    and found.excess == plain.merge(:sum, :counts, before.excess, after.excess).ids
}

fn check_many_lists(seed: u64, count: Size, max_size: Size, edit digest: Digest) {
  var rng = random.new(seed)
  lists = samples.overlapping(edit rng, count, max_size)
  var sum = reconcile.list("nothing", [])
  for ids in lists { sum = sum.plus(reconcile.list("bank", ids)) }

  all = lists.flatten().sorted()
  (counted, once) = (sum.evaluate(:counts), sum.evaluate(:once))
  if counted.ids != all or once.ids != plain.distinct(all) {
    fail Mismatch { what: "sum {seed} of {count} lists" }
  }

  digest.add(counted.plan)
  digest.add(once.plan)
}

// These would overflow the stack if nesting took recursion, or take minutes if it were quadratic.
fn check_long_expressions(size: Size) {
  nothing = reconcile.list("nothing", [])
  var from_left = nothing, from_right = nothing, alternating = nothing
  for i in 0..size {
    parcel = reconcile.list("parcel", [Id(i)])
    from_left = from_left.plus(parcel)
    from_right = parcel.plus(from_right)
    alternating = alternating.plus(parcel).minus(parcel).minus(parcel)
  }

  all = numbers(0, size)
  if from_left.evaluate(:counts).ids != all { fail Mismatch { what: "a sum built from the left" } }
  if from_right.evaluate(:counts).ids != all {
    fail Mismatch { what: "a sum built from the right" }
  }

  outcome = alternating.evaluate(:counts)
  if not outcome.ids.is_empty() or outcome.excess != all { fail Mismatch { what: "deep nesting" } }
}

// The first slice has half of the result. If the rest were guessed from that, with no limit, they'd
// need some 200 GB.
fn check_long_first_run(size: Size) {
  ids = List.filled_by(2 * size, i => Id(max(i - size, 0)))
  parcels = reconcile.list("parcels", ids)
  if parcels.intersection(parcels).evaluate_in_slices(:counts, 4).ids != ids {
    fail Mismatch { what: "a long first run" }
  }
}
