// Checks the package against two-pointer merges, on more and larger requests than the other tests
// can afford. Those run vector code a lane at a time, and this runs the real instructions.
//
// It prints a digest of its plans, which test/stress.sh compares between runs.

import parallel
import random
import ../merging/rules { Id, Operator, Repeats }
import ../planning/running { usual_slice_size }
import ../reconcile { Comparison, Expression, Plan, Unsorted }
import ./mismatch { Mismatch }
import ./plain
import ./plans
import ./requests { Request }
import ./samples { Kind, numbers }
import ./traces

type Digest { value: u64 = 0 }

fn Digest.add(edit self, plan: Plan) {
  for byte in "{plan}\n".bytes { @value = (@value ^ u64(byte)) *% 0x100_0000_01B3 }
}

fn main() {
  var digest = Digest {}
  for seed in 0..20_000 { check_request(u64(seed), 400, edit digest) }
  for seed in 0..1000 { check_request(u64(seed), 5000, edit digest) }
  for seed in 0..4 { check_request(u64(seed), 1_000_000, edit digest) }
  for seed in 0..8 { check_many_lists(u64(seed), 2000, 2000, edit digest) }
  for seed in 0..20_000 { check_order(u64(seed), 100) }
  for seed in 0..200 { check_order(u64(seed), 1_000_000) }
  check_callers_at_once(8, 500_000)
  check_long_expressions(200_000)
  check_long_first_run(1_000_000)
  for seed in 0..10_000 { check_traces(u64(seed), 400) }
  for seed in 0..200 { check_traces(u64(seed), 5000) }
  for seed in 0..4 { check_traces(u64(seed), 1_000_000) }
  check_trace_of_banks()
  check_long_traces(200_000)
  check_long_batches(1_000_000)
  check_batches_at_once(8, 500_000)
  Console.print("all results agree, and the plans' digest is {digest.value.hex(16)}")
}

fn check_request(seed: u64, max_size: Size, edit digest: Digest) {
  var rng = random.new(seed)
  for lists in Kind.all.map(kind => samples.of_kind(kind, edit rng, 4, max_size)) {
    for repeats in Repeats.all {
      check_lists(lists, repeats, max_size, edit rng, edit digest) catch e {
        fail Mismatch { what: "request {seed} of size {max_size}, with {repeats.name}: {e}" }
      }
    }
  }
}

fn check_lists(
  lists: [List<Id>],
  repeats: Repeats,
  max_size: Size,
  edit rng: random.Rng,
  edit digest: Digest,
) {
  before = requests.drawn_request(edit rng, lists, repeats, 1 + rng.below(3))
  after = requests.drawn_request(edit rng, lists, repeats, 1 + rng.below(8))
  both_given = before.given + after.given
  for slice_size in [usual_slice_size, 1 + rng.below(max_size)] {
    outcome = after.expression.evaluate_in_slices(repeats, slice_size)
    if outcome.ids != after.ids or outcome.excess != after.excess {
      fail Mismatch { what: "the outcome, in slices of {slice_size}" }
    }

    comparison = before.expression.changes_in_slices(after.expression, repeats, slice_size)
    if not is_comparison_of(before, after, repeats, comparison) {
      fail Mismatch { what: "the changes, in slices of {slice_size}" }
    }

    plans.check_outcome(outcome, lists, after.given, repeats, slice_size)
    plans.check_comparison(comparison, lists, both_given, repeats, slice_size)
    digest.add(outcome.plan)
    digest.add(comparison.plan)
  }
}

fn is_comparison_of(before: Request, after: Request, repeats: Repeats, found: Comparison) -> Bool {
  for i, change in found.changes {
    if change.amount == 0 or (i > 0 and found.changes[i - 1].id >= change.id) { return false }
  }

  plans.gains_and_losses(found.changes) == plain.merge(:comparison, repeats, after.ids, before.ids)
    and found.excess == plain.merge(:sum, :counts, before.excess, after.excess).ids
}

// Misplaces entries ever earlier in a list, often at the edge of a stretch that one core checks.
fn check_order(seed: u64, max_size: Size) {
  var rng = random.new(seed)
  size = 2 + rng.below(max_size)
  first = [1, (Id(1) << 63) - Id(size / 4), Id.max_value() - Id(size)][rng.below(3)]
  var ids = List.filled_by(size, i => first + Id(i / 2)), position = size
  if refusal_of(ids) is not none { fail Mismatch { what: "sorted list {seed} of size {size}" } }

  while position > 1 {
    anywhere = 1 + rng.below(position - 1)
    near_an_edge = ((anywhere >> 16) << 16) + rng.below(3)
    position = if rng.below(2) == 0 and 0 < near_an_edge < position {
      near_an_edge
    } else {
      anywhere
    }

    ids[position] = [ids[position - 1] - 1, 0][rng.below(2)]
    if refusal_of(ids) != position {
      fail Mismatch { what: "position {position} in unsorted list {seed} of size {size}" }
    }
  }
}

fn refusal_of(ids: [Id]) -> Size? {
  _ = reconcile.list("scan", ids) catch Unsorted { position, .. } { return position }
  none
}

fn check_many_lists(seed: u64, count: Size, max_size: Size, edit digest: Digest) {
  var rng = random.new(seed)
  lists = samples.overlapping(edit rng, count, max_size)
  var sum = reconcile.list("nothing", [])
  for ids in lists { sum = sum.plus(reconcile.list("bank", ids)) }

  all = lists.flatten().sorted()
  (counted, once) = (sum.evaluate(:counts), sum.evaluate(:once))
  if counted.ids != all or once.ids != plain.distinct(all) {
    fail Mismatch { what: "sum {seed} of {count} lists" }
  }

  digest.add(counted.plan)
  digest.add(once.plan)
}

// Several threads evaluate copies of one request, which share its lists.
fn check_callers_at_once(callers: Size, max_size: Size) {
  var rng = random.new(1)
  lists = samples.related(edit rng, 4, max_size)
  request = requests.drawn_request(edit rng, lists, :counts, 8)
  nothing = reconcile.list("nothing", [])
  outcomes = parallel.filled_by(callers, _ => request.expression.plus(nothing).evaluate(:counts))
  if outcomes.any(outcome => outcome.ids != request.ids or outcome.excess != request.excess) {
    fail Mismatch { what: "{callers} callers at once" }
  }

  plan = request.expression.plus(nothing).evaluate(:counts).plan
  if outcomes.any(outcome => outcome.plan != plan) {
    fail Mismatch { what: "the plans of {callers} callers at once" }
  }

  parcels = traces.drawn_parcels(edit rng, lists, max_size)
  expected = traces.of_request(request, lists, parcels, :counts)
  traced = parallel.filled_by(callers, _ => request.expression.trace(parcels, :counts))
  if traced.any(trace => trace != expected) {
    fail Mismatch { what: "the traces of {callers} callers at once" }
  }
}

// These would overflow the stack if nesting took recursion, or take minutes if it were quadratic.
fn check_long_expressions(size: Size) {
  nothing = reconcile.list("nothing", [])
  var from_left = nothing, from_right = nothing, alternating = nothing
  for i in 0..size {
    parcel = reconcile.list("parcel", [Id(i)])
    from_left = from_left.plus(parcel)
    from_right = parcel.plus(from_right)
    alternating = alternating.plus(parcel).minus(parcel).minus(parcel)
  }

  all = numbers(0, size)
  if from_left.evaluate(:counts).ids != all { fail Mismatch { what: "a sum built from the left" } }
  if from_right.evaluate(:counts).ids != all {
    fail Mismatch { what: "a sum built from the right" }
  }

  outcome = alternating.evaluate(:counts)
  if not outcome.ids.is_empty() or outcome.excess != all { fail Mismatch { what: "deep nesting" } }
}

// The first slice has half of the result. If the rest were guessed from that, with no limit, they'd
// need some 200 GB.
fn check_long_first_run(size: Size) {
  ids = List.filled_by(2 * size, i => Id(max(i - size, 0)))
  parcels = reconcile.list("parcels", ids)
  if parcels.intersection(parcels).evaluate_in_slices(:counts, 4).ids != ids {
    fail Mismatch { what: "a long first run" }
  }
}

fn check_traces(seed: u64, max_size: Size) {
  var rng = random.new(seed)
  lists = samples.of_kind(Kind.all[Int(seed % 2)], edit rng, 4, max_size)
  for repeats in Repeats.all {
    before = requests.drawn_request(edit rng, lists, repeats, 1 + rng.below(3))
    after = requests.drawn_request(edit rng, lists, repeats, 1 + rng.below(8))
    for parcels in [traces.drawn_parcels(edit rng, lists, max_size), after.excess] {
      if after.expression.trace(parcels, repeats)
          != traces.of_request(after, lists, parcels, repeats) {
        fail Mismatch { what: "trace {seed} of size {max_size}, with {repeats.name}" }
      }

      compared = before.expression.trace_changes_to(after.expression, parcels, repeats)
      if compared != traces.of_comparison(before, after, lists, parcels, repeats) {
        fail Mismatch { what: "compared trace {seed} of size {max_size}, with {repeats.name}" }
      }
    }
  }
}

fn check_trace_of_banks() {
  banks = requests.banks(2000, 5000, 2000)
  var sum = copy banks[0]
  for bank in banks[1..] { sum = sum.plus(bank) }

  trace = sum.minus(reconcile.list("late", [4001, 4001])).trace([4001], :counts)
  expected = """
    4001: count 0, excess 1
      use 1, bank: 1 at position 2
      use 2000, late: 2 at position 0
      subtracting uses 2000 to 2000: had 1, needed 2
    """
  if "{trace}" != expected { fail Mismatch { what: "the trace of 2,000 banks: {trace}" } }
}

// Each list has a parcel of its own, and all are traced. That would take many minutes if any
// operator took a step for each parcel so far, from whichever end the request is built.
fn check_long_traces(size: Size) {
  all = numbers(0, size)
  for operator in [Operator.sum, :union, :intersection, :difference] {
    var from_left = reconcile.list("all", all), from_right = copy from_left
    for id in all {
      parcel = reconcile.list("parcel", [id, id])
      from_left = requests.apply(operator, from_left, parcel)
      from_right = requests.apply(operator, parcel, from_right)
    }

    (left, right) = (from_left.evaluate(:counts), from_right.evaluate(:counts))
    entries = from_left.trace_changes_to(from_right, all, :counts).entries
    for i, entry in entries {
      id = all[i]
      is_right = entry.before == traces.count_in(left.ids, id)
        and entry.after == traces.count_in(right.ids, id)
        and entry.excess == traces.count_in(left.excess, id) + traces.count_in(right.excess, id)
        and entry.sightings.map(sighting => sighting.use) == [0, 1 + i, 2 * size - i, 2 * size + 1]
      if not is_right { fail Mismatch { what: "a long {operator.name}: {entry}" } }
    }

    if entries.size != size {
      fail Mismatch { what: "the entries of a long {operator.name}" }
    }
  }
}

// A batch of this size has its order checked on several cores.
fn check_long_batches(size: Size) {
  var list = reconcile.list("scan", numbers(1, 1 + size))
  for misplaced in [0, 1, (1 << 16) + 1, size - 1] {
    var batch = numbers(1 + size, 1 + 2 * size)
    batch[misplaced] = 0
    if refusal_of_batch(edit list, batch) != size + misplaced {
      fail Mismatch { what: "position {misplaced} in a long batch" }
    }
  }

  list.add_batch(numbers(1 + size, 1 + 2 * size))
  if list.evaluate(:counts).ids != numbers(1, 1 + 2 * size) {
    fail Mismatch { what: "a long batch" }
  }
}

fn refusal_of_batch(edit list: Expression, batch: [Id]) -> Size? {
  list.add_batch(batch) catch Unsorted { position, .. } { return position }
  none
}

// Several threads add their own batches to copies of one list, which has room for them all.
fn check_batches_at_once(callers: Size, size: Size) {
  var list = reconcile.list("scan", numbers(0, size - 1))
  list.add_batch(numbers(size - 1, size))
  results = parallel.filled_by(callers, caller => {
    var own = copy list
    for batch in batches_of(caller, size).chunks(10) { own.add_batch(batch) }
    own.evaluate(:counts).ids
  })

  for caller, ids in results {
    if ids != numbers(0, size) + batches_of(caller, size) {
      fail Mismatch { what: "the batches of caller {caller} of {callers} at once" }
    }
  }

  if list.evaluate(:counts).ids != numbers(0, size) {
    fail Mismatch { what: "the list that {callers} callers added to copies of" }
  }
}

// No two callers add the same parcels to a list of `size`.
fn batches_of(caller: Size, size: Size) -> List<Id> {
  first = (1 + caller) * size
  numbers(first, first + 1000)
}
