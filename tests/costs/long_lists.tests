// What it costs to use one long list many times in a request, in small slices.

import random
import runtime
import ../../reconcile { Operator, Repeats }

// This is small, so that short lists can stand for long ones.
const slice_size = 256

// The banks' parcels are all below this.
const parcel_limit = 2000

test "a list that's only searched costs about the same, however long it is" (
  seed: u64,
  repeats: Repeats,
) {
  // Both lists have the same parcels in the banks' range, so they give the same answers.
  (short, long) = (evens(parcel_limit / 2), evens(20 * parcel_limit))
  (before, after) = searches(seed, short, repeats)
  start = steps_so_far()
  outcome = after.evaluate_in_slices(repeats, slice_size)
  changes = before.changes_in_slices(after, repeats, slice_size).changes
  most_steps = 2 * (steps_so_far() - start)

  (long_before, long_after) = searches(seed, long, repeats)
  tasks.isolated(limits: tasks.Limits { memory: 1 << 20 }, () => {
    long_start = steps_so_far()
    long_outcome = long_after.evaluate_in_slices(repeats, slice_size)
    long_changes = long_before.changes_in_slices(long_after, repeats, slice_size).changes
    expect steps_so_far() - long_start <= most_steps
    expect long_outcome.ids == outcome.ids and long_outcome.excess == outcome.excess
    expect long_changes == changes
  })
}

test "a list is only searched for a few parcels, even if they could have been many" {
  // The planner takes this empty result to be the longer side of each intersection.
  var rng = random.new(1)
  day = evens(20 * parcel_limit)
  var request = day.minus(day)
  most_steps = 4 * steps_to_evaluate(request)

  for _ in 0..20 { request = request.union(bank(edit rng)).intersection(day) }
  expect steps_to_evaluate(request) <= most_steps
}

test "a long list that's merged many times only needs the memory of a few slices" {
  (inner, outer) = (each(Operator.sum, :union, :difference), each(Operator.union, :intersection))
  repeats = each(Repeats.all)

  var rng = random.new(1)
  day = evens(2000)
  var request = copy day
  for _ in 0..100 {
    request = requests.apply(outer, request, requests.apply(inner, day, bank(edit rng)))
  }

  // Noting where each of the slices starts, in each use of a list, would take 2.5 MB.
  ids = tasks.isolated(limits: tasks.Limits { memory: 3 << 19 }, () => {
    request.evaluate_in_slices(repeats, 128).ids
  })

  expect ids == request.evaluate(repeats).ids
}

// Two requests that only ever look up a few parcels in `day`. A seed always gives the same shapes.
fn searches(seed: u64, day: Expression, repeats: Repeats) -> (Expression, Expression) {
  var rng = random.new(seed)
  var sides = [bank(edit rng), bank(edit rng)]
  for edit side in sides {
    for _ in 0..8 {
      side = requests.apply(requests.any_operator(edit rng), side, search(edit rng, day, repeats))
    }
  }

  (sides[0], sides[1])
}

fn search(edit rng: random.Rng, day: Expression, repeats: Repeats) -> Expression {
  var few = bank(edit rng)
  if rng.below(2) == 0 {
    few = requests.apply(requests.any_operator(edit rng), few, bank(edit rng))
  }

  for _ in 0..1 + rng.below(2) {
    // With counts, subtracting the day would put nearly all of it in the excess.
    few = match rng.below(if repeats is :once { 3 } else { 2 }) {
      0 => few.intersection(day)
      1 => day.intersection(few)
      else => few.minus(day)
    }
  }

  few
}

fn bank(edit rng: random.Rng) -> Expression {
  reconcile.list("bank", samples.drawn(edit rng, rng.below(8), 0, parcel_limit))
}

fn evens(size: Size) -> Expression { reconcile.list("day", List.filled_by(size, i => Id(2 * i))) }

fn steps_to_evaluate(request: Expression) -> Int {
  start = steps_so_far()
  _ = request.evaluate_in_slices(:counts, slice_size)
  steps_so_far() - start
}

// Unlike time, this is the same on every machine.
fn steps_so_far() -> Int {
  runtime.read(:test_steps) else panic("a test counts its steps")
}
