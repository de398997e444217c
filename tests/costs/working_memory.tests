// The memory that a request or a trace needs on the way to its answer.

import random
import tasks
import ../../planning/running { usual_slice_size }
import ../../reconcile { Id, Outcome, Repeats }
import ../requests
import ../samples

// No request here is large enough to be cut into slices of this size.
const unsliced = 1 << 30

test "a list with a long run can be used many times, without a copy of the run for each" {
  // The run takes 0.8 MB. In the usual slices it's only counted. Unsliced it's merged, and doing
  // the jobs in their listed order would hold a copy for every two uses, which is 40 MB.
  slice_size = each(usual_slice_size, unsliced)
  unreadable = reconcile.list("unreadable", List.filled(100_000, Id(0)))
  var request = copy unreadable
  for _ in 1..100 { request = request.union(unreadable) }

  (repeats, size) = each((Repeats.counts, 100_000), (Repeats.once, 1))
  ids = tasks.isolated(limits: tasks.Limits { memory: 16 << 20 }, () => {
    request.evaluate_in_slices(repeats, slice_size).ids
  })

  expect ids == List.filled(size, Id(0))
}

test "a request only needs the memory of a few of its steps, and of its excess" (
  seed: u64,
  repeats: Repeats,
) {
  // With so few identifiers, the usual slices count the runs. Unsliced, every step is merged whole.
  slice_size = each(usual_slice_size, unsliced)
  var rng = random.new(seed)
  lists = List.filled_by(3, list => {
    reconcile.list("{list}", samples.drawn(edit rng, 2000, 0, 1 + rng.below(3)))
  })

  // A long chain of parts, which grows at either end.
  outer = requests.any_operator(edit rng)
  var request = copy lists[0]
  for _ in 0..150 {
    inner = requests.any_operator(edit rng)
    part = requests.apply(inner, lists[rng.below(3)], lists[rng.below(3)])
    request = if rng.below(2) == 0 {
      requests.apply(outer, request, part)
    } else {
      requests.apply(outer, part, request)
    }
  }

  Outcome { ids, excess, plan } = request.evaluate(repeats)
  largest = plan.steps.map(step => step.left.size + step.right.size).max() else 0
  memory = 8 * (12 * largest + 6 * excess.size) + 1000 * plan.steps.size
  limited = tasks.isolated(limits: tasks.Limits { memory }, () => {
    request.evaluate_in_slices(repeats, slice_size).ids
  })

  expect limited == ids
}

test "a trace's memory follows its sightings, and not its parcels times its lists" {
  // One byte for each parcel in each list would be 20 MB.
  banks = requests.banks(2000, 5, 2000)
  is_from_left = each(true, false)
  var sum = copy banks[0]
  for bank in banks[1..] {
    sum = if is_from_left { sum.plus(bank) } else { bank.plus(sum) }
  }

  parcels = samples.numbers(0, 10_000)
  trace =
    tasks.isolated(limits: tasks.Limits { memory: 8 << 20 }, () => sum.trace(parcels, :counts))
  expect trace.entries.map(entry => entry.sightings.size) == List.filled(10_000, 1)
}
