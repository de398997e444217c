import random
import runtime
import tasks
import ../planning/running { usual_slice_size }
import ../reconcile { Change, Id, Outcome, Repeats, Unsorted }
import ./requests
import ./samples

// No request here is large enough to be cut into slices of this size.
const unsliced = 1 << 30

test "a caller can keep many results of one list with its repeats dropped" {
  // Each result is one entry, and 30 copies of the list would be 48 MB.
  scans = reconcile.list("scans", List.filled(200_000, Id(7)))
  kept = tasks.isolated(limits: tasks.Limits { memory: 8 << 20 }, () => {
    List.filled_by(30, _ => scans.evaluate(:once).ids)
  })

  expect kept == List.filled(30, [Id(7)].list())
}

test "dropping one long list's repeats doesn't take room for them all" {
  // The list is 1.6 MB.
  run = each(100, 200_000)
  scans = reconcile.list("scans", List.filled_by(200_000, i => Id(i / run)))
  outcome = tasks.isolated(limits: tasks.Limits { memory: 1 << 18 }, () => {
    scans.evaluate_in_slices(:once, 1000)
  })

  expect outcome.ids == samples.numbers(0, 200_000 / run) and outcome.plan.steps == []
}

test "a near copy's one extra entry is an excess that takes little memory" {
  collected = samples.numbers(0, 50_000)
  request =
    reconcile.list("deposited", collected[1..]).minus(reconcile.list("collected", collected))
  tasks.isolated(limits: tasks.Limits { memory: 64 << 20 }, () => {
    var outcome = request.evaluate(:counts)
    expect outcome.excess == [0]
    expect_little_spare_room(edit outcome.excess, 8)
  })
}

test "an answer only holds on to memory in proportion to its own size" (
  seed: u64,
  kind: samples.Kind,
  repeats: Repeats,
) {
  var rng = random.new(seed)
  lists = samples.of_kind(kind, edit rng, 3, 5000)
  before = requests.drawn_request(edit rng, lists, repeats, 1 + rng.below(2)).expression
  after = requests.drawn_request(edit rng, lists, repeats, 1 + rng.below(3)).expression
  slice_size = [usual_slice_size, 1000][rng.below(2)]
  tasks.isolated(limits: tasks.Limits { memory: 64 << 20 }, () => {
    var outcome = after.evaluate_in_slices(repeats, slice_size)
    var comparison = before.changes_in_slices(after, repeats, slice_size)
    expect_little_spare_room(edit outcome.ids, 8)
    expect_little_spare_room(edit outcome.excess, 8)
    expect_little_spare_room(edit comparison.changes, 16)
    expect_little_spare_room(edit comparison.excess, 8)
  })
}

test "a list with a long run can be used many times, without a copy of the run for each" {
  // The run takes 0.8 MB. In the usual slices it's only counted. Unsliced it's merged, and doing
  // the jobs in their listed order would hold a copy for every two uses, which is 40 MB.
  slice_size = each(usual_slice_size, unsliced)
  unreadable = reconcile.list("unreadable", List.filled(100_000, Id(0)))
  var request = copy unreadable
  for _ in 1..100 { request = request.union(unreadable) }

  (repeats, size) = each((Repeats.counts, 100_000), (Repeats.once, 1))
  ids = tasks.isolated(limits: tasks.Limits { memory: 16 << 20 }, () => {
    request.evaluate_in_slices(repeats, slice_size).ids
  })

  expect ids == List.filled(size, Id(0))
}

test "a request only needs the memory of a few of its steps, and of its excess" (
  seed: u64,
  repeats: Repeats,
) {
  // With so few identifiers, the usual slices count the runs. Unsliced, every step is merged whole.
  slice_size = each(usual_slice_size, unsliced)
  var rng = random.new(seed)
  lists = List.filled_by(3, list => {
    reconcile.list("{list}", samples.drawn(edit rng, 2000, 0, 1 + rng.below(3)))
  })

  // A long chain of parts, which grows at either end.
  outer = requests.any_operator(edit rng)
  var request = copy lists[0]
  for _ in 0..150 {
    inner = requests.any_operator(edit rng)
    part = requests.apply(inner, lists[rng.below(3)], lists[rng.below(3)])
    request = if rng.below(2) == 0 {
      requests.apply(outer, request, part)
    } else {
      requests.apply(outer, part, request)
    }
  }

  Outcome { ids, excess, plan } = request.evaluate(repeats)
  largest = plan.steps.map(step => step.left.size + step.right.size).max() else 0
  memory = 8 * (12 * largest + 6 * excess.size) + 1000 * plan.steps.size
  limited = tasks.isolated(limits: tasks.Limits { memory }, () => {
    request.evaluate_in_slices(repeats, slice_size).ids
  })

  expect limited == ids
}

test "many subtractions with an early excess don't each take room for a huge one" {
  // Each excess is 2 MB, and is all in the first few of thousands of slices.
  late = reconcile.list("late", samples.numbers(100, 400_100))
  var request = late.intersection(reconcile.list("recalled", [100]))
  for id in 0..4 {
    collected = reconcile.list("collected", List.filled(1 << 18, Id(id)))
    request = request.union(reconcile.list("deposited", []).minus(collected))
  }

  // Room that's reserved and never touched counts against a limit too.
  outcome = tasks.isolated(limits: tasks.Limits { memory: 64 << 20 }, () => {
    request.evaluate_in_slices(:counts, 64)
  })

  expect outcome.ids == [100] and outcome.excess == List.filled_by(4 << 18, i => Id(i >> 18))
}

test "changes take room for each parcel, and not for each of its repeats" {
  // The lost entries would be 1.6 MB.
  run = each(100, 200_000)
  before = reconcile.list("before", List.filled_by(200_000, i => Id(i / run)))
  changes = tasks.isolated(limits: tasks.Limits { memory: 1 << 18 }, () => {
    before.changes_in_slices(reconcile.list("after", []), :counts, 1000).changes
  })

  expect changes == List.filled_by(200_000 / run, i => Change { id: Id(i), amount: -run })
}

test "a trace's memory follows its sightings, and not its parcels times its lists" {
  // One byte for each parcel in each list would be 20 MB.
  banks = requests.banks(2000, 5, 2000)
  is_from_left = each(true, false)
  var sum = copy banks[0]
  for bank in banks[1..] {
    sum = if is_from_left { sum.plus(bank) } else { bank.plus(sum) }
  }

  parcels = samples.numbers(0, 10_000)
  trace =
    tasks.isolated(limits: tasks.Limits { memory: 8 << 20 }, () => sum.trace(parcels, :counts))
  expect trace.entries.map(entry => entry.sightings.size) == List.filled(10_000, 1)
}

test "a batch that's empty or refused doesn't copy a shared list" {
  // A copy would be 8 MB.
  scans = reconcile.list("scans", List.filled(1_000_000, Id(7)))
  tasks.isolated(limits: tasks.Limits { memory: 1 << 20 }, () => {
    var list = copy scans
    list.add_batch([])
    expect list.add_batch([8, 7]) fails Unsorted { name: "scans", position: 1_000_001 }
    expect list.trace([7], :counts).entries[0].count == 1_000_000
  })
}

// Empties the list, to see how much that frees. A list may have room for four times its entries,
// and the allocator rounds that up.
fn expect_little_spare_room<T: Plain>(edit items: List<T>, bytes_each: Size) {
  (needed, before) = (items.size * bytes_each, memory_left())
  items = []
  expect needed <= memory_left() - before <= 5 * needed + 256
}

fn memory_left() -> Int {
  runtime.read(:memory_left) else panic("a unit of work has a limit")
}
