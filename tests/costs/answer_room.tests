// The room that an answer takes as it's made, and the room that it keeps.

import runtime
import ../../planning/running { usual_slice_size }

test "a caller can keep many results of one list with its repeats dropped" {
  // Each result is one entry, and 30 copies of the list would be 48 MB.
  scans = reconcile.list("scans", List.filled(200_000, Id(7)))
  kept = tasks.isolated(limits: tasks.Limits { memory: 8 << 20 }, () => {
    List.filled_by(30, _ => scans.evaluate(:once).ids)
  })

  expect kept == List.filled(30, [Id(7)].list())
}

test "dropping one long list's repeats doesn't take room for them all" {
  // The list is 1.6 MB.
  run = each(100, 200_000)
  scans = reconcile.list("scans", List.filled_by(200_000, i => Id(i / run)))
  outcome = tasks.isolated(limits: tasks.Limits { memory: 1 << 18 }, () => {
    scans.evaluate_in_slices(:once, 1000)
  })

  expect outcome.ids == samples.numbers(0, 200_000 / run) and outcome.plan.steps == []
}

test "a near copy's one extra entry is an excess that takes little memory" {
  collected = samples.numbers(0, 50_000)
  request =
    reconcile.list("deposited", collected[1..]).minus(reconcile.list("collected", collected))
  tasks.isolated(limits: tasks.Limits { memory: 64 << 20 }, () => {
    var outcome = request.evaluate(:counts)
    expect outcome.excess == [0]
    expect_little_spare_room(edit outcome.excess, 8)
  })
}

test "an answer only holds on to memory in proportion to its own size" (
  seed: u64,
  kind: samples.Kind,
  repeats: Repeats,
) {
  var rng = random.new(seed)
  lists = samples.of_kind(kind, edit rng, 3, 5000)
  before = requests.drawn_request(edit rng, lists, repeats, 1 + rng.below(2)).expression
  after = requests.drawn_request(edit rng, lists, repeats, 1 + rng.below(3)).expression
  slice_size = [usual_slice_size, 1000][rng.below(2)]
  tasks.isolated(limits: tasks.Limits { memory: 64 << 20 }, () => {
    var outcome = after.evaluate_in_slices(repeats, slice_size)
    var comparison = before.changes_in_slices(after, repeats, slice_size)
    expect_little_spare_room(edit outcome.ids, 8)
    expect_little_spare_room(edit outcome.excess, 8)
    expect_little_spare_room(edit comparison.changes, 16)
    expect_little_spare_room(edit comparison.excess, 8)
  })
}

test "many subtractions with an early excess don't each take room for a huge one" {
  // Each excess is 2 MB, and is all in the first few of thousands of slices.
  late = reconcile.list("late", samples.numbers(100, 400_100))
  var request = late.intersection(reconcile.list("recalled", [100]))
  for id in 0..4 {
    collected = reconcile.list("collected", List.filled(1 << 18, Id(id)))
    request = request.union(reconcile.list("deposited", []).minus(collected))
  }

  // Room that's reserved and never touched counts against a limit too.
  outcome = tasks.isolated(limits: tasks.Limits { memory: 64 << 20 }, () => {
    request.evaluate_in_slices(:counts, 64)
  })

  expect outcome.ids == [100] and outcome.excess == List.filled_by(4 << 18, i => Id(i >> 18))
}

test "changes take room for each parcel, and not for each of its repeats" {
  // The lost entries would be 1.6 MB.
  run = each(100, 200_000)
  before = reconcile.list("before", List.filled_by(200_000, i => Id(i / run)))
  changes = tasks.isolated(limits: tasks.Limits { memory: 1 << 18 }, () => {
    before.changes_in_slices(reconcile.list("after", []), :counts, 1000).changes
  })

  expect changes == List.filled_by(200_000 / run, i => Change { id: Id(i), amount: -run })
}

// Empties the list, to see how much that frees. A list may have room for four times its entries,
// and the allocator rounds that up.
fn expect_little_spare_room<T: Plain>(edit items: List<T>, bytes_each: Size) {
  (needed, before) = (items.size * bytes_each, memory_left())
  items = []
  expect needed <= memory_left() - before <= 5 * needed + 256
}

fn memory_left() -> Int {
  runtime.read(:memory_left) else panic("a unit of work has a limit")
}
