import random
import ../reconcile { Change, Expression, Id, NotASingleList, Outcome, Repeats, Unsorted }
import ./requests
import ./samples

fn deposited() -> Expression { reconcile.list("deposited", [1001, 1002, 1002, 1003, 1004]) }
fn collected() -> Expression { reconcile.list("collected", [1001, 1002, 1009]) }

fn longer() -> Expression {
  var list = deposited()
  list.add_batch([1004, 1005, 1009])
  list
}

test "a batch follows the list's last entry, with its repeats, and leaves nothing to merge" {
  outcome = longer().evaluate(:counts)
  expect outcome.ids == [1001, 1002, 1002, 1003, 1004, 1004, 1005, 1009]
  expect outcome.plan.steps == []
  expect longer().evaluate(:once).ids == [1001, 1002, 1003, 1004, 1005, 1009]
}

test "the longer list is one input in a plan, and one use in a trace" {
  request = longer().minus(collected())
  outcome = request.evaluate(:counts)
  expect outcome is Outcome { ids: [1002, 1003, 1004, 1004, 1005], excess: [], .. }
  expect "{outcome.plan}" == "#0 = deposited (8) - collected (3) by skipping search: size 5"
  expect "{request.trace([1004, 1009], :counts)}" == """
    1004: count 2, excess 0
      use 0, deposited: 2 at position 4
    1009: count 0, excess 0
      use 0, deposited: 1 at position 7
      use 1, collected: 1 at position 2
    """
}

test "earlier requests and copies keep the list as it was" {
  var list = deposited()
  (request, earlier) = (list.minus(collected()), copy list)
  trace = request.trace([1004, 1009], :counts)
  list.add_batch([1004, 1005, 1009])

  expect request.evaluate(:counts) is Outcome { ids: [1002, 1003, 1004], excess: [1009], .. }
  expect request.trace([1004, 1009], :counts) == trace
  expect earlier.changes_to(list, :counts).changes
    == [Id(1004), 1005, 1009].map(id => Change { id, amount: 1 })
  expect earlier.changes_to(list, :once).changes
    == [Id(1005), 1009].map(id => Change { id, amount: 1 })
}

test "an unsorted batch is refused whole, and the list can still be added to" {
  var list = deposited()
  expect list.add_batch([1005, 1009, 1007, 1006]) fails Unsorted { name: "deposited", position: 7 }
  list.add_batch([1005])
  expect list.evaluate(:counts).ids == [1001, 1002, 1002, 1003, 1004, 1005]
}

test "a batch that starts below the list's last entry is refused at its own first" {
  var list = deposited()
  expect list.add_batch([1003]) fails Unsorted { name: "deposited", position: 5 }
  expect list.add_batch([1003, 1005]) fails Unsorted { name: "deposited", position: 5 }
  expect list.add_batch([1003, 1005, 1004]) fails Unsorted { name: "deposited", position: 5 }
  expect list.evaluate(:counts) == deposited().evaluate(:counts)
}

test "the batch or the list may be empty" {
  var list = deposited(), empty = reconcile.list("empty", [])
  list.add_batch([])
  expect list.evaluate(:counts).ids == [1001, 1002, 1002, 1003, 1004]

  empty.add_batch([])
  expect empty.add_batch([1, 0]) fails Unsorted { name: "empty", position: 1 }
  empty.add_batch([0, 0])
  empty.add_batch([])
  empty.add_batch([18446744073709551615])
  expect empty.evaluate(:counts).ids == [0, 0, 18446744073709551615]
}

test "a combination is refused as one, whatever the batch" {
  operator = each(reconcile.Operator.sum, :union, :intersection, :difference)
  other = each(collected(), deposited(), reconcile.list("empty", []))
  var combination = requests.apply(operator, deposited(), other)
  before = combination.evaluate(:counts)
  expect combination.add_batch([2000]) fails NotASingleList {}
  expect combination.add_batch([]) fails NotASingleList {}
  expect combination.add_batch([2001, 2000]) fails NotASingleList {}
  expect combination.evaluate(:counts) == before
  expect "{NotASingleList {}}" == "a batch can't be added to a combination of lists"
}

test "adding any batches is like handing in the whole list again, and leaves copies alone" (
  seed: u64,
  repeats: Repeats,
) {
  var rng = random.new(seed)
  lists = samples.overlapping(edit rng, 2, 200)
  (day, other) = (lists[0], reconcile.list("other", lists[1]))
  var held = copy day[..rng.below(1 + day.size / 2)]
  var list = reconcile.list("day", held), versions = List<(Expression, Size)>()
  for _ in 0..12 {
    if rng.below(3) == 0 { versions.push((list, held.size)) }

    // Some batches have an entry that's likely to be misplaced, often as their first.
    var batch = copy day[held.size..].first_items(rng.below(30))
    if batch.size > 0 and rng.below(2) == 0 {
      batch[rng.below(batch.size) * rng.below(2)] = day[rng.below(held.size + 1)]
    }

    whole = held + batch
    if first_drop(whole) is some(position) {
      expect list.add_batch(batch) fails Unsorted { name: "day", position }
    } else {
      list.add_batch(batch)
      held = whole
    }
  }

  versions.push((list, held.size))
  for (version, size) in versions {
    (found, expected) = (version.minus(other), reconcile.list("day", held[..size]).minus(other))
    expect found.evaluate(repeats) == expected.evaluate(repeats)
    expect found.trace(day, repeats) == expected.trace(day, repeats)
  }
}

fn first_drop(ids: [Id]) -> Size? {
  for i in 1..ids.size {
    if ids[i] < ids[i - 1] { return i }
  }

  none
}
