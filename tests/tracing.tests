import random
import ../reconcile { Entry, Expression, Id, Repeats, Shortfall, Sighting, Unsorted }
import ./requests
import ./samples
import ./traces

// What should still be in the lockers.
fn expected() -> Expression {
  reconcile.list("deposited", [1001, 1002, 1002, 1003, 1004])
    .minus(reconcile.list("collected", [1001, 1002, 1009]))
    .minus(returned())
}

fn returned() -> Expression { reconcile.list("returned", [1004]) }
fn present() -> Expression { reconcile.list("present", [1003, 1003, 1009]) }
fn a() -> Expression { reconcile.list("a", [7, 7]) }
fn b() -> Expression { reconcile.list("b", [7]) }
fn c() -> Expression { reconcile.list("c", [7, 7, 7]) }

fn short(first_use: Size, last_use: Size, had: Size, needed: Size) -> Shortfall {
  Shortfall { first_use, last_use, had, needed }
}

test "a trace has an entry for each different parcel, even one that no list holds" {
  expect "{expected().trace([1002, 1005, 1009, 1009], :counts)}" == """
    1002: count 1, excess 0
      use 0, deposited: 2 at position 1
      use 1, collected: 1 at position 1
    1005: count 0, excess 0
    1009: count 0, excess 1
      use 1, collected: 1 at position 2
      subtracting uses 1 to 1: had 0, needed 1
    """
}

test "a comparison's uses are numbered through before, and on through after" {
  expect "{expected().trace_changes_to(present(), [1002, 1003, 1004, 1009], :counts)}" == """
    1002: before 1, after 0, change -1, excess 0
      use 0, deposited: 2 at position 1
      use 1, collected: 1 at position 1
    1003: before 1, after 2, change 1, excess 0
      use 0, deposited: 1 at position 3
      use 3, present: 2 at position 0
    1004: before 0, after 0, change 0, excess 0
      use 0, deposited: 1 at position 4
      use 2, returned: 1 at position 0
    1009: before 0, after 1, change 1, excess 1
      use 1, collected: 1 at position 2
      use 3, present: 1 at position 2
      subtracting uses 1 to 1: had 0, needed 1
    """
}

test "shortfalls go by the request as it's written, though these three are planned alike" {
  (request, shortfalls) = each(
    (a().minus(b()).minus(c()), [short(2, 2, 1, 3)].list()),
    (a().minus(c()).minus(b()), [short(1, 1, 2, 3), short(2, 2, 0, 1)].list()),
    (a().minus(b().plus(c())), [short(1, 2, 2, 4)].list()),
  )
  entries = request.trace([7], :counts).entries
  expect entries is [Entry { id: 7, count: 0, excess: 2, .. }]
  expect entries[0].shortfalls == shortfalls
}

test "a list that's used twice has two numbers, and shortfalls are ordered by their first use" {
  twice = b()
  expect "{twice.minus(twice.minus(c()).plus(a())).trace([7], :counts)}" == """
    7: count 0, excess 3
      use 0, b: 1 at position 0
      use 1, b: 1 at position 0
      use 2, c: 3 at position 0
      use 3, a: 2 at position 0
      subtracting uses 1 to 3: had 1, needed 2
      subtracting uses 2 to 2: had 1, needed 3
    """
}

test "an intersection that drops a parcel doesn't hide its shortfall" {
  expect "{b().minus(c()).intersection(returned()).trace([7], :counts)}" == """
    7: count 0, excess 2
      use 0, b: 1 at position 0
      use 1, c: 3 at position 0
      subtracting uses 1 to 1: had 1, needed 3
    """
}

test "with repeats as one entry, only the sightings have true counts" {
  sightings: List<Sighting> = [
    Sighting { use: 0, name: "b", count: 1, position: 0 },
    Sighting { use: 1, name: "c", count: 3, position: 0 },
    Sighting { use: 2, name: "a", count: 2, position: 0 },
  ]
  expect b().minus(c()).plus(a()).trace([7], :once).entries
    == [Entry { id: 7, count: 1, excess: 0, sightings, shortfalls: [] }]
  expect a().minus(b()).trace([7], :once).entries[0].count == 0
}

test "unsorted parcels are refused, and no parcels are nothing to trace" {
  expect expected().trace([1, 9, 2, 3], :counts) fails Unsorted { name: "parcels", position: 2 }
  expect "{expected().trace([], :counts)}" == "nothing to trace"
  expect expected().trace_changes_to(present(), [1, 9, 2, 3], :once) fails Unsorted {
    name: "parcels",
    position: 2,
  }

  expect "{expected().trace_changes_to(present(), [], :once)}" == "nothing to trace"
}

test "the least and the greatest numbers can be traced through a single list" {
  ends = reconcile.list("ends", [0, Id.max_value(), Id.max_value()])
  expect "{ends.trace([0, Id.max_value()], :counts)}" == """
    0: count 1, excess 0
      use 0, ends: 1 at position 0
    18446744073709551615: count 2, excess 0
      use 0, ends: 2 at position 1
    """
}

test "any trace is what two-pointer merges give, and agrees with the outcome" (
  seed: u64,
  repeats: Repeats,
) {
  var rng = random.new(seed)
  lists = samples.overlapping(edit rng, 5, 200)
  request = requests.drawn_request(edit rng, lists, repeats, 1 + rng.below(12))
  outcome = request.expression.evaluate(repeats)
  for parcels in [traces.drawn_parcels(edit rng, lists, 200), outcome.excess] {
    trace = request.expression.trace(parcels, repeats)
    expect trace == traces.of_request(request, lists, parcels, repeats)
    for entry in trace.entries {
      expect entry.count == outcome.ids.count(id => id == entry.id)
      expect entry.excess == outcome.excess.count(id => id == entry.id)
      expect entry.excess == entry.shortfalls.sum(shortfall => shortfall.needed - shortfall.had)
    }
  }
}

test "any comparison's trace is what two-pointer merges give, and agrees with the changes" (
  seed: u64,
  repeats: Repeats,
) {
  var rng = random.new(seed)
  lists = samples.related(edit rng, 4, 200)
  before = requests.drawn_request(edit rng, lists, repeats, 1 + rng.below(6))
  after = requests.drawn_request(edit rng, lists, repeats, 1 + rng.below(6))
  parcels = traces.drawn_parcels(edit rng, lists, 200)
  trace = before.expression.trace_changes_to(after.expression, parcels, repeats)
  expect trace == traces.of_comparison(before, after, lists, parcels, repeats)

  comparison = before.expression.changes_to(after.expression, repeats)
  for entry in trace.entries {
    expect entry.change
      == (comparison.changes.first_where(change => change.id == entry.id)?.amount else 0)
    expect entry.excess == comparison.excess.count(id => id == entry.id)
    expect entry.excess == entry.shortfalls.sum(shortfall => shortfall.needed - shortfall.had)
  }
}
