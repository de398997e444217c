// Requests at the edges: repeated parts and names, excess on both sides, long runs and empty lists.

import ../reconcile { Change, Expression, Id, Outcome, Repeats }
import ./samples

fn a_less_b() -> Expression { reconcile.list("a", [1]).minus(reconcile.list("b", [1, 2])) }

test "a part that's used twice has its excess twice" {
  request = a_less_b().plus(a_less_b())
  expect request.evaluate(:counts) is Outcome { ids: [], excess: [2, 2], .. }
  expect "{request.trace([2], :counts)}" == """
    2: count 0, excess 2
      use 1, b: 1 at position 1
      use 3, b: 1 at position 1
      subtracting uses 1 to 1: had 0, needed 1
      subtracting uses 3 to 3: had 0, needed 1
    """
}

test "both sides of a comparison can run short" {
  after = reconcile.list("c", [3]).minus(reconcile.list("d", [2]))
  counted = a_less_b().changes_to(after, :counts)
  expect counted.changes == [Change { id: 3, amount: 1 }] and counted.excess == [2, 2]
  expect "{counted.plan}" == """
    #0 = a (1) - b (2) by skipping search: size 0, excess 1
    #1 = c (1) - d (1) by skipping search: size 1, excess 1
    #2 = #1 (1) vs #0 (0) by skipping search: gained 1, lost 0
    #3 = excess of #0 (1) + excess of #1 (1) by skipping search: size 2
    """

  once = a_less_b().changes_to(after, :once)
  expect once.changes == counted.changes and once.excess == [] and once.plan.steps.size == 3
}

test "two lists may have one name" {
  request = reconcile.list("scan", [1, 2]).minus(reconcile.list("scan", [2, 3]))
  outcome = request.evaluate(:counts)
  expect outcome.ids == [1] and outcome.excess == [3]
  expect "{outcome.plan}" == "#0 = scan (2) - scan (2) by skipping search: size 1, excess 1"
  expect "{request.trace([2], :counts)}" == """
    2: count 0, excess 0
      use 0, scan: 1 at position 1
      use 1, scan: 1 at position 0
    """
}

test "with repeats as one entry, a sum's plan shows a union" {
  outcome = reconcile.list("a", [1, 1, 2]).plus(reconcile.list("b", [2, 3])).evaluate(:once)
  expect outcome.ids == [1, 2, 3]
  expect "{outcome.plan}" == "#0 = b (2) | a (3) by skipping search: size 3"
}

test "a long run of the greatest number can be compared" {
  greatest = Id.max_value()
  before = reconcile.list("before", List.filled(300_000, greatest))
  after = reconcile.list("after", [Id(5)].list() + List.filled(100_000, greatest))
  step = "#0 = after (100001) vs before (300000) by skipping search"

  counted = before.changes_to(after, :counts)
  expect counted.changes == [Change { id: 5, amount: 1 }, Change { id: greatest, amount: -200_000 }]
  expect counted.excess == [] and "{counted.plan}" == "{step}: gained 1, lost 200000"

  once = before.changes_to(after, :once)
  expect once.changes == [Change { id: 5, amount: 1 }]
  expect once.excess == [] and "{once.plan}" == "{step}: gained 1, lost 0"
}

test "a plain sum of long runs still uses its network" {
  run = List.filled(200_000, Id(7))
  (a, b) = (reconcile.list("a", run), reconcile.list("b", run))
  (sum, union) = (a.plus(b).evaluate(:counts), a.union(b).evaluate(:counts))
  expect sum.ids == run + run and sum.plan.steps.map(step => step.method) == [:network]
  expect union.ids == run and union.plan.steps.map(step => step.method) == [:skipping]
}

test "one long list loses its repeats in the same way, whether it's sliced or not" {
  (size, distinct) = each((1_048_576, 524_288), (1_048_577, 524_289))
  outcome = reconcile.list("scans", List.filled_by(size, i => Id(i / 2))).evaluate(:once)
  expect outcome.ids == samples.numbers(0, distinct)
  expect outcome.excess == [] and "{outcome.plan}" == "nothing to merge"
}

test "an empty list can meet a long one" {
  all = samples.numbers(0, 200_000)
  (day, empty) = (reconcile.list("day", all), reconcile.list("none", []))
  for repeats in Repeats.all {
    expect empty.intersection(day).evaluate(repeats) is Outcome { ids: [], excess: [], .. }
  }

  expect empty.minus(day).evaluate(:once) is Outcome { ids: [], excess: [], .. }
  outcome = empty.minus(day).evaluate(:counts)
  expect outcome.ids == [] and outcome.excess == all
}
