// Reconciles a day at a bank of parcel lockers.

import reconcile

fn main() {
  // Parcel 1002 was deposited twice, and 1009 was collected though nobody deposited it.
  deposited = reconcile.list("deposited", [1001, 1002, 1002, 1003, 1004, 1005, 1006, 1007])
  collected = reconcile.list("collected", [1001, 1002, 1005, 1009])
  returned = reconcile.list("returned", [1004])
  present = reconcile.list("present", [1002, 1003, 1007, 1008])

  // Counts: what should still be in the lockers?
  expected = deposited.minus(collected).minus(returned)
  outcome = expected.evaluate(:counts)
  Console.print("Should be present: {outcome.ids}")
  Console.print("Left without being deposited: {outcome.excess}")
  Console.print("{outcome.plan}")

  // Count changes: how does tonight's scan differ from that?
  for change in expected.changes_to(present, :counts).changes {
    problem = if change.amount < 0 { "missing" } else { "unexpected" }
    Console.print("Parcel {change.id}: {change.amount.abs()} {problem}")
  }

  // Repeats as one entry: which parcel numbers came up at all?
  seen = deposited.union(collected).union(present).evaluate(:once)
  Console.print("Seen today: {seen.ids}")

  _ = reconcile.list("late scans", [1003, 1007, 1006]) catch e {
    Console.print("Refused: {e}")
    return
  }
}
