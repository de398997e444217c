// Reconciles a day at a bank of parcel lockers.

import reconcile

fn main() {
  // Parcel 1002 was deposited twice, and 1009 was collected though nobody deposited it.
  deposited = reconcile.list("deposited", [1001, 1002, 1002, 1003, 1004, 1005, 1006, 1007])
  collected = reconcile.list("collected", [1001, 1002, 1005, 1009])
  returned = reconcile.list("returned", [1004])
  present = reconcile.list("present", [1002, 1003, 1007, 1008])

  // Counts: what should still be in the lockers?
  expected = deposited.minus(collected).minus(returned)
  outcome = expected.evaluate(:counts)
  Console.print("Should be present: {outcome.ids}")
  Console.print("Left without being deposited: {outcome.excess}")
  Console.print("{outcome.plan}")

  // Which lists saw the parcels in the excess, and which subtraction ran short?
  Console.print("{expected.trace(outcome.excess, :counts)}")

  // Count changes: how does tonight's scan differ from that?
  changes = expected.changes_to(present, :counts).changes
  for change in changes {
    problem = if change.amount < 0 { "missing" } else { "unexpected" }
    Console.print("Parcel {change.id}: {change.amount.abs()} {problem}")
  }

  // A sighting's position is where to look in that list's scan records.
  changed = changes.map(change => change.id)
  Console.print("{expected.trace_changes_to(present, changed, :counts)}")

  // Repeats as one entry: which parcel numbers came up at all?
  seen = deposited.union(collected).union(present).evaluate(:once)
  Console.print("Seen today: {seen.ids}")

  _ = reconcile.list("late scans", [1003, 1007, 1006]) catch e {
    Console.print("Refused: {e}")
    return
  }
}
