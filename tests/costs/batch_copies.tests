// When a batch may copy its list. batch_copies.stet times those that are taken.

import tasks
import ../../reconcile { Id, Unsorted }

test "a batch that's empty or refused doesn't copy a shared list" {
  // A copy would be 8 MB.
  scans = reconcile.list("scans", List.filled(1_000_000, Id(7)))
  tasks.isolated(limits: tasks.Limits { memory: 1 << 20 }, () => {
    var list = copy scans
    list.add_batch([])
    expect list.add_batch([8, 7]) fails Unsorted { name: "scans", position: 1_000_001 }
    expect list.trace([7], :counts).entries[0].count == 1_000_000
  })
}
