import tasks
import ../reconcile { Id }

test "a caller can keep many results of one list with its repeats dropped" {
  // Each result is one entry, and 30 copies of the list would be 48 MB.
  scans = reconcile.list("scans", List.filled(200_000, Id(7)))
  kept = tasks.isolated(limits: tasks.Limits { memory: 8 << 20 }, () => {
    List.filled_by(30, _ => scans.evaluate(:once).ids)
  })

  expect kept == List.filled(30, [Id(7)].list())
}
