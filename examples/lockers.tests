import system { FakeLog, FakeStdout }

test "the demo finds the missing parcel and the unexpected one" {
  var stdout = FakeStdout.new()
  code = with Console = edit stdout, Log = FakeLog.new() { main() }
  expect code == 0
  expect stdout.out.utf8_lossy().lines() == [
    "Should be present: [1002, 1003, 1006, 1007]",
    "Left without being deposited: [1009]",
    "#0 = returned (1) + collected (4) by skipping search: size 5",
    "#1 = deposited (8) - #0 (5) by skipping search: size 4, excess 1",
    "Parcel 1006: 1 missing",
    "Parcel 1008: 1 unexpected",
    "Seen today: [1001, 1002, 1003, 1004, 1005, 1006, 1007, 1008, 1009]",
    "Refused: late scans isn't sorted: the entry at position 2 is misplaced",
  ]
}
