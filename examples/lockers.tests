import system { FakeLog, FakeStdout }

test "the demo finds the missing parcel and the unexpected one" {
  var stdout = FakeStdout.new()
  code = with Console = edit stdout, Log = FakeLog.new() { main() }
  expect code == 0
  expect stdout.out.utf8_lossy().lines() == [
    "Should be present: [1002, 1003, 1006, 1007]",
    "Left without being deposited: [1009]",
    "#0 = returned (1) + collected (4) by skipping search: size 5",
    "#1 = deposited (8) - #0 (5) by skipping search: size 4, excess 1",
    "1009: count 0, excess 1",
    "  use 1, collected: 1 at position 3",
    "  subtracting uses 1 to 1: had 0, needed 1",
    "Parcel 1006: 1 missing",
    "Parcel 1008: 1 unexpected",
    "1006: before 1, after 0, change -1, excess 0",
    "  use 0, deposited: 1 at position 6",
    "1008: before 0, after 1, change 1, excess 0",
    "  use 3, present: 1 at position 3",
    "Seen today: [1001, 1002, 1003, 1004, 1005, 1006, 1007, 1008, 1009]",
    "Refused: late scans isn't sorted: the entry at position 2 is misplaced",
  ]
}
