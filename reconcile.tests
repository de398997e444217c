test "a sorted list is accepted, with or without repeats" {
  expect list("empty", []) succeeds
  expect list("one", [7]) succeeds
  expect list("repeats", [0, 0, 5, 5, 5, Id.max_value(), Id.max_value()]) succeeds
}

test "an unsorted list is refused with its name and its first misplaced entry" {
  expect list("returned", [1, 9, 2, 3, 0]) fails Unsorted { name: "returned", position: 2 }
  expect list("returned", [Id.max_value(), 0]) fails Unsorted { name: "returned", position: 1 }
  expect "{Unsorted { name: "returned", position: 2 }}"
    == "returned isn't sorted: the entry at position 2 is misplaced"
}

test "a misplaced entry is found at any position of a long list" {
  for misplaced in 1..200 {
    var ids = List.filled_by(200, i => Id(10 + i))
    ids[199] = 1
    ids[misplaced] = 5
    expect list("present", ids) fails Unsorted { name: "present", position: misplaced }
  }
}
