fn next(size: Size, done: Size, total: Size, most: Size, had_room: Bool) -> Int {
  next_size(Progress { size, done, total, most }, had_room)
}

test "a list grows to its guess, or to the most that it could need" {
  expect next(100, 1, 3, 10_000, had_room: false) == 350
  expect next(100, 1, 3, 200, had_room: false) == 200
  expect next(100, 3, 3, 10_000, had_room: true) == 100
}

test "a list whose guess was too low at least doubles" {
  expect next(100, 10, 12, 10_000, had_room: false) == 125
  expect next(100, 10, 12, 10_000, had_room: true) == 200
}

test "a far goal is reached by steps that are counted back from it" {
  expect next(100, 1, 1000, 3200, had_room: false) == 200
}
