test "a sorted list is accepted, with or without repeats" {
  expect list("empty", []) succeeds
  expect list("one", [7]) succeeds
  expect list("repeats", [0, 0, 5, 5, 5, Id.max_value(), Id.max_value()]) succeeds
}

test "an unsorted list is refused with its name and its first misplaced entry" {
  expect list("returned", [1, 9, 2, 3, 0]) fails Unsorted { name: "returned", position: 2 }
  expect list("returned", [Id.max_value(), 0]) fails Unsorted { name: "returned", position: 1 }
  expect "{Unsorted { name: "returned", position: 2 }}"
    == "returned isn't sorted: the entry at position 2 is misplaced"
}

test "a misplaced entry is found at any position of a long list" {
  for misplaced in 1..200 {
    var ids = List.filled_by(200, i => Id(10 + i))
    ids[199] = 1
    ids[misplaced] = 5
    expect list("present", ids) fails Unsorted { name: "present", position: misplaced }
  }
}

test "the first misplaced entry is found, at the edges of the stretches that cores share" {
  stretch = 1 << 16
  size = 3 * stretch + each(1, 2, 50)
  var ids = List.filled_by(size, i => Id(10 + i))
  expect list("present", ids) succeeds

  // Each pass leaves the later ones misplaced too.
  for misplaced in [size - 1, 3 * stretch, 2 * stretch + 1, stretch + 2, stretch + 1, stretch, 1] {
    ids[misplaced] = Id(misplaced) / 2
    expect list("present", ids) fails Unsorted { name: "present", position: misplaced }
  }
}

test "each operator treats repeats as counts, or as one entry" {
  (a, b) = (list("a", [1, 1, 2, 2, 4]), list("b", [1, 3, 4, 4]))
  expect a.plus(b).evaluate(:counts).ids == [1, 1, 1, 2, 2, 3, 4, 4, 4]
  expect a.union(b).evaluate(:counts).ids == [1, 1, 2, 2, 3, 4, 4]
  expect a.intersection(a).evaluate(:counts).ids == [1, 1, 2, 2, 4]
  expect a.minus(b).evaluate(:counts).ids == [1, 2, 2]
  expect a.evaluate(:counts).ids == [1, 1, 2, 2, 4]

  expect a.plus(b).evaluate(:once).ids == [1, 2, 3, 4]
  expect a.union(b).evaluate(:once).ids == [1, 2, 3, 4]
  expect a.intersection(a).evaluate(:once).ids == [1, 2, 4]
  expect a.minus(b).evaluate(:once).ids == [2]
  expect a.evaluate(:once).ids == [1, 2, 4]
}

test "a count stops at zero, and adding to it later doesn't hide the excess" {
  (deposited, collected) = (list("deposited", [1, 2]), list("collected", [2, 2, 2, 3]))
  request = deposited.minus(collected).plus(list("late", [2, 3]))
  expect request.evaluate(:counts) is Outcome { ids: [1, 2, 3], excess: [2, 2, 3], .. }
  expect request.evaluate(:once) is Outcome { ids: [1, 2, 3], excess: [], .. }
}

test "a plan names each merge's inputs, method and sizes" {
  (long, short) = (list("long", List.filled_by(100, i => Id(i))), list("short", [5, 500]))
  expect "{long.minus(short).union(long).evaluate(:counts).plan}" == """
    #0 = long (100) - short (2) by skipping search: size 99, excess 1
    #1 = #0 (99) | long (100) by merging network: size 100
    """
  expect "{long.evaluate(:counts).plan}" == "nothing to merge"
}

test "a plan doesn't name a network for lists that are too short for one" {
  (left_size, right_size) = each((5, 4), (8, 8), (100, 8), (8, 100))
  left = list("left", List.filled_by(left_size, i => Id(2 * i)))
  right = list("right", List.filled_by(right_size, i => Id(3 * i)))
  expect left.minus(right).evaluate(:counts).plan.steps[0].method is :skipping
  expect left.intersection(right).evaluate(:once).plan.steps[0].method is :skipping
}

test "changes give each count's rise or fall, and leave out those that stayed" {
  (before, after) = (list("before", [1, 2, 2, 2, 3, 3]), list("after", [1, 3, 4, 4]))
  comparison = before.changes_to(after, :counts)
  expect comparison.changes
    == [Change { id: 2, amount: -3 }, Change { id: 3, amount: -1 }, Change { id: 4, amount: 2 }]
  expect comparison.excess == []
  expect "{comparison.plan}" == "#0 = after (4) vs before (6) by skipping search: gained 2, lost 4"
  expect before.changes_to(after, :once).changes
    == [Change { id: 2, amount: -1 }, Change { id: 4, amount: 1 }]
}
