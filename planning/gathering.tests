import ../merging/rules { Id }

test "pieces are joined in order, however wrong the first ones make the guess at the size" {
  large = most_waiting + 1
  sizes = each(
    [0, 0, 0],
    [3, 0, 2],
    [3, 40, 2],
    [large, 0, 1],
    [large, large, large],
    [large, 0, 5 * large],
  )
  (slice_count, most) = (each(3, 40), each(sizes.sum(), rules.most_entries))

  var gathering = Gathering(Id(0)), expected = List<Id>()
  for slice, size in sizes {
    piece = List.filled_by(size, i => Id(expected.size + i))
    expected.extend(piece)
    gathering.add(piece)
    gathering.catch_up(slice + 1, slice_count, most)
  }

  expect gathering.size == expected.size
  expect gathering.finish() == expected
}

test "a large first piece doesn't take room as if every slice would be as large" {
  var gathering = Gathering(Id(0))
  gathering.add(List.filled(most_waiting, Id(7)))
  gathering.catch_up(1, 1 << 30, rules.most_entries)
  expect gathering.finish() == List.filled(most_waiting, Id(7))
}
