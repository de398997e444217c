import ../tests/plain

test "every mask keeps just its own lanes, in order" {
  row = row_of(k => Id(k))
  for keep in 0..256 {
    var out = List.filled(1 + lanes, Id(99))
    end = store_kept(edit out, 1, row, Mask(keep))
    expect out[0] == 99 and out[1..end] == row.filter(k => ((keep >> k) & 1) == 1)
  }
}

test "repeats are squeezed out of a list" (entries: List<u8>) {
  ids = entries.map(entry => Id(entry % 16)).sorted()
  var out = List<Id>()
  add_distinct(edit out, ids)
  expect out == plain.distinct(ids)

  var in_place = copy ids
  keep_distinct(edit in_place)
  expect in_place == out
}
