import ../tests/plain

// A comparison network that sorts every input of zeros and ones sorts every input.
test "the network sorts every bitonic sequence of zeros and ones" {
  for start in 0..16 {
    for ones in 0..=16 {
      entries = List.filled_by(16, i => Id((i + start) % 16 < ones))
      (low, high) = sort_bitonic(load(entries, 0), load(entries, lanes))
      expect low.list() + high.list() == entries.sorted()
    }
  }
}

test "every mask keeps just its own lanes, in order" {
  row = row_of(k => Id(k))
  for keep in 0..256 {
    var out: List<Id> = [99]
    add_kept(edit out, row, Mask(keep))
    expect out[0] == 99 and out[1..] == row.filter(k => ((keep >> k) & 1) == 1)
  }
}

test "repeats are squeezed out of a list" (entries: List<u8>) {
  ids = entries.map(entry => Id(entry % 16)).sorted()
  var out = List<Id>()
  add_distinct(edit out, ids)
  expect out == plain.distinct(ids)
}
