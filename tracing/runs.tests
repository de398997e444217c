import random
import ../tests/samples

test "a run has a parcel's count and its first position" {
  (ids, parcels) = ([0, 0, 5, 7, 7, 7, Id.max_value()].list(), [0, 6, 7, Id.max_value()].list())
  expect find(ids, parcels) == [
    Run { parcel: 0, position: 0, count: 2 },
    Run { parcel: 2, position: 3, count: 3 },
    Run { parcel: 3, position: 6, count: 1 },
  ]
  expect find(ids, []) == [] and find([], parcels) == []
}

test "searching and merging both find what a scan of the list does" (
  seed: u64,
  kind: samples.Kind,
) {
  var rng = random.new(seed)
  lists = samples.of_kind(kind, edit rng, 2, 300)
  var parcels = copy lists[1], expected = List<Run>()
  parcels.dedup()
  for parcel, id in parcels {
    position = lists[0].find(id) else continue
    expected.push(Run { parcel, position, count: lists[0].count(other => other == id) })
  }

  expect by_searching(lists[0], parcels) == expected
  expect by_merging(lists[0], parcels) == expected
}
