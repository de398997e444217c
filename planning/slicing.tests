import random
import ../tests/samples

test "the slices make up each list, and never share an identifier" (seed: u64) {
  var rng = random.new(seed)
  lists = samples.overlapping(edit rng, 4, 200)
  borrowed = lists.map(ids => ids[..])
  bounds = even_bounds(borrowed, 1 + rng.below(100))
  slices = Slices(borrowed, bounds)

  var joined = List.filled(lists.size, List<Id>()), seen = Set<Id>()
  for slice in 0..slices.count {
    expect slices.sizes_before()[slice] == joined.sum(ids => ids.size)

    parts = slices.parts(slice)
    expect parts.all(part => part.all(id => not seen.has(id)))
    for list, part in parts {
      joined[list].extend(part)
      seen.extend(part)
    }
  }

  expect joined == lists
}

test "slices are even, though each list is as long as the stride between samples" {
  lists = samples.interleaved(128, 32, 128)
  borrowed = lists.map(ids => ids[..])
  bounds = even_bounds(borrowed, 32 * samples_per_slice)
  slices = Slices(borrowed, bounds)
  expect slices.count == 8
  for slice in 0..slices.count {
    expect 256 <= slices.sizes_before()[slice + 1] - slices.sizes_before()[slice] <= 768
  }
}

test "a long run gets a slice to itself, wherever it is" {
  (low, high) = (List.filled_by(50, i => Id(1 + 2 * i)), List.filled_by(50, i => Id(1000 + i)))
  id = each(Id(0), 1, 500, Id.max_value() - 1, Id.max_value())
  ids = (low + high + List.filled(1000, id)).sorted()
  (borrowed, bounds) = ([ids[..]], even_bounds([ids], 32))
  slices = Slices(borrowed, bounds)
  for slice in 0..slices.count {
    part = slices.parts(slice)[0]
    expect if part.has(id) { slices.only_id(slice) == id } else { part.size <= 64 }
  }
}
