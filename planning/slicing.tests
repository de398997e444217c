import random
import ../tests/samples

test "the slices make up each list, and never share an identifier" (seed: u64) {
  var rng = random.new(seed)
  lists = samples.overlapping(edit rng, 4, 200)
  borrowed = lists.map(ids => ids[..])
  slices = Slices(borrowed, even_bounds(borrowed, 1 + rng.below(100)))

  var joined = List.filled(lists.size, List<Id>()), seen = Set<Id>()
  for slice in 0..slices.count {
    expect slices.sizes_before()[slice] == joined.sum(ids => ids.size)

    parts = slices.parts(slice)
    expect parts.all(part => part.all(id => not seen.has(id)))
    for list, part in parts {
      joined[list].extend(part)
      seen.extend(part)
    }
  }

  expect joined == lists
}

test "slices are even, though each list is as long as the stride between samples" {
  lists = List.filled_by(128, list => List.filled_by(32, i => Id(128 * i + list)))
  borrowed = lists.map(ids => ids[..])
  slices = Slices(borrowed, even_bounds(borrowed, 32 * samples_per_slice))
  expect slices.count == 8
  for slice in 0..slices.count {
    expect 256 <= slices.sizes_before()[slice + 1] - slices.sizes_before()[slice] <= 768
  }
}
