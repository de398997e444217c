import random
import ../tests/plain
import ../tests/samples

test "the merging network agrees with a two-pointer merge" (seed: u64) {
  var rng = random.new(seed)
  lists = samples.overlapping(edit rng, 2, 300)
  for repeats in Repeats.all {
    expect interleave(repeats, lists[0], lists[1]) == plain.merge(:sum, repeats, lists[0], lists[1])
  }
}
