import random
import ../tests/plain
import ../tests/samples

fn expect_plain_sum(left: [Id], right: [Id]) {
  var out = List.filled(left.size + right.size, Id(0))
  add(two_lists, [left, right], edit out)
  expect out == plain.merge(:sum, :counts, left, right).ids
}

test "the two ends meet, whatever the lists' sizes" {
  var rng = random.new(1)
  for left_size in 0..=50 {
    for right_size in 0..=50 {
      left = samples.drawn(edit rng, left_size, 0, 60)
      expect_plain_sum(left, samples.drawn(edit rng, right_size, 0, 60))
    }
  }
}

test "neighbors stay apart, even where their bits are a float's zero, infinity or NaN" {
  landmarks: List<Id> = [0, 1 << 52, 1 << 62, 0x7FF0 << 48, 1 << 63, 3 << 62, 0xFFF0 << 48]
  ids = landmarks.flat_map(id => List.filled_by(40, i => id +% Id(i) -% 20)).sorted()
  expect_plain_sum(ids.filter(id => id % 3 != 0), ids.filter(id => id % 2 != 0))
}
