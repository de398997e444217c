// A comparison network that sorts every input of zeros and ones sorts every input.
test "the network sorts every bitonic sequence of zeros and ones" {
  for start in 0..16 {
    for ones in 0..=16 {
      entries = List.filled_by(16, i => Key(Int((i + start) % 16 < ones)))
      (low, high) = sort_bitonic(keys_of(k => entries[k]), keys_of(k => entries[lanes + k]))
      expect low.list() + high.list() == List.filled(16 - ones, 0.0) + List.filled(ones, 1.0)
    }
  }
}
