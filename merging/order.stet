// Finds where a list stops being sorted.

const block_size = 64

// Returns the position of the first entry that is smaller than the one before it.
pub simd fn first_misplaced(ids: [u64]) -> Size? {
  claim (result is none) == every i in 1..ids.size { ids[i - 1] <= ids[i] }
  claim if result is some(position) {
    0 < position < ids.size and ids[position] < ids[position - 1]
  }

  claim if result is some(position) {
    every i in 1..position { ids[i - 1] <= ids[i] }
  }

  var at: Size = 1
  while at + block_size <= ids.size and is_block_in_order(ids, at) { at += block_size }

  // What's left starts with a block that has a misplaced entry, or is less than a block.
  for i in at..ids.size {
    if ids[i] < ids[i - 1] { return i }
  }

  none
}

// This has no early exit, so that it's vectorized.
inline fn is_block_in_order(ids: [u64], at: Size) -> Bool {
  require 1 <= at, at + block_size <= ids.size

  var drops: u64 = 0
  for i in at..at + block_size { drops |= u64(ids[i] < ids[i - 1]) }
  drops == 0
}
