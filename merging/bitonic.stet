// Merges two lists of keys with a bitonic network.
//
// The keys are floats, since every processor has a quick min and max for those, and AVX2 has
// neither for 64-bit integers. adding.stet turns identifiers into keys and back.

import ./rows { Lane, lanes }

pub type Key = F64
pub type Keys = [Key; lanes]

// The network takes this many keys from each list, and puts out the least or the greatest half.
pub const block = 2 * lanes

pub type Block = (Keys, Keys)

// A list of keys has a block of infinities at each end, so a merge has no special last few entries.
pub fn padded(size: Size) -> Size { size + 2 * block }

pub inline fn pad(edit keys: [Key]) {
  require keys.size >= 2 * block

  for k in 0..block { keys[k] = -Key.infinity() }
  for k in 0..block { keys[keys.size - block + k] = Key.infinity() }
}

// Passes each block of the sum of two padded lists to `put`, with its position.
//
// Where a block starts depends on the comparisons of the one before, which leaves the processor
// waiting. So this works from both ends at once. The last two blocks may overlap, and if the sum is
// shorter than a block, some of its padding is passed too.
pub inline fn merge(left: [Key], right: [Key], put: fn(Int, Keys, Keys)) {
  require left.size >= 2 * block, right.size >= 2 * block

  var i: Size = block, j: Size = block
  var p: Int = left.size - 2 * block, q: Int = right.size - 2 * block
  while i + j < p + q + 2 * block {
    done = i + j - 2 * block
    (low, high, from_left) = least_half(block_at(left, i), block_at(right, j))
    put(done, low, high)
    i += from_left
    j += block - from_left

    (lower, upper, off_left) = greatest_half(block_at(left, p), block_at(right, q))
    put(p + q - block, lower, upper)
    p -= off_left
    q -= block - off_left
  }
}

pub inline fn block_at(keys: [Key], at: Int) -> Block {
  require 0 <= at <= keys.size - block

  (keys_of(k => keys[at + k]), keys_of(k => keys[at + lanes + k]))
}

// Returns the lesser half of two blocks' keys, and how many of those are the left's.
//
// It lays one block against the other, reversed. The lesser of each pair are the least of all, and
// they rise and then fall, as the network needs.
pub inline fn least_half(left: Block, right: Block) -> (Keys, Keys, Int) {
  (a, b, c, d) = (left.0, left.1, reversed(right.1), reversed(right.0))
  (low, high) = sort_bitonic(lesser(a, c), lesser(b, d))
  (low, high, rows.count(k => a[k] <= c[k]) + rows.count(k => b[k] <= d[k]))
}

pub inline fn greatest_half(left: Block, right: Block) -> (Keys, Keys, Int) {
  (a, b, c, d) = (left.0, left.1, reversed(right.1), reversed(right.0))
  (low, high) = sort_bitonic(greater(a, c), greater(b, d))
  (low, high, rows.count(k => a[k] > c[k]) + rows.count(k => b[k] > d[k]))
}

// Sorts 16 keys that rise and then fall, from `a` through `b`.
inline fn sort_bitonic(a: Keys, b: Keys) -> (Keys, Keys) {
  (c, d) = exchange<4>(lesser(a, b), greater(a, b))
  (e, f) = exchange<2>(c, d)
  (even, odd) = exchange<1>(e, f)
  (
    keys_of(k => if (k & 1) == 0 { even[k >> 1] } else { odd[k >> 1] }),
    keys_of(k => if (k & 1) == 0 { even[4 + (k >> 1)] } else { odd[4 + (k >> 1)] }),
  )
}

// One layer of comparators, for the lanes of either row that are `distance` apart. Each pair is
// moved to one lane of two rows, so that all eight comparators are one min and one max.
inline fn exchange<distance>(a: Keys, b: Keys) -> (Keys, Keys) {
  lower = keys_of(k => if (k & distance) == 0 { a[k] } else { b[k ^ distance] })
  upper = keys_of(k => if (k & distance) == 0 { a[k ^ distance] } else { b[k] })
  (lesser(lower, upper), greater(lower, upper))
}

pub inline fn keys_of(lane: fn(Lane) -> Key) -> Keys {
  var keys = [0.0; lanes]
  for k in 0..lanes { keys[k] = lane(k) }
  keys
}

inline fn reversed(keys: Keys) -> Keys { keys_of(k => keys[lanes - 1 - k]) }

// Each of these is one instruction, which `min` and `max` aren't, since they allow for NaNs.
inline fn lesser(a: Keys, b: Keys) -> Keys {
  keys_of(k => if a[k] < b[k] { a[k] } else { b[k] })
}

inline fn greater(a: Keys, b: Keys) -> Keys {
  keys_of(k => if a[k] > b[k] { a[k] } else { b[k] })
}
