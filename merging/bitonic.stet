// Merges two lists of keys with a bitonic network.
//
// The keys are floats, since every processor has a quick min and max for those, and AVX2 has
// neither for 64-bit integers. adding.stet turns identifiers into keys and back.

import ./rows { Lane, lanes }

pub type Key = F64
pub type Keys = [Key; lanes]

// The network takes this many keys from each list, and puts out the least or the greatest half.
pub const block = 2 * lanes

// A list of keys has a block of infinities at each end, so a merge has no special last few entries.
pub fn padded(size: Size) -> Size { size + 2 * block }

pub inline fn pad(edit keys: [Key]) {
  require keys.size >= 2 * block

  for k in 0..block { keys[k] = -Key.infinity() }
  for k in 0..block { keys[keys.size - block + k] = Key.infinity() }
}

// Passes each block of the sum of two padded lists to `put`, with its position.
//
// Where a block starts depends on the comparisons of the one before, which leaves the processor
// waiting. So this works from both ends at once. The last two blocks may overlap, and if the sum is
// shorter than a block, some of its padding is passed too.
pub inline fn merge(left: [Key], right: [Key], put: fn(Int, Keys, Keys)) {
  require left.size >= 2 * block, right.size >= 2 * block

  var i: Size = block, j: Size = block
  var p: Int = left.size - 2 * block, q: Int = right.size - 2 * block
  while i + j < p + q + 2 * block {
    done = i + j - 2 * block
    (low, high, from_left) = least_block(left, i, right, j)
    put(done, low, high)
    i += from_left
    j += block - from_left

    (lower, upper, off_left) = greatest_block(left, p, right, q)
    put(p + q - block, lower, upper)
    p -= off_left
    q -= block - off_left
  }
}

// Returns the lesser half of the blocks at `left[i]` and `right[j]`, and how many are the left's.
//
// It lays one block against the other, reversed. The lesser of each pair are the least of all, and
// they rise and then fall, as the network needs.
pub inline fn least_block(left: [Key], i: Int, right: [Key], j: Int) -> (Keys, Keys, Int) {
  (a, b, c, d) = opposed(left, i, right, j)
  (low, high) = sort_bitonic(lesser(a, c), lesser(b, d))
  (low, high, rows.count(k => a[k] <= c[k]) + rows.count(k => b[k] <= d[k]))
}

inline fn greatest_block(left: [Key], i: Int, right: [Key], j: Int) -> (Keys, Keys, Int) {
  (a, b, c, d) = opposed(left, i, right, j)
  (low, high) = sort_bitonic(greater(a, c), greater(b, d))
  (low, high, rows.count(k => a[k] > c[k]) + rows.count(k => b[k] > d[k]))
}

inline fn opposed(left: [Key], i: Int, right: [Key], j: Int) -> (Keys, Keys, Keys, Keys) {
  require 0 <= i <= left.size - block, 0 <= j <= right.size - block

  (c, d) = (keys_of(k => right[j + lanes + k]), keys_of(k => right[j + k]))
  (keys_of(k => left[i + k]), keys_of(k => left[i + lanes + k]), reversed(c), reversed(d))
}

// Sorts 16 keys that rise and then fall, from `a` through `b`.
inline fn sort_bitonic(a: Keys, b: Keys) -> (Keys, Keys) {
  (c, d) = exchange<4>(lesser(a, b), greater(a, b))
  (e, f) = exchange<2>(c, d)
  (even, odd) = exchange<1>(e, f)
  (
    keys_of(k => if (k & 1) == 0 { even[k >> 1] } else { odd[k >> 1] }),
    keys_of(k => if (k & 1) == 0 { even[4 + (k >> 1)] } else { odd[4 + (k >> 1)] }),
  )
}

// One layer of comparators, for the lanes of either row that are `distance` apart. Each pair is
// moved to one lane of two rows, so that all eight comparators are one min and one max.
inline fn exchange<distance>(a: Keys, b: Keys) -> (Keys, Keys) {
  lower = keys_of(k => if (k & distance) == 0 { a[k] } else { b[k ^ distance] })
  upper = keys_of(k => if (k & distance) == 0 { a[k ^ distance] } else { b[k] })
  (lesser(lower, upper), greater(lower, upper))
}

inline fn keys_of(lane: fn(Lane) -> Key) -> Keys {
  var keys = [0.0; lanes]
  for k in 0..lanes { keys[k] = lane(k) }
  keys
}

inline fn reversed(keys: Keys) -> Keys { keys_of(k => keys[lanes - 1 - k]) }

// Each of these is one instruction, which `min` and `max` aren't, since they allow for NaNs.
inline fn lesser(a: Keys, b: Keys) -> Keys {
  keys_of(k => if a[k] < b[k] { a[k] } else { b[k] })
}

inline fn greater(a: Keys, b: Keys) -> Keys {
  keys_of(k => if a[k] > b[k] { a[k] } else { b[k] })
}
