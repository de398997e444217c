// Merges two lists of keys with a bitonic network.
//
// The keys are floats, since every processor has a quick min and max for those, and AVX2 has
// neither for 64-bit integers. adding.stet turns identifiers into keys and back.

part proofs/bitonic

import ./model { is_ascending, is_stable_cut, sum_of }
import ./rows { Lane, Mask, lanes }
import ./rules { Id }

pub type Key = F64
pub type Keys = [Key; lanes]

// Keys start here, since a host may have the processor treat smaller floats as zero.
pub const least_key_bits: Id = 1 << 52

// The network takes this many keys from each list, and puts out the least or the greatest half.
pub const block = 2 * lanes

pub type Block = (Keys, Keys)

// A list of keys has a block of infinities at each end, so a merge has no special last few entries.
pub fn padded(size: Size) -> Int { size + 2 * block }

pub inline fn pad(edit keys: [Key]) {
  require keys.size >= 2 * block

  claim every k in 0..keys.size {
    identical(
      keys[k],
      if k < block {
        -Key.infinity()
      } else if k < keys.size - block {
        (old keys)[k]
      } else {
        Key.infinity()
      },
    )
  }

  for k in 0..block { keys[k] = -Key.infinity() }
  for k in 0..block { keys[keys.size - block + k] = Key.infinity() }
}

// Writes the sum of two padded lists from `out[start]` on, converting each key. `lists` says what
// they stand for.
//
// Where a block starts depends on the comparisons of the one before, which leaves the processor
// waiting. So this works from both ends at once. The last two blocks may overlap, and if the sum is
// shorter than a block, some of its padding is written too.
pub inline fn merge<T: Plain>(
  left: [Key],
  right: [Key],
  edit out: [T],
  start: Size,
  convert: fn(Key) -> T,
  lists: ProofOnly<Addends>,
) {
  spec sum = sum_of(lists.left, lists.right)

  require left.size >= 2 * block, right.size >= 2 * block
  proved require lists.are_valid(),
    holds(left, lists.left, lists.shift),
    holds(right, lists.right, lists.shift)
  proved require out.size == sum.size + 2 * start
    and (start == block or (start == 0 and sum.size >= block))

  claim every k in 0..sum.size {
    identical(out[start + k], convert(key_at(sum, k, lists.shift)))
  }

  proof model.sum_has_all(lists.left, lists.right)
  var i: Size = block, j: Size = block
  var p: Int = left.size - 2 * block, q: Int = right.size - 2 * block
  while i + j < p + q + 2 * block {
    spec front = i + j - 2 * block

    invariant front + p + q == sum.size and (front == 0 or front >= block)
    invariant if front < p + q {
      is_stable_cut(lists.left, i - block, lists.right, j - block)
        and is_stable_cut(lists.left, p, lists.right, q)
    }

    invariant every k in 0..sum.size {
      front <= k < p + q or identical(out[start + k], convert(key_at(sum, k, lists.shift)))
    }

    done = i + j - 2 * block
    (a, b) = (block_at(left, i), block_at(right, j))
    proof are_ordered(lists, i - block, j - block, a, b)
    (low, high, from_left) = least_half(a, b)
    proof least_block(lists, i - block, j - block, a, b, (low, high), from_left)
    store(edit out, start + done, low, high, convert)
    i += from_left
    j += block - from_left

    (c, d) = (block_at(left, p), block_at(right, q))
    proof are_ordered(lists, p - block, q - block, c, d)
    (lower, upper, off_left) = greatest_half(c, d)
    proof greatest_block(lists, p, q, c, d, (lower, upper), off_left)
    store(edit out, start + p + q - block, lower, upper, convert)
    p -= off_left
    q -= block - off_left
  }
}

pub inline fn store<T: Plain>(
  edit out: [T],
  at: Int,
  low: Keys,
  high: Keys,
  convert: fn(Key) -> T,
) {
  require 0 <= at <= out.size - block

  claim every k in 0..out.size {
    identical(
      out[k],
      if at <= k < at + block { convert(key_in((low, high), k - at)) } else { (old out)[k] },
    )
  }

  edit place = out[at..at + block]
  for k in 0..lanes { place[k] = convert(low[k]) }
  for k in 0..lanes { place[lanes + k] = convert(high[k]) }
}

pub inline fn block_at(keys: [Key], at: Int) -> Block {
  require 0 <= at <= keys.size - block

  claim every k in 0..block { identical(key_in(result, k), keys[at + k]) }

  (keys_of(k => keys[at + k]), keys_of(k => keys[at + lanes + k]))
}

// Returns the lesser half of two blocks' keys, and how many of those are the left's.
//
// It lays one block against the other, reversed. The lesser of each pair are the least of all, and
// they rise and then fall, as the network needs.
pub inline fn least_half(left: Block, right: Block) -> (Keys, Keys, Int) {
  proved require is_ordered(left), is_ordered(right)
  claim is_half((result.0, result.1), 0, left, right) and takes_least(result.2, left, right)

  (a, b, c, d) = (left.0, left.1, reversed(right.1), reversed(right.0))
  (low, high) = sort_bitonic(lesser(a, c), lesser(b, d))
  proof makes_half(left, right, (c, d), lesser(a, c), lesser(b, d), (low, high), 0)
  (low, high, rows.count(k => a[k] <= c[k]) + rows.count(k => b[k] <= d[k]))
}

pub inline fn greatest_half(left: Block, right: Block) -> (Keys, Keys, Int) {
  proved require is_ordered(left), is_ordered(right)
  claim is_half((result.0, result.1), block, left, right)
    and takes_least(block - result.2, left, right)

  (a, b, c, d) = (left.0, left.1, reversed(right.1), reversed(right.0))
  (low, high) = sort_bitonic(greater(a, c), greater(b, d))
  proof makes_half(left, right, (c, d), greater(a, c), greater(b, d), (low, high), block)
  (low, high, rows.count(k => a[k] > c[k]) + rows.count(k => b[k] > d[k]))
}

// Sorts 16 keys that rise and then fall, from `a` through `b`.
inline fn sort_bitonic(a: Keys, b: Keys) -> (Keys, Keys) {
  claim is_sorting(result, a, b)

  (c, d) = exchange<4>(lesser(a, b), greater(a, b))
  (e, f) = exchange<2>(c, d)
  (even, odd) = exchange<1>(e, f)
  interleaved(even, odd)
}

inline fn interleaved(even: Keys, odd: Keys) -> (Keys, Keys) {
  claim is_interleaving(result, even, odd)

  proof interleaves_bits()
  (
    keys_of(k => if (k & 1) == 0 { even[k >> 1] } else { odd[k >> 1] }),
    keys_of(k => if (k & 1) == 0 { even[4 + (k >> 1)] } else { odd[4 + (k >> 1)] }),
  )
}

// One layer of comparators, for the lanes of either row that are `distance` apart. Each pair is
// moved to one lane of two rows, so that all eight comparators are one min and one max.
inline fn exchange<distance>(a: Keys, b: Keys) -> (Keys, Keys) {
  claim is_exchange(result, a, b, distance)

  lower = keys_of(k => if (k & distance) == 0 { a[k] } else { b[k ^ distance] })
  upper = keys_of(k => if (k & distance) == 0 { a[k ^ distance] } else { b[k] })
  proof pairs_up(a, b, lower, upper, distance)
  (lesser(lower, upper), greater(lower, upper))
}

pub inline fn keys_of(lane: fn(Lane) -> Key) -> Keys {
  var keys = [0.0; lanes]
  for k in 0..lanes { keys[k] = lane(k) }
  keys
}

inline fn reversed(keys: Keys) -> Keys { keys_of(k => keys[lanes - 1 - k]) }

// Each of these is one instruction, which `min` and `max` aren't, since they allow for NaNs.
inline fn lesser(a: Keys, b: Keys) -> Keys {
  claim is_lesser(result, a, b)

  keys_of(k => if a[k] < b[k] { a[k] } else { b[k] })
}

inline fn greater(a: Keys, b: Keys) -> Keys {
  claim is_greater(result, a, b)

  keys_of(k => if a[k] > b[k] { a[k] } else { b[k] })
}
