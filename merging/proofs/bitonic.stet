// Why the network's blocks are those of the sum.
//
// A comparator commutes with asking whether a key is below a limit. So it's enough to follow which
// keys are below one limit at a time, and a key is then known by the limits that it's below.

part of bitonic

pub spec fn key_in(keys: Block, k: Int) -> Key {
  require 0 <= k < block

  if k < lanes { keys.0[k] } else { keys.1[k - lanes] }
}

pub spec fn is_ordered(keys: Block) -> Bool {
  every k in 1..block { key_in(keys, k - 1) <= key_in(keys, k) }
}

// A NaN is on neither side.
spec fn is_on_side(key: Key, limit: Key, is_below: Bool) -> Bool {
  if is_below { key < limit } else { key >= limit }
}

// The first `count` keys are below the limit, and the others aren't.
pub spec fn is_split_at(keys: Block, limit: Key, count: Int) -> Bool {
  every k in 0..block { is_on_side(key_in(keys, k), limit, k < count) }
}

// The mask has a bit for each key that's below the limit.
spec fn marks_row(mask: Mask, keys: Keys, limit: Key) -> Bool {
  every k in 0..lanes { is_on_side(keys[k], limit, has_bit(mask, k)) }
}

spec fn marks(masks: (Mask, Mask), keys: Block, limit: Key) -> Bool {
  marks_row(masks.0, keys.0, limit) and marks_row(masks.1, keys.1, limit)
}

// What each part of the network does to those masks, for any limit.
spec fn is_sorting(out: Block, a: Keys, b: Keys) -> Bool {
  every limit: Key {
    every x: Mask {
      every y: Mask {
        if marks((x, y), (a, b), limit) { marks(sorted_marks(x, y), out, limit) }
      }
    }
  }
}

spec fn is_interleaving(out: Block, even: Keys, odd: Keys) -> Bool {
  every limit: Key {
    every x: Mask {
      every y: Mask {
        if marks((x, y), (even, odd), limit) { marks(interleaved_marks(x, y), out, limit) }
      }
    }
  }
}

spec fn is_exchange(out: Block, a: Keys, b: Keys, distance: Int) -> Bool {
  every limit: Key {
    every x: Mask {
      every y: Mask {
        if marks((x, y), (a, b), limit) { marks(exchanged_marks(x, y, distance), out, limit) }
      }
    }
  }
}

spec fn is_lesser(out: Keys, a: Keys, b: Keys) -> Bool {
  every limit: Key {
    every x: Mask {
      every y: Mask {
        if marks((x, y), (a, b), limit) { marks_row(x | y, out, limit) }
      }
    }
  }
}

spec fn is_greater(out: Keys, a: Keys, b: Keys) -> Bool {
  every limit: Key {
    every x: Mask {
      every y: Mask {
        if marks((x, y), (a, b), limit) { marks_row(x & y, out, limit) }
      }
    }
  }
}

spec fn exchanged_marks(x: Mask, y: Mask, distance: Int) -> (Mask, Mask) {
  (lower, upper) = paired_marks(x, y, distance)
  (lower | upper, lower & upper)
}

spec fn paired_marks(x: Mask, y: Mask, distance: Int) -> (Mask, Mask) {
  if distance == 4 {
    return ((x & 0x0F) | ((y & 0x0F) <<% 4), ((x >> 4) & 0x0F) | (y & 0xF0))
  }

  if distance == 2 {
    return ((x & 0x33) | ((y & 0x33) <<% 2), ((x >> 2) & 0x33) | (y & 0xCC))
  }

  ((x & 0x55) | ((y & 0x55) <<% 1), ((x >> 1) & 0x55) | (y & 0xAA))
}

spec fn spread(x: Mask) -> Mask {
  (x & 1) | ((x & 2) <<% 1) | ((x & 4) <<% 2) | ((x & 8) <<% 3)
}

spec fn interleaved_marks(x: Mask, y: Mask) -> (Mask, Mask) {
  (spread(x) | (spread(y) <<% 1), spread(x >> 4) | (spread(y >> 4) <<% 1))
}

spec fn sorted_marks(x: Mask, y: Mask) -> (Mask, Mask) {
  (c, d) = exchanged_marks(x | y, x & y, 4)
  (e, f) = exchanged_marks(c, d, 2)
  (even, odd) = exchanged_marks(e, f, 1)
  interleaved_marks(even, odd)
}

// The masks of a block's first few lanes, and of its last few.
spec fn first_marks(count: Int) -> (Mask, Mask) {
  bits = ~(u32(0xFFFF) <<% count.clamp(0, block))
  (Mask.wrap(bits), Mask.wrap(bits >> lanes))
}

spec fn last_marks(count: Int) -> (Mask, Mask) {
  bits = u32(0xFFFF_0000) >> count.clamp(0, block)
  (Mask.wrap(bits), Mask.wrap(bits >> lanes))
}

proof fn exchanges_bits(x: Mask, y: Mask, distance: Int) {
  require distance == 1 or distance == 2 or distance == 4

  spec pairs = paired_marks(x, y, distance)

  claim every k in 0..lanes {
    has_bit(pairs.0, k)
        == (if (k & distance) == 0 { has_bit(x, k) } else { has_bit(y, k ^ distance) })
      and has_bit(pairs.1, k)
        == (if (k & distance) == 0 { has_bit(x, k ^ distance) } else { has_bit(y, k) })
  }
}

proof fn pairs_up(a: Keys, b: Keys, lower: Keys, upper: Keys, distance: Int) {
  require distance == 1 or distance == 2 or distance == 4
  require every k in 0..lanes {
    identical(lower[k], if (k & distance) == 0 { a[k] } else { b[k ^ distance] })
      and identical(upper[k], if (k & distance) == 0 { a[k ^ distance] } else { b[k] })
  }

  claim every limit: Key {
    every x: Mask {
      every y: Mask {
        if marks((x, y), (a, b), limit) {
          marks(paired_marks(x, y, distance), (lower, upper), limit)
        }
      }
    }
  } by {
    exchanges_bits(x, y, distance)
  }
}

proof fn interleaves_bits() {
  claim every x: Mask {
    every y: Mask {
      every k in 0..lanes {
        has_bit(interleaved_marks(x, y).0, k) == has_bit(if (k & 1) == 0 { x } else { y }, k >> 1)
          and has_bit(interleaved_marks(x, y).1, k)
            == has_bit(if (k & 1) == 0 { x } else { y }, 4 + (k >> 1))
      }
    }
  }
}

proof fn network_sorts(m: Int, n: Int) {
  require 0 <= m <= block, 0 <= n <= block

  spec x = first_marks(m)
  spec y = last_marks(n)

  claim sorted_marks(x.0 | y.0, x.1 | y.1) == first_marks(m + n) by bits
  claim sorted_marks(x.0 & y.0, x.1 & y.1) == first_marks(m + n - block) by bits
}

proof fn marks_first(keys: Block, limit: Key, count: Int) {
  claim marks(first_marks(count), keys, limit) == is_split_at(keys, limit, count)
}

proof fn marks_split(left: Block, right: Block, backward: Block, limit: Key, m: Int, n: Int) {
  require is_split_at(left, limit, m), is_split_at(right, limit, n), 0 <= n <= block
  require every k in 0..lanes {
    identical(backward.0[k], right.1[lanes - 1 - k])
      and identical(backward.1[k], right.0[lanes - 1 - k])
  }

  claim marks(first_marks(m), left, limit) and marks(last_marks(n), backward, limit)

  marks_first(left, limit, m)
  prove every k in 0..lanes {
    has_bit(last_marks(n).0, k) == (block - 1 - k < n)
      and has_bit(last_marks(n).1, k) == (lanes - 1 - k < n)
  }
}

// `low` and `high` are what the first layer makes of one block and the other's keys `backward`.
proof fn makes_half(
  left: Block,
  right: Block,
  backward: Block,
  low: Keys,
  high: Keys,
  half: Block,
  start: Int,
) {
  require every k in 0..lanes {
    identical(backward.0[k], right.1[lanes - 1 - k])
      and identical(backward.1[k], right.0[lanes - 1 - k])
  }

  require is_sorting(half, low, high)
  require if start == 0 {
    is_lesser(low, left.0, backward.0) and is_lesser(high, left.1, backward.1)
  } else {
    start == block and is_greater(low, left.0, backward.0) and is_greater(high, left.1, backward.1)
  }

  claim is_half(half, start, left, right)

  prove every limit: Key {
    every m in 0..block + 1 {
      every n in 0..block + 1 {
        if is_split_at(left, limit, m) and is_split_at(right, limit, n) {
          is_split_at(half, limit, m + n - start)
        }
      }
    }
  } by {
    (x, y) = (first_marks(m), last_marks(n))
    marks_split(left, right, backward, limit, m, n)
    prove marks((x.0, y.0), (left.0, backward.0), limit)
      and marks((x.1, y.1), (left.1, backward.1), limit)
    prove if start == 0 {
      marks((x.0 | y.0, x.1 | y.1), (low, high), limit)
    } else {
      marks((x.0 & y.0, x.1 & y.1), (low, high), limit)
    }

    network_sorts(m, n)
    marks_first(half, limit, m + n - start)
  }
}

// If both blocks' keys were put in order, `half` would be those from position `start` on.
pub spec fn is_half(half: Block, start: Int, left: Block, right: Block) -> Bool {
  every limit: Key {
    every m in 0..block + 1 {
      every n in 0..block + 1 {
        if is_split_at(left, limit, m) and is_split_at(right, limit, n) {
          is_split_at(half, limit, m + n - start)
        }
      }
    }
  }
}

// The lesser half of the two blocks has `count` of the left's keys.
pub spec fn takes_least(count: Int, left: Block, right: Block) -> Bool {
  0 <= count <= block
    and (count == 0 or key_in(left, count - 1) <= key_in(right, block - count))
    and (count == block or key_in(right, block - count - 1) < key_in(left, count))
}

// The identifiers that have keys under a shift are the quarter of the range that starts here.
pub spec fn first_id(shift: Id) -> Int { Int(least_key_bits -% shift) }

pub spec fn have_keys(ids: [Id], shift: Id) -> Bool {
  first_id(shift) <= 3 << 62
    and is_ascending(ids)
    and every k in 0..ids.size { first_id(shift) <= ids[k] < first_id(shift) + (1 << 62) }
}

pub spec fn key_of(id: Int, shift: Id) -> Key {
  Key.from_bits(u64(least_key_bits + (id - first_id(shift)).clamp(0, 1 << 62)))
}

// The key at any position of a list, as if it were padded without end.
pub spec fn key_at(ids: [Id], at: Int, shift: Id) -> Key {
  if at < 0 {
    -Key.infinity()
  } else if at < ids.size {
    key_of(ids[at], shift)
  } else {
    Key.infinity()
  }
}

pub spec fn holds(keys: [Key], ids: [Id], shift: Id) -> Bool {
  keys.size == ids.size + 2 * block
    and every k in 0..keys.size { identical(keys[k], key_at(ids, k - block, shift)) }
}

pub spec fn is_block_of(keys: Block, ids: [Id], at: Int, shift: Id) -> Bool {
  every k in 0..block { identical(key_in(keys, k), key_at(ids, at + k, shift)) }
}

// The identifiers that two lists of keys stand for.
pub spec data Addends { left: List<Id>, right: List<Id>, shift: Id }

pub spec fn Addends.are_valid(self) -> Bool {
  have_keys(@left, @shift) and have_keys(@right, @shift)
}

// The block has the sum's keys from `at` on, wherever the sum has any.
pub spec fn Addends.has_block(self, keys: Block, at: Int) -> Bool {
  sum = sum_of(@left, @right)
  every k in 0..block {
    if 0 <= at + k < sum.size { identical(key_in(keys, k), key_at(sum, at + k, @shift)) }
  }
}

pub proof fn keys_keep_order(a: Int, b: Int, shift: Id) {
  require first_id(shift) <= a <= first_id(shift) + (1 << 62),
    first_id(shift) <= b <= first_id(shift) + (1 << 62)

  about key_of(a, shift), key_of(b, shift)

  claim (key_of(a, shift) < key_of(b, shift)) == (a < b)
    and (key_of(a, shift) <= key_of(b, shift)) == (a <= b)
  claim -Key.infinity() < key_of(a, shift) < Key.infinity()
}

pub proof fn key_round_trip(id: Id, shift: Id) {
  require first_id(shift) <= 3 << 62, first_id(shift) <= id < first_id(shift) + (1 << 62)

  claim identical(Key.from_bits(id +% shift), key_of(id, shift))
  claim key_of(id, shift).bits() -% shift == id
}

pub proof fn sum_has_keys(lists: Addends) {
  require lists.are_valid()

  claim have_keys(sum_of(lists.left, lists.right), lists.shift)

  model.sum_has_all(lists.left, lists.right)
}

pub proof fn are_ordered(lists: Addends, i: Int, j: Int, left: Block, right: Block) {
  require lists.are_valid(),
    is_block_of(left, lists.left, i, lists.shift),
    is_block_of(right, lists.right, j, lists.shift)

  claim is_ordered(left) and is_ordered(right)
}

proof fn block_splits(keys: Block, ids: [Id], at: Int, shift: Id, bound: Int) {
  require have_keys(ids, shift),
    is_block_of(keys, ids, at, shift),
    first_id(shift) <= bound <= first_id(shift) + (1 << 62)

  claim is_split_at(keys, key_of(bound, shift), (model.below(ids, bound) - at).clamp(0, block))

  model.splits_below(ids, bound)
}

// Two blocks that start at a cut, or end at one, have the sum's next or last block as a half.
spec fn meets_at_cut(
  lists: Addends,
  i: Int,
  j: Int,
  back: Int,
  left: Block,
  right: Block,
  half: Block,
) -> Bool {
  lists.are_valid()
    and (back == 0 or back == block)
    and is_stable_cut(lists.left, i, lists.right, j)
    and is_block_of(left, lists.left, i - back, lists.shift)
    and is_block_of(right, lists.right, j - back, lists.shift)
    and is_half(half, back, left, right)
}

proof fn half_splits(
  lists: Addends,
  i: Int,
  j: Int,
  back: Int,
  left: Block,
  right: Block,
  half: Block,
  bound: Int,
) {
  require meets_at_cut(lists, i, j, back, left, right, half)
  require first_id(lists.shift) <= bound <= first_id(lists.shift) + (1 << 62)

  spec sum = sum_of(lists.left, lists.right)

  claim is_split_at(half, key_of(bound, lists.shift), model.below(sum, bound) - (i + j - back))

  model.splits_below(lists.left, bound)
  model.sum_has_all(lists.left, lists.right)
  block_splits(left, lists.left, i - back, lists.shift, bound)
  block_splits(right, lists.right, j - back, lists.shift, bound)
}

proof fn half_is_block(
  lists: Addends,
  i: Int,
  j: Int,
  back: Int,
  left: Block,
  right: Block,
  half: Block,
) {
  require meets_at_cut(lists, i, j, back, left, right, half)

  claim lists.has_block(half, i + j - back)

  (sum, at) = (sum_of(lists.left, lists.right), i + j - back)
  sum_has_keys(lists)
  prove every k in 0..block {
    if 0 <= at + k < sum.size { identical(key_in(half, k), key_at(sum, at + k, lists.shift)) }
  } by {
    id = sum[at + k]
    half_splits(lists, i, j, back, left, right, half, id)
    half_splits(lists, i, j, back, left, right, half, id + 1)
    model.splits_below(sum, id)
    model.splits_below(sum, id + 1)
  }
}

pub proof fn least_block(
  lists: Addends,
  i: Int,
  j: Int,
  left: Block,
  right: Block,
  half: Block,
  from_left: Int,
) {
  require meets_at_cut(lists, i, j, 0, left, right, half), takes_least(from_left, left, right)

  claim lists.has_block(half, i + j)
  claim if i + j + block <= lists.left.size + lists.right.size {
    is_stable_cut(lists.left, i + from_left, lists.right, j + block - from_left)
  }

  half_is_block(lists, i, j, 0, left, right, half)
}

pub proof fn greatest_block(
  lists: Addends,
  p: Int,
  q: Int,
  left: Block,
  right: Block,
  half: Block,
  off_left: Int,
) {
  require meets_at_cut(lists, p, q, block, left, right, half),
    takes_least(block - off_left, left, right)

  claim lists.has_block(half, p + q - block)
  claim if p + q >= block {
    is_stable_cut(lists.left, p - off_left, lists.right, q - (block - off_left))
  }

  half_is_block(lists, p, q, block, left, right, half)
}
