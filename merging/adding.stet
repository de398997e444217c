// Adds any number of sorted lists, by a tree of bitonic merges.
//
// Positive floats are in the same order as their bits, so an identifier's key is made of its own
// bits, and nothing is rounded. There are too few such floats for every identifier, so each quarter
// of the identifiers' range is added by itself.

import ./bitonic { Block, Key, Keys, block, padded }
import ./rows { lanes }
import ./rules { Id }

// A tree is a list of these in postfix order. A node is the next list, or else the sum of the two
// nodes before it that haven't been added yet.
pub data Node { is_list: Bool, is_at_odd_depth: Bool }

pub const two_lists: [Node; 3] = [
  Node { is_list: true, is_at_odd_depth: true },
  Node { is_list: true, is_at_odd_depth: true },
  Node { is_list: false, is_at_odd_depth: false },
]

const quarter_bits = 62

// Keys start here, since a host may have the processor treat smaller floats as zero.
const least_key_bits: Id = 1 << 52

// Sets `out` to the sum of `lists`, of which there are at least two.
pub fn add(tree: [Node], lists: [[Id]], edit out: [Id]) {
  var least = Id.max_value(), greatest: Id = 0
  for ids in lists {
    if ids.is_empty() { continue }
    (least, greatest) = (min(least, ids[0]), max(greatest, ids[ids.size - 1]))
  }

  if quarter_of(least) == quarter_of(greatest) {
    return add_in_quarter(tree, lists, quarter_of(least), edit out)
  }

  var done: Size = 0
  for quarter in quarter_of(least)..=quarter_of(greatest) {
    parts = lists.map(ids => {
      start = ids.partition_point(id => quarter_of(id) < quarter)
      ids[start..ids.partition_point(id => quarter_of(id) <= quarter)]
    })

    size = parts.sum(ids => ids.size)
    add_in_quarter(tree, parts, quarter, edit out[done..done + size])
    done += size
  }
}

fn quarter_of(id: Id) -> Int { Int(id >> quarter_bits) }

fn add_in_quarter(tree: [Node], lists: [[Id]], quarter: Int, edit out: [Id]) {
  // Adding this to an identifier gives its key's bits. The two may wrap around, and cancel.
  shift = least_key_bits -% (Id(quarter) << quarter_bits)
  if lists is [left, right] {
    add_two(left, right, shift, edit out)
  } else {
    add_on_stacks(tree, lists, shift, edit out)
  }
}

// Two lists are merged where they are, from both ends, for as long as no padding is needed.
simd fn add_two(left: [Id], right: [Id], shift: Id, edit out: [Id]) {
  var i: Size = 0, j: Size = 0, p: Size = left.size, q: Size = right.size
  while i + block <= left.size and j + block <= right.size and p >= block and q >= block {
    (low, high, from_left) = bitonic.least_half(keys_at(left, i, shift), keys_at(right, j, shift))
    store_ids(edit out, i + j, low, high, shift)
    i += from_left
    j += block - from_left

    (lower, upper, off_left) =
      bitonic.greatest_half(keys_at(left, p - block, shift), keys_at(right, q - block, shift))
    store_ids(edit out, p + q - block, lower, upper, shift)
    p -= off_left
    q -= block - off_left
    if i + j >= p + q { return }
  }

  add_on_stacks(two_lists, [left[i..p], right[j..q]], shift, edit out[i + j..p + q])
}

// The nodes that are waiting to be added are on two stacks of keys, by whether their depth is odd.
// So each merge pops two lists off one stack and pushes their sum on the other, and the many small
// merges keep using the same few lines of the cache.
simd fn add_on_stacks(tree: [Node], lists: [[Id]], shift: Id, edit out: [Id]) {
  (moves, room) = lay_out(tree, lists)
  var even = List<Key>.filled(room[0], 0.0), odd = List<Key>.filled(room[1], 0.0)
  var next_list = 0
  for position, move in moves[..moves.size - 1] {
    node = tree[position]
    if node.is_list { fetch(lists, next_list + 2) }

    if node.is_at_odd_depth {
      make(node, move, lists, next_list, shift, even, edit odd)
    } else {
      make(node, move, lists, next_list, shift, odd, edit even)
    }

    next_list += Int(node.is_list)
  }

  root = moves[moves.size - 1]
  merge_to_ids(odd[root.left..root.right], odd[root.right..root.end], shift, edit out)
}

// Pushes a node's keys on its stack, which is `to`.
inline fn make(
  node: Node,
  move: Move,
  lists: [[Id]],
  next_list: Int,
  shift: Id,
  from: [Key],
  edit to: [Key],
) {
  edit keys = to[move.to..move.to + padded(move.size)]
  if node.is_list {
    write_keys(lists[next_list], shift, edit keys)
  } else {
    bitonic.merge(from[move.left..move.right], from[move.right..move.end], (at, low, high) => {
      edit place = keys[block + at..2 * block + at]
      for k in 0..lanes { place[k] = low[k] }
      for k in 0..lanes { place[lanes + k] = high[k] }
    })
  }

  bitonic.pad(edit keys)
}

// Where a node's keys go on its stack, and for a sum, where its two lists are on the other.
data Move { to: Size, size: Size, left: Size = 0, right: Size = 0, end: Size = 0 }

// Returns each node's move, and the room that each stack needs. The root's sum takes none.
fn lay_out(tree: [Node], lists: [[Id]]) -> (List<Move>, [Size; 2]) {
  var moves = List<Move>()
  var waiting = List<Size>()
  var tops: [Size; 2] = [0, 0]
  var room: [Size; 2] = [0, 0]
  moves.reserve_exact(tree.size)
  var next_list = 0
  for position, node in tree {
    side = Int(node.is_at_odd_depth)
    var move = Move { to: tops[side], size: 0 }
    if node.is_list {
      move.size = lists[next_list].size
      next_list += 1
    } else {
      move.end = tops[1 - side]
      move.right = waiting.pop() else panic("a sum has two nodes before it")
      move.left = waiting.pop() else panic("a sum has two nodes before it")
      move.size = move.end - move.left - 2 * padded(0)
      tops[1 - side] = move.left
    }

    moves.push(move)
    waiting.push(move.to)
    tops[side] += padded(move.size)
    if position < tree.size - 1 { room[side] = max(room[side], tops[side]) }
  }

  (moves, room)
}

// A short list is over before the processor would start to fetch ahead in it by itself.
inline fn fetch(lists: [[Id]], list: Int) {
  ids = lists.get(list) else return
  for at in 0..16 * lanes by lanes { ids.prefetch(at) }
}

inline fn write_keys(ids: [Id], shift: Id, edit keys: [Key]) {
  require keys.size == padded(ids.size)

  if ids.size < lanes {
    for i, id in ids { keys[block + i] = Key.from_bits(id +% shift) }
    return
  }

  // The last row may overlap the one before it.
  for start in 0..ids.size by lanes {
    at = min(start, ids.size - lanes)
    row = rows.load(ids, at)
    for k in 0..lanes { keys[block + at + k] = Key.from_bits(row[k] +% shift) }
  }
}

inline fn merge_to_ids(left: [Key], right: [Key], shift: Id, edit out: [Id]) {
  if out.size < block {
    (low, high, _) =
      bitonic.least_half(bitonic.block_at(left, block), bitonic.block_at(right, block))
    for k, edit id in out {
      id = (if k < lanes { low[k] } else { high[k - lanes] }).bits() -% shift
    }

    return
  }

  bitonic.merge(left, right, (at, low, high) => store_ids(edit out, at, low, high, shift))
}

inline fn store_ids(edit out: [Id], at: Int, low: Keys, high: Keys, shift: Id) {
  edit place = out[at..at + block]
  rows.store(edit place, 0, rows.row_of(k => low[k].bits() -% shift))
  rows.store(edit place, lanes, rows.row_of(k => high[k].bits() -% shift))
}

inline fn keys_at(ids: [Id], at: Size, shift: Id) -> Block {
  require at + block <= ids.size

  (low, high) = (rows.load(ids, at), rows.load(ids, at + lanes))
  (
    bitonic.keys_of(k => Key.from_bits(low[k] +% shift)),
    bitonic.keys_of(k => Key.from_bits(high[k] +% shift)),
  )
}
