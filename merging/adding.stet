// Adds any number of sorted lists, by a tree of bitonic merges.
//
// Positive floats are in the same order as their bits, so an identifier's key is made of its own
// bits, and nothing is rounded. There are too few such floats for every identifier, so each quarter
// of the identifiers' range is added by itself.

part proofs/adding

import ./bitonic { Addends, Block, Key, block, have_keys, key_at, padded }
import ./model { is_ascending, is_stable_cut, is_sum, sum_of }
import ./rows { lanes }
import ./rules { Id }

// A tree is a list of these in postfix order. A node is the next list, or else the sum of the two
// nodes before it that haven't been added yet.
pub data Node { is_list: Bool, is_at_odd_depth: Bool }

pub const two_lists: [Node; 3] = [
  Node { is_list: true, is_at_odd_depth: true },
  Node { is_list: true, is_at_odd_depth: true },
  Node { is_list: false, is_at_odd_depth: false },
]

const quarter_bits = 62

type Quarter = Int where 0 <= it < 4

// Sets `out` to the sum of `lists`, of which there are at least two.
pub fn add(tree: [Node], lists: [[Id]], edit out: [Id]) {
  proved require is_tree(tree, lists.size),
    model.are_ascending(lists),
    out.size == model.total_size(lists)
  claim is_sum(out, lists)

  var least = Id.max_value(), greatest: Id = 0
  for seen, ids in lists {
    invariant every list in 0..seen { is_between(lists[list], least, greatest + 1) }

    if ids.is_empty() { continue }
    (least, greatest) = (min(least, ids[0]), max(greatest, ids[ids.size - 1]))
  }

  proof all_on_one_side(
    lists,
    quarter_of(least) << quarter_bits,
    (quarter_of(greatest) + 1) << quarter_bits,
  )
  if quarter_of(least) == quarter_of(greatest) {
    return add_in_quarter(tree, lists, quarter_of(least), edit out)
  }

  var done: Size = 0
  for quarter in quarter_of(least)..quarter_of(greatest) + 1 {
    invariant done <= out.size and is_sum_below(out[..done], lists, quarter << quarter_bits)

    parts = lists.map(ids => part_in(quarter, ids))
    proof next_quarter(lists, parts, quarter)
    size = parts.sum(ids => ids.size)
    spec before = out[..done]
    add_in_quarter(tree, parts, quarter, edit out[done..done + size])
    proof join_quarter(before, out[done..done + size], lists, parts, quarter)
    done += size
  }
}

fn quarter_of(id: Id) -> Quarter { Int(id >> quarter_bits) }

fn part_in(quarter: Quarter, ids: [Id]) -> [Id] {
  proved require is_ascending(ids)
  claim result == in_quarter(quarter, ids)

  proof {
    model.splits_below(ids, quarter << quarter_bits)
    model.splits_below(ids, (quarter + 1) << quarter_bits)
  }

  start = ids.partition_point(id => quarter_of(id) < quarter)
  ids[start..ids.partition_point(id => quarter_of(id) <= quarter)]
}

fn add_in_quarter(tree: [Node], lists: [[Id]], quarter: Quarter, edit out: [Id]) {
  proved require is_tree(tree, lists.size),
    model.are_ascending(lists),
    out.size == model.total_size(lists)
  proved require every ids in lists {
    is_between(ids, quarter << quarter_bits, (quarter + 1) << quarter_bits)
  }

  claim is_sum(out, lists)

  // Adding this to an identifier gives its key's bits. The two may wrap around, and cancel.
  shift = bitonic.least_key_bits -% (Id(quarter) << quarter_bits)
  if lists is [left, right] {
    proof model.sum_has_all(left, right)
    add_two(left, right, shift, edit out)
  } else {
    add_on_stacks(tree, lists, shift, edit out)
  }
}

// Two lists are merged where they are, from both ends, for as long as no padding is needed.
simd fn add_two(left: [Id], right: [Id], shift: Id, edit out: [Id]) {
  spec sum = sum_of(left, right)

  proved require have_keys(left, shift), have_keys(right, shift), out.size == left.size + right.size
  claim out == sum

  spec lists = Addends { left, right, shift }
  proof {
    model.sum_has_all(left, right)
    ids_come_back(lists)
  }

  var i: Size = 0, j: Size = 0, p: Size = left.size, q: Size = right.size
  while i + block <= left.size and j + block <= right.size and p >= block and q >= block {
    invariant is_stable_cut(left, i, right, j)
      and is_stable_cut(left, p, right, q)
      and i + j <= p + q
    invariant every k in 0..out.size { i + j <= k < p + q or out[k] == sum[k] }

    (a, b) = (keys_at(left, i, shift), keys_at(right, j, shift))
    proof bitonic.are_ordered(lists, i, j, a, b)
    (low, high, from_left) = bitonic.least_half(a, b)
    proof bitonic.least_block(lists, i, j, a, b, (low, high), from_left)
    bitonic.store(edit out, i + j, low, high, key => id_of(key, shift))
    i += from_left
    j += block - from_left

    (c, d) = (keys_at(left, p - block, shift), keys_at(right, q - block, shift))
    proof bitonic.are_ordered(lists, p - block, q - block, c, d)
    (lower, upper, off_left) = bitonic.greatest_half(c, d)
    proof bitonic.greatest_block(lists, p, q, c, d, (lower, upper), off_left)
    bitonic.store(edit out, p + q - block, lower, upper, key => id_of(key, shift))
    p -= off_left
    q -= block - off_left
    if i + j >= p + q { return }
  }

  proof middle_of_sum(left, i, p, right, j, q)
  add_on_stacks(two_lists, [left[i..p], right[j..q]], shift, edit out[i + j..p + q])
  proof is_sum_of_two(out[i + j..p + q], left[i..p], right[j..q])
}

// The nodes that are waiting to be added are on two stacks of keys, by whether their depth is odd.
// So each merge pops two lists off one stack and pushes their sum on the other, and the many small
// merges keep using the same few lines of the cache.
simd fn add_on_stacks(tree: [Node], lists: [[Id]], shift: Id, edit out: [Id]) {
  proved require is_tree(tree, lists.size),
    all_have_keys(lists, shift),
    out.size == model.total_size(lists)
  claim is_sum(out, lists)

  (moves, room) = lay_out(tree, lists)
  var even = List<Key>.filled(room[0], 0.0), odd = List<Key>.filled(room[1], 0.0)
  var next_list = 0
  for position, move in moves[..moves.size - 1] {
    spec stack = stack_at(tree, lists, position)

    invariant next_list == lists_before(tree, position)
    invariant are_held(stack, false, even, shift) and are_held(stack, true, odd, shift)

    node = tree[position]
    if node.is_list { fetch(lists, next_list + 2) }

    proof {
      node_fits(tree, lists, position)
      parts_have_keys(tree, lists, position, shift)
    }

    if node.is_at_odd_depth {
      make(node, move, lists, next_list, shift, even, edit odd, proof_only(stack))
    } else {
      make(node, move, lists, next_list, shift, odd, edit even, proof_only(stack))
    }

    next_list += Int(node.is_list)
  }

  root = moves[moves.size - 1]
  spec stack = stack_at(tree, lists, tree.size - 1)
  proof root_adds_all(tree, lists, shift)
  spec last_two = Addends { left: stack[0].ids, right: stack[1].ids, shift }
  merge_to_ids(
    odd[root.left..root.right],
    odd[root.right..root.end],
    shift,
    edit out,
    proof_only(last_two),
  )
}

// Pushes a node's keys on its stack, which is `to`.
inline fn make(
  node: Node,
  move: Move,
  lists: [[Id]],
  next_list: Int,
  shift: Id,
  from: [Key],
  edit to: [Key],
  stack: ProofOnly<List<Part>>,
) {
  spec side = node.is_at_odd_depth
  spec pushed = after(node, stack, lists, next_list)

  proved require can_follow(node, stack, lists, next_list),
    is_packed(stack),
    is_move(move, node, stack, pushed)
  proved require all_have_keys(lists, shift), every part in stack { have_keys(part.ids, shift) }
  proved require are_held(stack, not side, from, shift),
    are_held(stack, side, to, shift),
    top(pushed, side) <= to.size

  claim are_held(pushed, not side, from, shift) and are_held(pushed, side, to, shift)

  proof pushes_on_top(node, stack, lists, next_list)
  edit keys = to[move.to..move.to + padded(move.size)]
  if node.is_list {
    write_keys(lists[next_list], shift, edit keys)
  } else {
    spec top_two = Addends {
      left: stack[stack.size - 2].ids,
      right: stack[stack.size - 1].ids,
      shift,
    }

    bitonic.merge(
      from[move.left..move.right],
      from[move.right..move.end],
      edit keys,
      block,
      key => key,
      proof_only(top_two),
    )
  }

  bitonic.pad(edit keys)
}

// Where a node's keys go on its stack, and for a sum, where its two lists are on the other.
data Move { to: Size, size: Size, left: Size = 0, right: Size = 0, end: Size = 0 }

// Returns each node's move, and the room that each stack needs. The root's sum takes none.
fn lay_out(tree: [Node], lists: [[Id]]) -> (List<Move>, [Size; 2]) {
  proved require is_tree(tree, lists.size),
    model.are_ascending(lists),
    model.total_size(lists) <= rules.longest_list
  claim result.0.size == tree.size and are_moves(result.0, result.1, tree, lists)

  var moves = List<Move>()
  var waiting = List<Size>()
  var tops: [Size; 2] = [0, 0]
  var room: [Size; 2] = [0, 0]
  moves.reserve_exact(tree.size)
  var next_list = 0
  for position, node in tree {
    spec stack = stack_at(tree, lists, position)

    invariant next_list == lists_before(tree, position)
    invariant tops[0] == top(stack, false) and tops[1] == top(stack, true)
    invariant waiting.size == stack.size and every k in 0..stack.size { waiting[k] == stack[k].at }
    invariant moves.size == position and are_moves(moves, room, tree, lists)

    proof {
      node_fits(tree, lists, position)
      stack_has_all(tree, lists, position)
      stack_has_all(tree, lists, position + 1)
      pushes_on_top(node, stack, lists, next_list)
    }

    side = Int(node.is_at_odd_depth)
    var move = Move { to: tops[side], size: 0 }
    if node.is_list {
      move.size = lists[next_list].size
      next_list += 1
    } else {
      move.end = tops[1 - side]
      move.right = waiting.pop() else never
      move.left = waiting.pop() else never
      move.size = move.end - move.left - 2 * padded(0)
      tops[1 - side] = move.left
    }

    prove is_move(move, node, stack, stack_at(tree, lists, position + 1))
    moves.push(move)
    waiting.push(move.to)
    tops[side] += padded(move.size)
    if position < tree.size - 1 { room[side] = max(room[side], tops[side]) }
  }

  (moves, room)
}

// A short list is over before the processor would start to fetch ahead in it by itself.
inline fn fetch(lists: [[Id]], list: Int) {
  ids = lists.get(list) else return
  for at in 0..16 * lanes by lanes { ids.prefetch(at) }
}

inline fn write_keys(ids: [Id], shift: Id, edit keys: [Key]) {
  require keys.size == padded(ids.size)
  proved require have_keys(ids, shift)

  claim every k in 0..ids.size { identical(keys[block + k], key_at(ids, k, shift)) }

  proof keys_of_ids(ids, shift)
  if ids.size < lanes {
    for i, id in ids { keys[block + i] = Key.from_bits(id +% shift) }
    return
  }

  // The last row may overlap the one before it.
  for start in 0..ids.size by lanes {
    at = min(start, ids.size - lanes)
    row = rows.load(ids, at)
    for k in 0..lanes { keys[block + at + k] = Key.from_bits(row[k] +% shift) }
  }
}

inline fn merge_to_ids(
  left: [Key],
  right: [Key],
  shift: Id,
  edit out: [Id],
  lists: ProofOnly<Addends>,
) {
  proved require lists.are_valid(),
    lists.shift == shift,
    out.size == lists.left.size + lists.right.size
  proved require bitonic.holds(left, lists.left, shift), bitonic.holds(right, lists.right, shift)
  claim out == sum_of(lists.left, lists.right)

  proof model.sum_has_all(lists.left, lists.right)

  if out.size < block {
    (a, b) = (bitonic.block_at(left, block), bitonic.block_at(right, block))
    (low, high, _from_left) = bitonic.least_half(a, b)
    proof bitonic.least_block(lists, 0, 0, a, b, (low, high), _from_left)
    for k, edit id in out {
      id = id_of(if k < lanes { low[k] } else { high[k - lanes] }, shift)
    }

    return
  }

  bitonic.merge(left, right, edit out, 0, key => id_of(key, shift), lists)
}

inline fn id_of(key: Key, shift: Id) -> Id { key.bits() -% shift }

inline fn keys_at(ids: [Id], at: Size, shift: Id) -> Block {
  require at + block <= ids.size
  proved require have_keys(ids, shift)

  claim bitonic.is_block_of(result, ids, at, shift)

  (low, high) = (rows.load(ids, at), rows.load(ids, at + lanes))
  (
    bitonic.keys_of(k => Key.from_bits(low[k] +% shift)),
    bitonic.keys_of(k => Key.from_bits(high[k] +% shift)),
  )
}
