// Why the two stacks end up with the sum of all the lists.

part of adding

// The nodes can be done in order, given a stack whose parts' depths are odd or not as `depths`
// says.
pub spec fn can_finish(nodes: [Node], depths: [Bool]) -> Bool {
  decreases nodes.size

  if nodes.size == 0 { return depths == [false] }
  is_odd = nodes[0].is_at_odd_depth
  if nodes[0].is_list { return can_finish(nodes[1..], depths + [is_odd]) }
  depths.size >= 2
    and depths[depths.size - 1] != is_odd
    and depths[depths.size - 2] != is_odd
    and can_finish(nodes[1..], depths[..depths.size - 2] + [is_odd])
}

pub spec fn is_tree(tree: [Node], list_count: Int) -> Bool {
  can_finish(tree, [])
    and tree.size > 0
    and not tree[tree.size - 1].is_list
    and tree.count(node => node.is_list) == list_count
}

pub proof fn two_lists_are_a_tree() { claim is_tree(two_lists, 2) }

pub proof fn is_sum_of_two(ids: [Id], left: [Id], right: [Id]) {
  require is_ascending(left), is_ascending(right), is_sum(ids, [left, right])

  claim ids == sum_of(left, right)

  model.sum_has_all(left, right)
  model.same_counts_are_equal(ids, sum_of(left, right))
}

spec fn all_have_keys(lists: [[Id]], shift: Id) -> Bool {
  every ids in lists { have_keys(ids, shift) }
}

proof fn keys_of_ids(ids: [Id], shift: Id) {
  require have_keys(ids, shift)

  claim every k in 0..ids.size {
    identical(Key.from_bits(ids[k] +% shift), key_at(ids, k, shift))
      and key_at(ids, k, shift).bits() -% shift == ids[k]
  }
}

proof fn ids_come_back(lists: Addends) {
  require lists.are_valid()

  spec sum = sum_of(lists.left, lists.right)

  claim every k in 0..sum.size { key_at(sum, k, lists.shift).bits() -% lists.shift == sum[k] }

  bitonic.sum_has_keys(lists)
}

proof fn middle_of_sum(left: [Id], i: Int, p: Int, right: [Id], j: Int, q: Int) {
  require is_ascending(left), is_ascending(right), i + j <= p + q
  require is_stable_cut(left, i, right, j), is_stable_cut(left, p, right, q)

  claim i <= p and j <= q and is_tree(two_lists, 2)
  claim sum_of(left, right)[i + j..p + q] == sum_of(left[i..p], right[j..q])

  model.add_in_parts(left, p, right, q)
  model.add_in_parts(left[..p], i, right[..q], j)
}

// A node that's waiting to be added, and where its keys are on its stack.
spec data Part { is_odd: Bool, at: Int, ids: List<Id> }

spec fn Part.end(self) -> Int { @at + @ids.size + 2 * block }

spec fn top(stack: [Part], is_odd: Bool) -> Int {
  stack.sum(part => if part.is_odd == is_odd { part.ids.size + 2 * block } else { 0 })
}

spec fn lists_before(tree: [Node], position: Int) -> Int {
  tree[..position].count(node => node.is_list)
}

spec fn can_follow(node: Node, stack: [Part], lists: [[Id]], next_list: Int) -> Bool {
  if node.is_list { return 0 <= next_list < lists.size }
  stack.size >= 2
    and stack[stack.size - 1].is_odd != node.is_at_odd_depth
    and stack[stack.size - 2].is_odd != node.is_at_odd_depth
}

// The parts that are waiting once a node has been done.
spec fn after(node: Node, stack: [Part], lists: [[Id]], next_list: Int) -> [Part] {
  if not can_follow(node, stack, lists, next_list) { return [] }
  (is_odd, at) = (node.is_at_odd_depth, top(stack, node.is_at_odd_depth))
  if node.is_list { return stack + [Part { is_odd, at, ids: lists[next_list] }] }
  ids = sum_of(stack[stack.size - 2].ids, stack[stack.size - 1].ids)
  stack[..stack.size - 2] + [Part { is_odd, at, ids }]
}

spec fn stack_at(tree: [Node], lists: [[Id]], position: Int) -> [Part] {
  require 0 <= position <= tree.size

  if position == 0 { return [] }
  after(
    tree[position - 1],
    stack_at(tree, lists, position - 1),
    lists,
    lists_before(tree, position - 1),
  )
}

// Each stack's parts are sorted, and lie end to end.
spec fn is_packed(stack: [Part]) -> Bool {
  every k in 0..stack.size {
    stack[k].at == top(stack[..k], stack[k].is_odd) and is_ascending(stack[k].ids)
  }
}

spec fn are_held(stack: [Part], is_odd: Bool, keys: [Key], shift: Id) -> Bool {
  every part in stack {
    if part.is_odd == is_odd {
      0 <= part.at
        and part.end() <= keys.size
        and bitonic.holds(keys[part.at..part.end()], part.ids, shift)
    }
  }
}

spec fn is_move(move: Move, node: Node, before: [Part], pushed: [Part]) -> Bool {
  pushed.size > 0
    and move.to == pushed[pushed.size - 1].at
    and move.size == pushed[pushed.size - 1].ids.size
    and (node.is_list
      or (before.size >= 2
        and move.left == before[before.size - 2].at
        and move.right == before[before.size - 1].at
        and move.end == before[before.size - 1].end()))
}

spec fn are_moves(moves: [Move], room: [Size; 2], tree: [Node], lists: [[Id]]) -> Bool {
  moves.size <= tree.size and every k in 0..moves.size {
    is_move(moves[k], tree[k], stack_at(tree, lists, k), stack_at(tree, lists, k + 1))
      and (k == tree.size - 1
        or top(stack_at(tree, lists, k + 1), tree[k].is_at_odd_depth)
          <= room[Int(tree[k].is_at_odd_depth)])
  }
}

proof fn parts_are_below_top(stack: [Part]) {
  require is_packed(stack)

  claim every k in 0..stack.size {
    0 <= stack[k].at and stack[k].end() <= top(stack, stack[k].is_odd)
  }
}

proof fn pushes_on_top(node: Node, stack: [Part], lists: [[Id]], next_list: Int) {
  require can_follow(node, stack, lists, next_list), is_packed(stack), model.are_ascending(lists)

  spec side = node.is_at_odd_depth
  spec pushed = after(node, stack, lists, next_list)
  spec last = stack.size - 1

  claim is_packed(pushed) and top(pushed, side) == pushed[pushed.size - 1].end()
  claim every k in 0..stack.size {
    0 <= stack[k].at and stack[k].end() <= top(stack, stack[k].is_odd)
  }

  claim top(pushed, not side)
    == if node.is_list { top(stack, not side) } else { stack[last - 1].at }
  claim node.is_list
    or (stack[last - 1].end() == stack[last].at
      and stack[last].end() == top(stack, not side)
      and pushed[last - 1].ids.size == stack[last - 1].ids.size + stack[last].ids.size)

  parts_are_below_top(stack)
  if node.is_list {} else { model.sum_has_all(stack[last - 1].ids, stack[last].ids) }
}

proof fn node_fits(tree: [Node], lists: [[Id]], position: Int) {
  require is_tree(tree, lists.size), model.are_ascending(lists), 0 <= position <= tree.size
  decreases position

  spec stack = stack_at(tree, lists, position)

  claim can_finish(tree[position..], stack.map(part => part.is_odd)) and is_packed(stack)
  claim if position < tree.size {
    can_follow(tree[position], stack, lists, lists_before(tree, position))
      and lists_before(tree, position + 1)
        == lists_before(tree, position) + Int(tree[position].is_list)
  }

  if position > 0 {
    node_fits(tree, lists, position - 1)
    (node, before) = (tree[position - 1], stack_at(tree, lists, position - 1))
    pushes_on_top(node, before, lists, lists_before(tree, position - 1))
  }
}

proof fn parts_have_keys(tree: [Node], lists: [[Id]], position: Int, shift: Id) {
  require is_tree(tree, lists.size), all_have_keys(lists, shift), 0 <= position <= tree.size
  decreases position

  claim every part in stack_at(tree, lists, position) { have_keys(part.ids, shift) }

  if position > 0 {
    parts_have_keys(tree, lists, position - 1, shift)
    node_fits(tree, lists, position - 1)
    before = stack_at(tree, lists, position - 1)
    if not tree[position - 1].is_list {
      bitonic.sum_has_keys(Addends {
        left: before[before.size - 2].ids,
        right: before[before.size - 1].ids,
        shift,
      })
    }
  }
}

// Between them, the waiting parts have all the entries of the lists so far.
proof fn stack_has_all(tree: [Node], lists: [[Id]], position: Int) {
  require is_tree(tree, lists.size), model.are_ascending(lists), 0 <= position <= tree.size
  decreases position

  spec stack = stack_at(tree, lists, position)
  spec used = lists_before(tree, position)

  claim 0 <= used <= lists.size and stack.size <= position
  claim top(stack, false) + top(stack, true)
    == model.total_size(lists[..used]) + 2 * block * stack.size
  claim model.total_size(lists[..used]) <= model.total_size(lists)
  claim every x: Id {
    stack.sum(part => part.ids.count_of(x)) == model.total_count(lists[..used], x)
  }

  if position > 0 {
    stack_has_all(tree, lists, position - 1)
    node_fits(tree, lists, position - 1)
    before = stack_at(tree, lists, position - 1)
    pushes_on_top(tree[position - 1], before, lists, lists_before(tree, position - 1))
    if tree[position - 1].is_list {
      prove lists[..used] == lists[..used - 1] + [lists[used - 1]]
    } else {
      last = before.size - 1
      model.sum_has_all(before[last - 1].ids, before[last].ids)
      prove before == before[..last - 1] + [before[last - 1], before[last]]
    }
  }

  prove lists == lists[..used] + lists[used..]
}

proof fn root_adds_all(tree: [Node], lists: [[Id]], shift: Id) {
  require is_tree(tree, lists.size), all_have_keys(lists, shift)

  spec stack = stack_at(tree, lists, tree.size - 1)

  claim stack.size == 2 and stack[0].is_odd and stack[1].is_odd and stack[0].end() == stack[1].at
  claim have_keys(stack[0].ids, shift) and have_keys(stack[1].ids, shift)
  claim stack[0].ids.size + stack[1].ids.size == model.total_size(lists)
  claim is_sum(sum_of(stack[0].ids, stack[1].ids), lists)

  node_fits(tree, lists, tree.size - 1)
  parts_have_keys(tree, lists, tree.size - 1, shift)
  stack_has_all(tree, lists, tree.size - 1)
  model.sum_has_all(stack[0].ids, stack[1].ids)
}

spec fn is_between(ids: [Id], start: Int, end: Int) -> Bool {
  every k in 0..ids.size { start <= ids[k] < end }
}

spec fn in_quarter(quarter: Int, ids: [Id]) -> [Id] {
  model.within(ids, quarter * (1 << quarter_bits), (quarter + 1) * (1 << quarter_bits))
}

// `ids` has those entries of the lists that are below the bound, in order.
spec fn is_sum_below(ids: [Id], lists: [[Id]], bound: Int) -> Bool {
  is_ascending(ids) and ids.size == model.size_below(lists, bound) and every x: Id {
    ids.count_of(x) == if x < bound { model.total_count(lists, x) } else { 0 }
  }
}

proof fn next_quarter(lists: [[Id]], parts: [[Id]], quarter: Quarter) {
  require model.are_ascending(lists), parts.size == lists.size
  require every k in 0..lists.size { parts[k] == in_quarter(quarter, lists[k]) }
  decreases lists.size

  spec start = quarter << quarter_bits
  spec end = (quarter + 1) << quarter_bits

  claim model.are_ascending(parts) and every ids in parts { is_between(ids, start, end) }
  claim model.size_below(lists, start) + model.total_size(parts) == model.size_below(lists, end)
  claim model.size_below(lists, end) <= model.total_size(lists)
  claim every x: Id {
    model.total_count(parts, x) == if start <= x < end { model.total_count(lists, x) } else { 0 }
  }

  if lists.size > 0 {
    last = lists.size - 1
    next_quarter(lists[..last], parts[..last], quarter)
    model.counts_within(lists[last], start, end)
  }
}

proof fn join_quarter(before: [Id], added: [Id], lists: [[Id]], parts: [[Id]], quarter: Quarter) {
  require model.are_ascending(lists), parts.size == lists.size
  require every k in 0..lists.size { parts[k] == in_quarter(quarter, lists[k]) }
  require is_sum_below(before, lists, quarter << quarter_bits),
    is_sum(added, parts),
    added.size == model.total_size(parts)

  claim is_sum_below(before + added, lists, (quarter + 1) << quarter_bits)

  next_quarter(lists, parts, quarter)
  prove model.is_before(before, added)
}

// If the lists' entries are all on one side of a bound, either none is below it or all are.
proof fn all_on_one_side(lists: [[Id]], start: Int, end: Int) {
  require model.are_ascending(lists), every ids in lists { is_between(ids, start, end) }
  decreases lists.size

  claim model.size_below(lists, start) == 0
    and model.size_below(lists, end) == model.total_size(lists)
  claim every x: Id { start <= x < end or model.total_count(lists, x) == 0 }

  if lists.size > 0 {
    last = lists.size - 1
    all_on_one_side(lists[..last], start, end)
  }
}
