// What a merge has to return. Every claim about a result is in these terms, and none of it is
// built.

part proofs/model

import ./rules { Id, Merged, Repeats, Rule }

pub spec fn is_ascending(ids: [Id]) -> Bool {
  every j in 0..ids.size {
    every i in 0..j { ids[i] <= ids[j] }
  }
}

// How many times an identifier is in the result, if it's `left` and `right` times in the two lists.
pub spec fn kept_count(rule: Rule, left: Int, right: Int) -> Int {
  (a, b) = (weight(rule.repeats, left), weight(rule.repeats, right))
  match rule.operator {
    :sum => weight(rule.repeats, a + b)
    :union => max(a, b)
    :intersection => min(a, b)
    :difference | :comparison => max(a - b, 0)
  }
}

// How many times it's in the excess.
pub spec fn excess_count(rule: Rule, left: Int, right: Int) -> Int {
  if has_excess(rule) { kept_count(rule, right, left) } else { 0 }
}

pub spec fn has_excess(rule: Rule) -> Bool {
  rule.operator is :comparison or (rule.operator is :difference and rule.repeats is :counts)
}

pub spec fn weight(repeats: Repeats, count: Int) -> Int {
  if repeats is :once { min(count, 1) } else { count }
}

// The result of a two-pointer merge. Each step takes the lesser of the two first entries, or both.
pub spec fn kept(rule: Rule, left: [Id], right: [Id]) -> [Id] {
  opaque

  decreases left.size + right.size

  if left.size == 0 and right.size == 0 { return [] }
  if rule.repeats is :once {
    if left.size > 1 and left[0] == left[1] { return kept(rule, left[1..], right) }
    if right.size > 1 and right[0] == right[1] { return kept(rule, left, right[1..]) }
  }

  id = if right.size == 0 or (left.size > 0 and left[0] < right[0]) { left[0] } else { right[0] }
  (a, b) = (Int(left.first() == id), Int(right.first() == id))
  copies(kept_count(rule, a, b), id) + kept(rule, left[a..], right[b..])
}

// Its excess, which is what the opposite subtraction would keep.
pub spec fn excess(rule: Rule, left: [Id], right: [Id]) -> [Id] {
  if has_excess(rule) { kept(rule, right, left) } else { [] }
}

pub spec fn is_merge(merged: Merged, rule: Rule, left: [Id], right: [Id]) -> Bool {
  merged.ids == kept(rule, left, right) and merged.excess == excess(rule, left, right)
}

// The merge of two lists has been added to what was there `before`.
pub spec fn adds_merge(before: Merged, after: Merged, rule: Rule, left: [Id], right: [Id]) -> Bool {
  after.ids == before.ids + kept(rule, left, right)
    and after.excess == before.excess + excess(rule, left, right)
}

// Part of that merge has been added, and merging the two rests would add the remainder.
pub spec fn advances(
  before: Merged,
  after: Merged,
  rule: Rule,
  left: [Id],
  right: [Id],
  left_rest: [Id],
  right_rest: [Id],
) -> Bool {
  after.ids + kept(rule, left_rest, right_rest) == before.ids + kept(rule, left, right)
    and after.excess + excess(rule, left_rest, right_rest)
      == before.excess + excess(rule, left, right)
}

pub spec fn are_ascending(lists: [[Id]]) -> Bool {
  every ids in lists { is_ascending(ids) }
}

pub spec fn total_size(lists: [[Id]]) -> Int { lists.sum(ids => ids.size) }

pub spec fn total_count(lists: [[Id]], id: Id) -> Int { lists.sum(ids => ids.count_of(id)) }

// `ids` has all the entries of the lists, in order.
pub spec fn is_sum(ids: [Id], lists: [[Id]]) -> Bool {
  is_ascending(ids) and every x: Id { ids.count_of(x) == total_count(lists, x) }
}

pub spec fn copies(count: Int, id: Id) -> [Id] {
  claim result.size == max(count, 0)
  claim every i in 0..result.size { result[i] == id }

  if count <= 0 { [] } else { copies(count - 1, id) + [id] }
}
