// Lemmas about sorted lists, and their two-pointer merges.

part of model

// Every entry of `a` is less than every entry of `b`.
pub spec fn is_before(a: [Id], b: [Id]) -> Bool {
  every i in 0..a.size {
    every j in 0..b.size { a[i] < b[j] }
  }
}

// No identifier is on both sides of these two positions.
pub spec fn is_cut(left: [Id], i: Int, right: [Id], j: Int) -> Bool {
  0 <= i <= left.size
    and 0 <= j <= right.size
    and (i == 0 or i == left.size or left[i - 1] < left[i])
    and (j == 0 or j == right.size or right[j - 1] < right[j])
    and (i == 0 or j == right.size or left[i - 1] < right[j])
    and (j == 0 or i == left.size or right[j - 1] < left[i])
}

pub proof fn count_of_copies(count: Int, id: Id) {
  claim every x: Id {
    copies(count, id).count_of(x) == if x == id { max(count, 0) } else { 0 }
  }
}

pub proof fn count_of_parts(ids: [Id], at: Int) {
  require 0 <= at <= ids.size

  claim every x: Id {
    ids.count_of(x) == ids[..at].count_of(x) + ids[at..].count_of(x)
  }
}

pub proof fn count_of_rest(ids: [Id]) {
  require ids.size > 0

  claim every x: Id { ids.count_of(x) == Int(ids[0] == x) + ids[1..].count_of(x) }
}

pub proof fn entries_are_counted(ids: [Id]) {
  claim every i in 0..ids.size { ids.count_of(ids[i]) > 0 }
}

// A sorted list has nothing below its first entry, or above its last.
pub proof fn counts_are_between(ids: [Id]) {
  require is_ascending(ids)

  claim every x: Id {
    ids.count_of(x) == 0 or (ids.size > 0 and ids[0] <= x <= ids[ids.size - 1])
  }
}

// There's only one sorted list with given counts.
pub proof fn same_counts_are_equal(a: [Id], b: [Id]) {
  require is_ascending(a), is_ascending(b), every x: Id { a.count_of(x) == b.count_of(x) }

  claim a == b

  permutation_sorted(a, b, (x, y) => x < y)
}

// A two-pointer merge of sorted lists is sorted, and follows the rule for each identifier.
pub proof fn merge_follows_rule(rule: Rule, left: [Id], right: [Id]) {
  require is_ascending(left), is_ascending(right)
  decreases left.size + right.size

  claim is_ascending(kept(rule, left, right))
  claim every x: Id {
    kept(rule, left, right).count_of(x) == kept_count(rule, left.count_of(x), right.count_of(x))
  }

  unfold kept(rule, left, right)
  if left.size == 0 and right.size == 0 {} else if rule.repeats is :once
      and left.size > 1
      and left[0] == left[1] {
    merge_follows_rule(rule, left[1..], right)
    count_of_rest(left)
    prove left[1..].count_of(left[0]) > 0
  } else if rule.repeats is :once and right.size > 1 and right[0] == right[1] {
    merge_follows_rule(rule, left, right[1..])
    count_of_rest(right)
    prove right[1..].count_of(right[0]) > 0
  } else {
    id = if right.size == 0 or (left.size > 0 and left[0] < right[0]) { left[0] } else { right[0] }
    (a, b) = (Int(left.first() == id), Int(right.first() == id))
    rest = kept(rule, left[a..], right[b..])
    merge_follows_rule(rule, left[a..], right[b..])
    prove every x: Id {
      left.count_of(x) == left[a..].count_of(x) + if x == id { a } else { 0 }
    } by {
      count_of_parts(left, a)
    }

    prove every x: Id {
      right.count_of(x) == right[b..].count_of(x) + if x == id { b } else { 0 }
    } by {
      count_of_parts(right, b)
    }

    counts_are_between(left[a..])
    counts_are_between(right[b..])
    count_of_copies(kept_count(rule, a, b), id)
    entries_are_counted(rest)
    prove every i in 0..rest.size { id <= rest[i] }
    prove kept(rule, left, right) == copies(kept_count(rule, a, b), id) + rest
  }
}

// So any sorted list that follows the rule is that merge.
pub proof fn is_the_merge(rule: Rule, left: [Id], right: [Id], ids: [Id]) {
  require is_ascending(left), is_ascending(right), is_ascending(ids)
  require every x: Id {
    ids.count_of(x) == kept_count(rule, left.count_of(x), right.count_of(x))
  }

  claim ids == kept(rule, left, right)

  merge_follows_rule(rule, left, right)
  same_counts_are_equal(ids, kept(rule, left, right))
}

// Lists can be merged in two parts, if no identifier is in both.
pub proof fn merge_in_parts(rule: Rule, left: [Id], i: Int, right: [Id], j: Int) {
  require is_ascending(left), is_ascending(right), is_cut(left, i, right, j)

  claim kept(rule, left, right)
    == kept(rule, left[..i], right[..j]) + kept(rule, left[i..], right[j..])

  (low, high) = (kept(rule, left[..i], right[..j]), kept(rule, left[i..], right[j..]))
  merge_follows_rule(rule, left[..i], right[..j])
  merge_follows_rule(rule, left[i..], right[j..])
  count_of_parts(right, j)
  counts_are_between(left[..i])
  counts_are_between(left[i..])
  counts_are_between(right[..j])
  entries_are_counted(low)
  is_the_merge(rule, left, right, low + high)
}

// A merge that has got to `i` and `j` can do the entries up to a cut next.
pub proof fn merge_next(
  rule: Rule,
  left: [Id],
  i: Int,
  left_end: Int,
  right: [Id],
  j: Int,
  right_end: Int,
) {
  require is_ascending(left), is_ascending(right), 0 <= i <= left.size, 0 <= j <= right.size
  require is_cut(left[i..], left_end - i, right[j..], right_end - j)

  claim kept(rule, left[i..], right[j..])
    == kept(rule, left[i..left_end], right[j..right_end])
      + kept(rule, left[left_end..], right[right_end..])
  claim excess(rule, left[i..], right[j..])
    == excess(rule, left[i..left_end], right[j..right_end])
      + excess(rule, left[left_end..], right[right_end..])

  merge_in_parts(rule, right[j..], right_end - j, left[i..], left_end - i)
}

pub proof fn distinct_counts(ids: [Id]) {
  require is_ascending(ids)
  decreases ids.size

  claim is_ascending(ids.deduped())
  claim every x: Id { ids.deduped().count_of(x) == min(ids.count_of(x), 1) }

  if ids.size > 0 { distinct_counts(ids[..ids.size - 1]) }
}

// With repeats as one entry, a list stands for its distinct identifiers.
pub spec fn weighed(repeats: Repeats, ids: [Id]) -> [Id] {
  if repeats is :once { ids.deduped() } else { ids }
}

pub proof fn weighed_counts(repeats: Repeats, ids: [Id]) {
  require is_ascending(ids)

  claim is_ascending(weighed(repeats, ids))
  claim every x: Id {
    weighed(repeats, ids).count_of(x) == weight(repeats, ids.count_of(x))
  }
}

// A list that's merged with nothing is all kept, or else all dropped.
pub proof fn merge_with_nothing(rule: Rule, ids: [Id]) {
  require is_ascending(ids)

  claim kept(rule, ids, [])
    == if kept_count(rule, 1, 0) > 0 { weighed(rule.repeats, ids) } else { [] }
  claim kept(rule, [], ids)
    == if kept_count(rule, 0, 1) > 0 { weighed(rule.repeats, ids) } else { [] }

  weighed_counts(rule.repeats, ids)
  is_the_merge(
    rule,
    ids,
    [],
    if kept_count(rule, 1, 0) > 0 { weighed(rule.repeats, ids) } else { [] },
  )
}

pub proof fn merge_of_runs(rule: Rule, id: Id, left: [Id], right: [Id]) {
  require every i in 0..left.size { left[i] == id }, every j in 0..right.size { right[j] == id }

  claim kept(rule, left, right) == copies(kept_count(rule, left.size, right.size), id)

  prove left == copies(left.size, id) and right == copies(right.size, id)

  count_of_copies(left.size, id)
  count_of_copies(right.size, id)
  is_the_merge(rule, left, right, copies(kept_count(rule, left.size, right.size), id))
}

// The entries before `at` are those that are below `bound`.
pub spec fn splits_at(ids: [Id], at: Int, bound: Int) -> Bool {
  0 <= at <= ids.size and every k in 0..ids.size { (k < at) == (ids[k] < bound) }
}

pub proof fn counts_at_split(ids: [Id], at: Int, bound: Int) {
  require splits_at(ids, at, bound)

  claim every x: Id {
    ids[..at].count_of(x) == if x < bound { ids.count_of(x) } else { 0 }
  }

  claim every x: Id {
    ids[at..].count_of(x) == if x < bound { 0 } else { ids.count_of(x) }
  }
}

// A binary search for `bound` has `span` entries left to look at, from `at` on.
pub spec fn is_within(ids: [Id], at: Int, span: Int, bound: Id) -> Bool {
  0 <= at <= ids.size - span
    and (at == 0 or ids[at - 1] < bound)
    and (at + span == ids.size or ids[at + span] >= bound)
}

// The part of a merge that's below a bound is the merge of the lists' parts below it.
pub proof fn merge_below(
  rule: Rule,
  left: [Id],
  i: Int,
  right: [Id],
  j: Int,
  size: Int,
  bound: Int,
) {
  require is_ascending(left),
    is_ascending(right),
    splits_at(left, i, bound),
    splits_at(right, j, bound)
  require splits_at(kept(rule, left, right), size, bound)

  claim kept(rule, left, right)[..size] == kept(rule, left[..i], right[..j])

  merge_follows_rule(rule, left, right)
  counts_at_split(left, i, bound)
  is_the_merge(rule, left[..i], right[..j], kept(rule, left, right)[..size])
}

pub spec fn below(ids: [Id], bound: Int) -> Int { ids.count(id => id < bound) }

pub proof fn splits_below(ids: [Id], bound: Int) {
  require is_ascending(ids)
  decreases ids.size

  claim splits_at(ids, below(ids, bound), bound)

  if ids.size > 0 { splits_below(ids[..ids.size - 1], bound) }
}

// All the entries of two lists, in order.
pub spec fn sum_of(left: [Id], right: [Id]) -> [Id] {
  kept(Rule { operator: :sum, repeats: :counts }, left, right)
}

pub proof fn sum_has_all(left: [Id], right: [Id]) {
  require is_ascending(left), is_ascending(right)

  spec sum = sum_of(left, right)

  claim is_ascending(sum) and sum.size == left.size + right.size
  claim every x: Id { sum.count_of(x) == left.count_of(x) + right.count_of(x) }
  claim is_permutation(sum, left + right)

  merge_follows_rule(Rule { operator: :sum, repeats: :counts }, left, right)
}

// A merge that takes the left's entry in a tie would come to these positions.
pub spec fn is_stable_cut(left: [Id], i: Int, right: [Id], j: Int) -> Bool {
  0 <= i <= left.size
    and 0 <= j <= right.size
    and (i == 0 or j == right.size or left[i - 1] <= right[j])
    and (j == 0 or i == left.size or right[j - 1] < left[i])
}

pub proof fn add_in_parts(left: [Id], i: Int, right: [Id], j: Int) {
  require is_ascending(left), is_ascending(right), is_stable_cut(left, i, right, j)

  claim sum_of(left, right)[..i + j] == sum_of(left[..i], right[..j])
  claim sum_of(left, right)[i + j..] == sum_of(left[i..], right[j..])

  (low, high) = (sum_of(left[..i], right[..j]), sum_of(left[i..], right[j..]))
  sum_has_all(left[..i], right[..j])
  sum_has_all(left[i..], right[j..])

  is_the_merge(Rule { operator: :sum, repeats: :counts }, left, right, low + high)
}

pub proof fn sorted_is_ascending(ids: [Id]) {
  claim is_ascending(ids) == every i in 1..ids.size { ids[i - 1] <= ids[i] }
}

// The entries of a sorted list that are in `start..end`.
pub spec fn within(ids: [Id], start: Int, end: Int) -> [Id] {
  ids[min(below(ids, start), below(ids, end))..below(ids, end)]
}

pub spec fn size_below(lists: [[Id]], bound: Int) -> Int { lists.sum(ids => below(ids, bound)) }

pub proof fn counts_within(ids: [Id], start: Int, end: Int) {
  require is_ascending(ids), start <= end

  spec part = within(ids, start, end)

  claim is_ascending(part) and every k in 0..part.size { start <= part[k] < end }
  claim part.size == below(ids, end) - below(ids, start)
  claim every x: Id {
    part.count_of(x) == if start <= x < end { ids.count_of(x) } else { 0 }
  }

  claim within(ids, 0, start) + part == within(ids, 0, end)
  claim within(ids, 0, 0) == [] and within(ids, 0, 1 << 64) == ids

  splits_below(ids, start)
  counts_at_split(ids, below(ids, end), end)
}

// Each range of identifiers can be merged by itself.
pub proof fn merge_within(rule: Rule, left: [Id], right: [Id], start: Int, end: Int) {
  require is_ascending(left), is_ascending(right), start <= end

  claim within(kept(rule, left, right), start, end)
    == kept(rule, within(left, start, end), within(right, start, end))

  merge_follows_rule(rule, left, right)
  counts_within(left, start, end)
  counts_within(right, start, end)
  counts_within(kept(rule, left, right), start, end)
  is_the_merge(
    rule,
    within(left, start, end),
    within(right, start, end),
    within(kept(rule, left, right), start, end),
  )
}

pub proof fn size_of_sum(ids: [Id], lists: [[Id]]) {
  require is_sum(ids, lists)

  claim ids.size == total_size(lists)

  end_to_end(lists)
  prove is_permutation(ids, lists.flat_map(list => list))
}

proof fn end_to_end(lists: [[Id]]) {
  decreases lists.size

  spec all = lists.flat_map(list => list)

  claim all.size == total_size(lists) and every x: Id { all.count_of(x) == total_count(lists, x) }

  if lists.size > 0 { end_to_end(lists[..lists.size - 1]) }
}

pub proof fn merge_is_no_longer(rule: Rule, left: [Id], right: [Id]) {
  decreases left.size + right.size

  claim kept(rule, left, right).size <= match rule.operator {
    :sum | :union => left.size + right.size
    :intersection => min(left.size, right.size)
    :difference | :comparison => left.size
  }

  if left.size > 0 { merge_is_no_longer(rule, left[1..], right) }
  if right.size > 0 { merge_is_no_longer(rule, left, right[1..]) }
  if left.size > 0 and right.size > 0 { merge_is_no_longer(rule, left[1..], right[1..]) }
}

pub proof fn sizes_so_far(lists: [[Id]], list: Int, bound: Int) {
  require 0 <= list < lists.size

  claim total_size(lists[..list + 1]) == total_size(lists[..list]) + lists[list].size
  claim size_below(lists[..list + 1], bound)
    == size_below(lists[..list], bound) + below(lists[list], bound)
  claim size_below(lists[..list + 1], bound) <= total_size(lists[..list + 1]) <= total_size(lists)
}
