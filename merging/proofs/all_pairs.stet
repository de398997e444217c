// Why a step's masks keep just what a two-pointer merge would.

part of all_pairs

spec fn Buffer.entries(self) -> [Id] { @ids[..@size] }

// How many repeats come before a lane.
spec fn rank(row: Row, lane: Int) -> Int {
  require 0 <= lane < lanes

  row[..lane].count_of(row[lane])
}

spec fn are_run_starts(starts: Mask, row: Row) -> Bool {
  every k in 0..lanes { has_bit(starts, k) == (k == 0 or row[k] != row[k - 1]) }
}

// The mask has those of the first `ready` lanes that have a partner in `other`.
spec fn is_paired(paired: Mask, row: Row, ready: Int, other: [Id]) -> Bool {
  every k in 0..lanes {
    has_bit(paired, k) == (k < ready and rank(row, k) < other.count_of(row[k]))
  }
}

// The ready lanes come first, and they have all the entries from `at` on that are below the limit.
proof fn ready_lanes(ids: [Id], at: Int, width: Int, limit: Id, ready: Mask) {
  require is_ascending(ids),
    0 <= at < ids.size - lanes,
    0 <= width <= lanes,
    limit <= ids[at + width]
  require every k in 0..lanes { has_bit(ready, k) == (ids[at + k] < limit) }

  spec count = ready.count_ones()

  claim count <= width and (count == 0) == (ready == 0)
  claim every k in 0..lanes { has_bit(ready, k) == (k < count) }
  claim every i in at..ids.size { (i < at + count) == (ids[i] < limit) }
  claim every x: Id {
    if x < limit {
      ids[at..at + width].count_of(x) == ids[at..at + count].count_of(x)
    }
  }
}

// A lane is kept if its repeat adds one to the result's count.
proof fn selects_merge(rule: Rule, row: Row, ready: Int, other: [Id], keep: Mask) {
  require is_ascending(row), is_ascending(other), 0 <= ready <= lanes, is_cancelling(rule)
  require every k in 0..lanes {
    has_bit(keep, k) == (k < ready and adds_one(rule, rank(row, k), other.count_of(row[k])))
  }

  claim rows.selected(row, keep, lanes) == model.kept(rule, row[..ready], other)

  selected_counts(rule, row, other, keep, ready)

  model.is_the_merge(rule, row[..ready], other, rows.selected(row, keep, ready))
}

spec fn adds_one(rule: Rule, rank: Int, partners: Int) -> Bool {
  (rank < partners) == (rule.operator is :intersection) and (rank == 0 or rule.repeats is :counts)
}

proof fn selected_counts(rule: Rule, row: Row, other: [Id], keep: Mask, count: Int) {
  require is_ascending(row), 0 <= count <= lanes, is_cancelling(rule)
  require every k in 0..count {
    has_bit(keep, k) == adds_one(rule, rank(row, k), other.count_of(row[k]))
  }

  decreases count

  spec ids = rows.selected(row, keep, count)

  claim is_ascending(ids) and every i in 0..ids.size { ids[i] <= row[count - 1] }
  claim every x: Id {
    ids.count_of(x) == model.kept_count(rule, row[..count].count_of(x), other.count_of(x))
  }

  if count > 0 { selected_counts(rule, row, other, keep, count - 1) }
}

proof fn mask_merges(
  rule: Rule,
  row: Row,
  ready: Mask,
  starts: Mask,
  other: [Id],
  paired: Mask,
  keep: Mask,
) {
  require is_ascending(row), is_ascending(other), is_cancelling(rule)
  require are_run_starts(starts, row), is_paired(paired, row, ready.count_ones(), other)
  require ready.count_ones() <= lanes,
    every k in 0..lanes { has_bit(ready, k) == (k < ready.count_ones()) }
  require every k in 0..lanes {
    has_bit(keep, k)
      == (has_bit(ready, k)
        and has_bit(paired, k) == (rule.operator is :intersection)
        and (has_bit(starts, k) or rule.repeats is :counts))
  }

  claim rows.selected(row, keep, lanes) == model.kept(rule, row[..ready.count_ones()], other)

  selects_merge(rule, row, ready.count_ones(), other, keep)
}

// If there are as many pairs as `other` has entries, none of those is in excess.
proof fn all_paired(rule: Rule, row: Row, ready: Int, other: [Id], paired: Mask) {
  require is_ascending(row),
    is_ascending(other),
    0 <= ready <= lanes,
    is_paired(paired, row, ready, other)

  claim if paired.count_ones() == other.size { model.excess(rule, row[..ready], other) == [] }

  both = Rule { operator: :intersection, repeats: :counts }
  minus = Rule { operator: :difference, repeats: :counts }
  selects_merge(both, row, ready, other, paired)
  pairs_and_strays(row[..ready], other)
  model.merge_follows_rule(minus, other, row[..ready])
  if paired.count_ones() == other.size and model.has_excess(rule) {
    model.is_the_merge(rule, other, row[..ready], [])
  }
}

proof fn pairs_and_strays(left: [Id], right: [Id]) {
  decreases left.size + right.size

  spec both = Rule { operator: :intersection, repeats: :counts }
  spec minus = Rule { operator: :difference, repeats: :counts }

  claim model.kept(both, left, right).size + model.kept(minus, right, left).size == right.size

  if left.size > 0 { pairs_and_strays(left[1..], right) }
  if right.size > 0 { pairs_and_strays(left, right[1..]) }
  if left.size > 0 and right.size > 0 { pairs_and_strays(left[1..], right[1..]) }
}
