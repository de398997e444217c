// Merges two sorted lists a block at a time, with comparison networks in place of branches.

import ./adding
import ./lockstep
import ./rows { lanes }
import ./rules { Id, Merged, Repeats, Rule }
import ./skipping
import ./spreading

pub fn merge(rule: Rule, left: [Id], right: [Id]) -> Merged {
  is_left_long = left.size >= right.size
  (long, short) = if is_left_long { (left, right) } else { (right, left) }
  match rule.operator {
    :union => if unite_by_strands(rule, long, short) is some(merged) { return merged }
    :difference | :comparison => {
      var compared = compare_near_copies(rule.repeats, long, short)
      if edit compared is some(merged) {
        if not is_left_long { swap(edit merged.ids, edit merged.excess) }
        return Merged {
          ids: merged.ids.take(),
          excess: if rule.has_excess() { merged.excess.take() } else { [] },
        }
      }
    }
    :sum | :intersection => {}
  }

  merge_by_blocks(rule, left, right)
}

fn compare_near_copies(repeats: Repeats, long: [Id], short: [Id]) -> Merged? {
  rule = Rule { operator: :comparison, repeats }
  lockstep.compare(repeats, long, short, (a, b, edit merged) => merge_rest(rule, a, b, edit merged))
}

fn unite_by_strands(rule: Rule, long: [Id], short: [Id]) -> Merged? {
  if compare_near_copies(rule.repeats, long, short) is some(compared) {
    return add_unpaired(rule.repeats, long, compared.excess)
  }

  spreading.unite(
    rule.repeats,
    long,
    short,
    (a, b, edit merged) => merge_rest(rule, a, b, edit merged),
  )
}

// Adds the result of what a strand left, which is usually a few entries.
fn merge_rest(rule: Rule, left: [Id], right: [Id], edit merged: Merged) {
  if min(left.size, right.size) < 4 * lanes or skipping.is_worthwhile(left.size, right.size) {
    return skipping.merge_into(rule, left, right, edit merged)
  }

  rest = merge_by_blocks(rule, left, right)
  merged.ids.extend(rest.ids)
  merged.excess.extend(rest.excess)
}

fn merge_by_blocks(rule: Rule, left: [Id], right: [Id]) -> Merged {
  match (rule.operator, rule.repeats) {
    (:sum, _) | (:union, :once) => add(rule.repeats, left, right)
    (:union, :counts) => {
      (long, short) = if left.size >= right.size { (left, right) } else { (right, left) }
      unpaired = cancel(Rule { operator: :difference, repeats: :counts }, short, long, false).ids
      add_unpaired(:counts, long, unpaired)
    }
    (:intersection | :difference | :comparison, _) => cancel(rule, left, right, rule.has_excess())
  }
}

fn add(repeats: Repeats, left: [Id], right: [Id]) -> Merged {
  var ids = List.filled(left.size + right.size, Id(0))
  adding.add(adding.two_lists, [left, right], edit ids)
  if repeats is :once { rows.keep_distinct(edit ids) }
  Merged { ids }
}

// A union is the longer list, plus the entries of the shorter that don't pair off.
fn add_unpaired(repeats: Repeats, long: [Id], unpaired: [Id]) -> Merged {
  if skipping.is_worthwhile(long.size, unpaired.size) {
    skipping.merge(Rule { operator: :sum, repeats }, long, unpaired)
  } else {
    add(repeats, long, unpaired)
  }
}

// Returns the intersection, the difference or the comparison of two lists.
//
// Each pass compares every lane of one row with every lane of the other, to find the entries that
// pair off. A mask then keeps those that did, or those that didn't.
simd fn cancel(rule: Rule, left: [Id], right: [Id], has_excess: Bool) -> Merged {
  keeps_paired = rule.operator is :intersection

  var merged = Merged.with_room(rule, left.size, right.size)
  var i: Size = 0, j: Size = 0
  while i + lanes < left.size and j + lanes < right.size {
    rows.fetch_ahead(left, i)
    rows.fetch_ahead(right, j)

    limit = min(left[i + lanes], right[j + lanes])
    (a, b) = (Block.at(left, i, limit), Block.at(right, j, limit))
    if (a.ready | b.ready) == 0 {
      (i, j) = skipping.merge_run(rule, limit, left, i, right, j, edit merged)
      continue
    }

    paired = a.paired_in(right, j)
    keep = if keeps_paired { paired } else { a.ready & ~paired }
    a.add_kept(edit merged.ids, keep, rule.repeats)

    // Pairs have an entry on each side, so this is often known to be empty without a second look.
    if has_excess and paired.count_ones() != b.ready.count_ones() {
      b.add_kept(edit merged.excess, b.ready & ~b.paired_in(left, i), rule.repeats)
    }

    i += a.ready.count_ones()
    j += b.ready.count_ones()
  }

  skipping.merge_into(rule, left[i..], right[j..], edit merged)
  merged
}

// The next row of a list. A pass's limit is the lesser of the two entries just after the rows, and
// a lane is `ready` if it's below that. All the repeats of a ready lane are in the two rows, so a
// run is never split between passes. If no lane is ready, the limit has a run that's longer than a
// row.
type Block { row: rows.Row, ready: rows.Mask, starts: rows.Mask }

inline fn Block.at(ids: [Id], at: Size, limit: Id) -> Block {
  require at + lanes <= ids.size

  row = rows.load(ids, at)
  Block { row, ready: rows.mask_of(k => row[k] < limit), starts: rows.run_starts(row) }
}

// With repeats as one entry, a run's first lane stands for the whole run.
inline fn Block.add_kept(self, edit out: List<Id>, keep: rows.Mask, repeats: Repeats) {
  rows.add_kept(edit out, @row, if repeats is :once { keep & @starts } else { keep })
}

// The ready lanes that have a partner in the other list's row. As in a two-pointer merge, the nth
// repeat of an identifier pairs with its nth repeat there.
inline fn Block.paired_in(self, other: [Id], at: Size) -> rows.Mask {
  require at + lanes <= other.size

  // All ones is -1, so subtracting a comparison counts it.
  var matches = [Id(0); lanes]
  for lane in 0..lanes {
    id = other[at + lane]
    for k in 0..lanes { matches[k] -%= rows.lane_mask(@row[k] == id) }
  }

  ranks = rows.ranks(@starts)
  @ready & rows.mask_of(k => ranks[k] < matches[k])
}
