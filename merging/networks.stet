// Merges two sorted lists a block at a time, with comparison networks in place of branches.

import ./rows { lanes }
import ./rules { Id, Merged, Repeats, Rule }
import ./skipping

const block = 2 * lanes
const prefetch_distance = 128

pub fn merge(rule: Rule, left: [Id], right: [Id]) -> Merged {
  match (rule.operator, rule.repeats) {
    (:sum, _) | (:union, :once) => interleave(rule, left, right)
    (:union, :counts) => unite_counts(rule, left, right)
    (:intersection | :difference | :comparison, _) => cancel(rule, left, right)
  }
}

// Returns the sum of two lists.
//
// Each pass lays the next 16 entries of one list against those of the other, reversed. The lesser
// of each pair are the 16 smallest of all, and they rise and then fall, as the network needs.
simd fn interleave(rule: Rule, left: [Id], right: [Id]) -> Merged {
  var merged = Merged.with_room(rule, left.size, right.size)
  var i: Size = 0, j: Size = 0
  while i + block <= left.size and j + block <= right.size {
    fetch_ahead(left, i)
    fetch_ahead(left, i + lanes)
    fetch_ahead(right, j)
    fetch_ahead(right, j + lanes)

    (a, b) = (rows.load(left, i), rows.load(left, i + lanes))
    (c, d) = (rows.reversed(rows.load(right, j + lanes)), rows.reversed(rows.load(right, j)))
    (low, high) = rows.sort_bitonic(rows.lesser(a, c), rows.lesser(b, d))
    match rule.repeats {
      :counts => {
        merged.ids.extend(low)
        merged.ids.extend(high)
      }
      :once => {
        add_new(edit merged.ids, low)
        add_new(edit merged.ids, high)
      }
    }

    from_left =
      rows.mask_of(k => a[k] <= c[k]).count_ones() + rows.mask_of(k => b[k] <= d[k]).count_ones()
    i += from_left
    j += block - from_left
  }

  // The last block may have stopped in the middle of a run.
  if rule.repeats is :once and merged.ids.last() is some(last) {
    i += left[i..].partition_point(id => id == last)
    j += right[j..].partition_point(id => id == last)
  }

  skipping.merge_into(rule, left[i..], right[j..], edit merged)
  merged
}

// Each pass's loads depend on the last pass's comparisons, so the processor can't run ahead to
// start them. Without this, lists that don't fit in the cache merge slower than by two pointers.
inline fn fetch_ahead(ids: [Id], at: Size) { ids.prefetch(at + prefetch_distance) }

// Adds the identifiers of a sorted row that `out` doesn't already end with, each once.
inline fn add_new(edit out: List<Id>, row: rows.Row) {
  rows.add_kept(edit out, row, rows.run_starts(row) ^ u8(out.last() == row[0]))
}

// Returns the intersection, the difference or the comparison of two lists.
//
// Each pass compares every lane of one row with every lane of the other, to find the entries that
// pair off. A mask then keeps those that did, or those that didn't.
simd fn cancel(rule: Rule, left: [Id], right: [Id]) -> Merged {
  keeps_paired = rule.operator is :intersection
  has_excess = rule.has_excess()

  var merged = Merged.with_room(rule, left.size, right.size)
  var i: Size = 0, j: Size = 0
  while i + lanes < left.size and j + lanes < right.size {
    fetch_ahead(left, i)
    fetch_ahead(right, j)

    limit = min(left[i + lanes], right[j + lanes])
    (a, b) = (Block.at(left, i, limit), Block.at(right, j, limit))
    if (a.ready | b.ready) == 0 {
      (i, j) = skipping.merge_run(rule, limit, left, i, right, j, edit merged)
      continue
    }

    paired = a.paired_in(right, j)
    keep = if keeps_paired { paired } else { a.ready & ~paired }
    a.add_kept(edit merged.ids, keep, rule.repeats)

    // Pairs have an entry on each side, so this is often known to be empty without a second look.
    if has_excess and paired.count_ones() != b.ready.count_ones() {
      b.add_kept(edit merged.excess, b.ready & ~b.paired_in(left, i), rule.repeats)
    }

    i += a.ready.count_ones()
    j += b.ready.count_ones()
  }

  skipping.merge_into(rule, left[i..], right[j..], edit merged)
  merged
}

// Returns the union of two lists whose repeats are counts: all of the left, merged with the entries
// of the right that don't pair off.
simd fn unite_counts(rule: Rule, left: [Id], right: [Id]) -> Merged {
  var merged = Merged.with_room(rule, left.size, right.size)
  var i: Size = 0, j: Size = 0
  while i + lanes < left.size and j + lanes < right.size {
    fetch_ahead(left, i)
    fetch_ahead(right, j)

    limit = min(left[i + lanes], right[j + lanes])
    (a, b) = (Block.at(left, i, limit), Block.at(right, j, limit))
    if (a.ready | b.ready) == 0 {
      (i, j) = skipping.merge_run(rule, limit, left, i, right, j, edit merged)
      continue
    }

    // The padding and the left lanes that aren't ready sort last, where they're cut off.
    unpaired = b.ready & ~b.paired_in(left, i)
    squeezed = rows.squeeze(b.row, unpaired)
    extra = Id(unpaired.count_ones())
    padded = rows.row_of(k => if Id(k) < extra { squeezed[k] } else { limit })
    (low, high) = rows.sort_bitonic(a.row, rows.reversed(padded))

    end = merged.ids.size + a.ready.count_ones() + unpaired.count_ones()
    merged.ids.extend(low)
    merged.ids.extend(high)
    merged.ids.truncate(end)
    i += a.ready.count_ones()
    j += b.ready.count_ones()
  }

  skipping.merge_into(rule, left[i..], right[j..], edit merged)
  merged
}

// The next row of a list. A pass's limit is the lesser of the two entries just after the rows, and
// a lane is `ready` if it's below that. All the repeats of a ready lane are in the two rows, so a
// run is never split between passes. If no lane is ready, the limit has a run that's longer than a
// row.
type Block { row: rows.Row, ready: rows.Mask, starts: rows.Mask }

inline fn Block.at(ids: [Id], at: Size, limit: Id) -> Block {
  require at + lanes <= ids.size

  row = rows.load(ids, at)
  Block { row, ready: rows.mask_of(k => row[k] < limit), starts: rows.run_starts(row) }
}

// With repeats as one entry, a run's first lane stands for the whole run.
inline fn Block.add_kept(self, edit out: List<Id>, keep: rows.Mask, repeats: Repeats) {
  rows.add_kept(edit out, @row, if repeats is :once { keep & @starts } else { keep })
}

// The ready lanes that have a partner in the other list's row. As in a two-pointer merge, the nth
// repeat of an identifier pairs with its nth repeat there.
inline fn Block.paired_in(self, other: [Id], at: Size) -> rows.Mask {
  require at + lanes <= other.size

  // All ones is -1, so subtracting a comparison counts it.
  var matches = [Id(0); lanes]
  for lane in 0..lanes {
    id = other[at + lane]
    for k in 0..lanes { matches[k] -%= rows.lane_mask(@row[k] == id) }
  }

  ranks = rows.ranks(@starts)
  @ready & rows.mask_of(k => ranks[k] < matches[k])
}
