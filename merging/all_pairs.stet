// Cancels any two lists with an all-pairs network.
//
// Each step compares every lane of one row with every lane of the other, to find the entries that
// pair off. A mask then keeps those that did, or those that didn't.

part proofs/all_pairs

import ./model { is_ascending }
import ./rows { Mask, Row, lanes }
import ./rules { Id, Merged, Repeats, Rule }
import ./skipping

// The steps write to buffers of this size, so that their loop has no list to grow.
const buffer_size = 128

type Buffer { ids: [Id; buffer_size] = [0; buffer_size], size: Size = 0 } where size <= buffer_size

// Returns the intersection, the difference or the comparison of two lists.
pub fn cancel(rule: Rule, left: [Id], right: [Id]) -> Merged {
  proved require is_ascending(left), is_ascending(right), is_cancelling(rule)
  claim model.is_merge(result, rule, left, right)

  pair_off(rule, left, right, wants_excess: true)
}

// Returns the entries of `left` that have no partner, and saves the work of finding those of
// `right`.
pub fn unpaired_in(left: [Id], right: [Id]) -> List<Id> {
  proved require is_ascending(left), is_ascending(right)
  claim result == model.kept(Rule { operator: :difference, repeats: :counts }, left, right)

  pair_off(Rule { operator: :difference, repeats: :counts }, left, right, wants_excess: false).ids
}

// An excess that isn't wanted is left incomplete.
fn pair_off(rule: Rule, left: [Id], right: [Id], wants_excess: Bool) -> Merged {
  proved require is_ascending(left), is_ascending(right), is_cancelling(rule)
  claim result.ids == model.kept(rule, left, right)
  claim if wants_excess { result.excess == model.excess(rule, left, right) }

  var merged = Merged.with_room(rule, left.size, right.size)
  var i: Size = 0, j: Size = 0
  if left.size > lanes and right.size > lanes {
    var kept = Buffer {}, excess = Buffer {}
    while i + lanes < left.size and j + lanes < right.size {
      invariant i <= left.size and j <= right.size and kept.size == 0 and excess.size == 0
      invariant merged.ids + model.kept(rule, left[i..], right[j..])
        == model.kept(rule, left, right)

      decreases left.size - i + right.size - j

      start = i + j
      (i, j) = fill(rule, wants_excess, left, i, right, j, edit kept, edit excess)
      kept.empty_into(edit merged.ids)
      excess.empty_into(edit merged.excess)
      if i + j == start {
        (i, j) = skipping.merge_least_run(rule, left, i, right, j, edit merged)
      }
    }
  }

  skipping.merge_into(rule, left[i..], right[j..], edit merged)
  merged
}

pub spec fn is_cancelling(rule: Rule) -> Bool {
  rule.operator is :intersection | :difference | :comparison
}

inline fn Buffer.empty_into(edit self, edit out: List<Id>) {
  claim @size == 0 and out == old out + (old self).entries()

  out.extend(@ids[..@size])
  @size = 0
}

// If the right list is much the shorter, half a row of it usually covers a row of the left.
simd fn fill(
  rule: Rule,
  wants_excess: Bool,
  left: [Id],
  i: Size,
  right: [Id],
  j: Size,
  edit kept: Buffer,
  edit excess: Buffer,
) -> (Size, Size) {
  require i <= left.size, j <= right.size
  proved require is_ascending(left), is_ascending(right), is_cancelling(rule)

  claim i <= result.0 <= left.size and j <= result.1 <= right.size
  claim kept.entries() + model.kept(rule, left[result.0..], right[result.1..])
    == (old kept).entries() + model.kept(rule, left[i..], right[j..])
  claim if wants_excess {
    excess.entries() + model.excess(rule, left[result.0..], right[result.1..])
      == (old excess).entries() + model.excess(rule, left[i..], right[j..])
  }

  if 5 * right.size <= 2 * left.size {
    steps<4>(rule, wants_excess, left, i, right, j, edit kept, edit excess)
  } else {
    steps<lanes>(rule, wants_excess, left, i, right, j, edit kept, edit excess)
  }
}

// Goes until a buffer is full, a list is nearly used up or there's a long run, and returns where.
//
// A step's limit is the lesser of the two entries just after the rows, and a lane is ready if it's
// below that. All the repeats of a ready lane are in the two rows, so a run is never split between
// steps. If no lane is ready, the limit has a run that's longer than a row.
inline fn steps<width>(
  rule: Rule,
  wants_excess: Bool,
  left: [Id],
  left_start: Size,
  right: [Id],
  right_start: Size,
  edit kept: Buffer,
  edit excess: Buffer,
) -> (Size, Size) {
  require left_start <= left.size, right_start <= right.size
  proved require is_ascending(left), is_ascending(right), is_cancelling(rule)

  spec all_kept = (old kept).entries() + model.kept(rule, left[left_start..], right[right_start..])
  spec all_excess =
    (old excess).entries() + model.excess(rule, left[left_start..], right[right_start..])

  claim left_start <= result.0 <= left.size and right_start <= result.1 <= right.size
  claim kept.entries() + model.kept(rule, left[result.0..], right[result.1..]) == all_kept
  claim if wants_excess {
    excess.entries() + model.excess(rule, left[result.0..], right[result.1..]) == all_excess
  }

  finds_excess = wants_excess and rule.has_excess()
  flip: Mask = if rule.operator is :intersection { 0 } else { 0xFF }
  repeats_kept: Mask = if rule.repeats is :counts { 0xFF } else { 0 }

  var i = left_start, j = right_start, size = kept.size
  while i + lanes < left.size and j + lanes < right.size and size + lanes <= buffer_size {
    // What's in the buffers, and the merge of what's left, make up the whole.
    invariant kept.ids[..size] + model.kept(rule, left[i..], right[j..]) == all_kept
      and if wants_excess {
        excess.entries() + model.excess(rule, left[i..], right[j..]) == all_excess
      }

    decreases left.size - i + right.size - j

    rows.fetch_ahead(left, i)
    rows.fetch_ahead(right, j)

    limit = min(left[i + lanes], right[j + width])
    (a, b) = (rows.load(left, i), rows.load(right, j))
    (a_ready, b_ready) = (rows.mask_of(k => a[k] < limit), rows.mask_of(k => b[k] < limit))
    if (a_ready | b_ready) == 0 { break }

    spec left_part = left[i..i + a_ready.count_ones()]
    spec right_part = right[j..j + b_ready.count_ones()]
    proof {
      ready_lanes(left, i, lanes, limit, a_ready)
      ready_lanes(right, j, width, limit, b_ready)
      model.merge_next(rule, left, i, i + left_part.size, right, j, j + right_part.size)
    }

    a_starts = rows.run_starts(a)
    paired = a_ready & paired_in<width>(a, a_starts, right, j)
    proof {
      prove is_paired(paired, a, left_part.size, right_part)
      all_paired(rule, a, left_part.size, right_part, paired)
      mask_merges(
        rule,
        a,
        a_ready,
        a_starts,
        right_part,
        paired,
        a_ready & (paired ^ flip) & (a_starts | repeats_kept),
      )
    }

    // Pairs have an entry on each side, so this is often known to be empty without a second look.
    if finds_excess and paired.count_ones() != b_ready.count_ones() {
      if excess.size + lanes > buffer_size { break }

      b_starts = rows.run_starts(b)
      b_paired = b_ready & paired_in<lanes>(b, b_starts, left, i)
      unpaired = b_ready & ~b_paired & (b_starts | repeats_kept)
      proof {
        prove is_paired(b_paired, b, right_part.size, left_part)
        mask_merges(rule, b, b_ready, b_starts, left_part, b_paired, unpaired)
      }

      excess.size = rows.store_kept(edit excess.ids, excess.size, b, unpaired)
    }

    // With repeats as one entry, a run's first lane stands for the whole run.
    size =
      rows.store_kept(edit kept.ids, size, a, a_ready & (paired ^ flip) & (a_starts | repeats_kept))
    i += a_ready.count_ones()
    j += b_ready.count_ones()
  }

  kept.size = size
  (i, j)
}

// The lanes that have a partner among `width` entries of the other list. As in a two-pointer merge,
// the nth repeat of an identifier pairs with its nth repeat there.
inline fn paired_in<width>(row: Row, starts: Mask, other: [Id], at: Size) -> Mask {
  require at + width <= other.size

  proved require is_ascending(row), are_run_starts(starts, row)
  claim every k in 0..lanes {
    has_bit(result, k) == (rank(row, k) < other[at..at + width].count_of(row[k]))
  }

  // All ones is -1, so adding a comparison takes a partner off the lane's rank in its run.
  var waiting = rows.ranks(starts)
  for lane in 0..width {
    invariant every k in 0..lanes {
      Int.wrap(waiting[k]) == rank(row, k) - other[at..at + lane].count_of(row[k])
    }

    id = other[at + lane]
    for k in 0..lanes { waiting[k] +%= rows.lane_mask(row[k] == id) }
  }

  rows.mask_of(k => Int.wrap(waiting[k]) < 0)
}
