// Cancels any two lists with an all-pairs network.
//
// Each step compares every lane of one row with every lane of the other, to find the entries that
// pair off. A mask then keeps those that did, or those that didn't.

import ./rows { Mask, Row, lanes }
import ./rules { Id, Merged, Repeats, Rule }
import ./skipping

// The steps write to buffers of this size, so that their loop has no list to grow.
const buffer_size = 128

type Buffer { ids: [Id; buffer_size] = [0; buffer_size], size: Size = 0 }

// Returns the intersection, the difference or the comparison of two lists.
pub fn cancel(rule: Rule, left: [Id], right: [Id], has_excess: Bool) -> Merged {
  var merged = Merged.with_room(rule, left.size, right.size)
  var i: Size = 0, j: Size = 0
  if left.size > lanes and right.size > lanes {
    var kept = Buffer {}, excess = Buffer {}
    while i + lanes < left.size and j + lanes < right.size {
      start = i + j
      (i, j) = fill(rule, has_excess, left, i, right, j, edit kept, edit excess)
      kept.empty_into(edit merged.ids)
      excess.empty_into(edit merged.excess)
      if i + j == start {
        (i, j) = skipping.merge_least_run(rule, left, i, right, j, edit merged)
      }
    }
  }

  skipping.merge_into(rule, left[i..], right[j..], edit merged)
  merged
}

inline fn Buffer.empty_into(edit self, edit out: List<Id>) {
  out.extend(@ids[..@size])
  @size = 0
}

// If the right list is much the shorter, half a row of it usually covers a row of the left.
simd fn fill(
  rule: Rule,
  has_excess: Bool,
  left: [Id],
  i: Size,
  right: [Id],
  j: Size,
  edit kept: Buffer,
  edit excess: Buffer,
) -> (Size, Size) {
  if 5 * right.size <= 2 * left.size {
    steps<4>(rule, has_excess, left, i, right, j, edit kept, edit excess)
  } else {
    steps<lanes>(rule, has_excess, left, i, right, j, edit kept, edit excess)
  }
}

// Goes until a buffer is full, a list is nearly used up or there's a long run, and returns where.
//
// A step's limit is the lesser of the two entries just after the rows, and a lane is ready if it's
// below that. All the repeats of a ready lane are in the two rows, so a run is never split between
// steps. If no lane is ready, the limit has a run that's longer than a row.
inline fn steps<width>(
  rule: Rule,
  has_excess: Bool,
  left: [Id],
  left_start: Size,
  right: [Id],
  right_start: Size,
  edit kept: Buffer,
  edit excess: Buffer,
) -> (Size, Size) {
  flip: Mask = if rule.operator is :intersection { 0 } else { 0xFF }
  repeats_kept: Mask = if rule.repeats is :counts { 0xFF } else { 0 }

  var i = left_start, j = right_start, size = kept.size
  while i + lanes < left.size and j + lanes < right.size and size + lanes <= buffer_size {
    rows.fetch_ahead(left, i)
    rows.fetch_ahead(right, j)

    limit = min(left[i + lanes], right[j + width])
    (a, b) = (rows.load(left, i), rows.load(right, j))
    (a_ready, b_ready) = (rows.mask_of(k => a[k] < limit), rows.mask_of(k => b[k] < limit))
    if (a_ready | b_ready) == 0 { break }

    a_starts = rows.run_starts(a)
    paired = a_ready & paired_in<width>(a, a_starts, right, j)

    // Pairs have an entry on each side, so this is often known to be empty without a second look.
    if has_excess and paired.count_ones() != b_ready.count_ones() {
      if excess.size + lanes > buffer_size { break }

      b_starts = rows.run_starts(b)
      unpaired = b_ready & ~paired_in<lanes>(b, b_starts, left, i) & (b_starts | repeats_kept)
      excess.size = rows.store_kept(edit excess.ids, excess.size, b, unpaired)
    }

    // With repeats as one entry, a run's first lane stands for the whole run.
    size =
      rows.store_kept(edit kept.ids, size, a, a_ready & (paired ^ flip) & (a_starts | repeats_kept))
    i += a_ready.count_ones()
    j += b_ready.count_ones()
  }

  kept.size = size
  (i, j)
}

// The lanes that have a partner among `width` entries of the other list. As in a two-pointer merge,
// the nth repeat of an identifier pairs with its nth repeat there.
inline fn paired_in<width>(row: Row, starts: Mask, other: [Id], at: Size) -> Mask {
  require at + width <= other.size

  // All ones is -1, so adding a comparison takes a partner off the lane's rank in its run.
  var waiting = rows.ranks(starts)
  for lane in 0..width {
    id = other[at + lane]
    for k in 0..lanes { waiting[k] +%= rows.lane_mask(row[k] == id) }
  }

  rows.mask_of(k => Int.wrap(waiting[k]) < 0)
}
