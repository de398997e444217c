// Merges two sorted lists by searching past the stretches that only one of them has. A short list
// of m entries and a long one of n take about m log(n / m) comparisons.
//
// A "run" is all the repeats of one identifier in a list.

import masks
import ./model { adds_merge, advances, copies, excess, is_ascending, is_merge, kept, weighed }
import ./rows
import ./rules { Id, Merged, Repeats, Rule }

// A search ends by comparing this many entries at once, which has no branches to mispredict.
const window = 32

// Skipping wins once one list is about this many times as long as the other. The break-even point
// that bench/methods.stet finds is between 8 and 64, by operator and by processor.
const far_shorter = 16

pub fn is_worthwhile(left_size: Size, right_size: Size) -> Bool {
  min(left_size, right_size) * far_shorter <= max(left_size, right_size)
}

pub fn merge(rule: Rule, left: [Id], right: [Id]) -> Merged {
  proved require is_ascending(left), is_ascending(right)
  claim is_merge(result, rule, left, right)

  var merged = Merged.with_room(rule, left.size, right.size)
  merge_into(rule, left, right, edit merged)
  merged
}

// Adds the result to `merged`.
pub simd fn merge_into(rule: Rule, left: [Id], right: [Id], edit merged: Merged) {
  proved require is_ascending(left), is_ascending(right)
  claim adds_merge(old merged, merged, rule, left, right)

  kept_of_a_pair = rule.kept(1, 1)
  var i: Size = 0, j: Size = 0
  while i < left.size and j < right.size {
    invariant advances(old merged, merged, rule, left, right, left[i..], right[j..])
    decreases left.size - i + right.size - j

    (a, b) = (left[i], right[j])
    if a < b {
      end = skip_from(left, i, id => id < b)
      proof model.merge_next(rule, left, i, end, right, j, j)
      add_left_only(rule, left[i..end], edit merged)
      i = end
    } else if b < a {
      end = skip_from(right, j, id => id < a)
      proof model.merge_next(rule, left, i, i, right, j, end)
      add_right_only(rule, right[j..end], edit merged)
      j = end
    } else if left.get(i + 1) != a and right.get(j + 1) != a {
      proof model.merge_next(rule, left, i, i + 1, right, j, j + 1)

      spec before = merged.ids
      for _ in 0..kept_of_a_pair { merged.ids.push(a) }
      prove merged.ids == before + copies(kept_of_a_pair, a)
      i += 1
      j += 1
    } else {
      (i, j) = merge_run(rule, a, left, i, right, j, edit merged)
    }
  }

  add_left_only(rule, left[i..], edit merged)
  add_right_only(rule, right[j..], edit merged)
}

// Merges the runs of the lesser of `left[i]` and `right[j]`, and returns the positions after them.
pub simd fn merge_least_run(
  rule: Rule,
  left: [Id],
  i: Size,
  right: [Id],
  j: Size,
  edit merged: Merged,
) -> (Size, Size) {
  require i < left.size, j < right.size
  proved require is_ascending(left), is_ascending(right)

  claim i <= result.0 <= left.size and j <= result.1 <= right.size and i + j < result.0 + result.1
  claim advances(
    old merged,
    merged,
    rule,
    left[i..],
    right[j..],
    left[result.0..],
    right[result.1..],
  )

  merge_run(rule, min(left[i], right[j]), left, i, right, j, edit merged)
}

// Merges the runs of `id` that start at `left[i]` and `right[j]`, of which one may be empty, and
// returns the positions after them.
inline fn merge_run(
  rule: Rule,
  id: Id,
  left: [Id],
  i: Size,
  right: [Id],
  j: Size,
  edit merged: Merged,
) -> (Size, Size) {
  require i < left.size, j < right.size

  proved require is_ascending(left), is_ascending(right), id == min(left[i], right[j])

  claim i <= result.0 <= left.size and j <= result.1 <= right.size and i + j < result.0 + result.1
  claim advances(
    old merged,
    merged,
    rule,
    left[i..],
    right[j..],
    left[result.0..],
    right[result.1..],
  )

  (left_end, right_end) = (end_of_run(left, i, id), end_of_run(right, j, id))
  proof {
    model.merge_next(rule, left, i, left_end, right, j, right_end)
    model.merge_of_runs(rule, id, left[i..left_end], right[j..right_end])
    model.merge_of_runs(rule, id, right[j..right_end], left[i..left_end])
  }

  merged.ids.grow_by(rule.kept(left_end - i, right_end - j), id)
  merged.excess.grow_by(rule.excess(left_end - i, right_end - j), id)
  (left_end, right_end)
}

pub inline fn end_of_run(ids: [Id], start: Size, id: Id) -> Size {
  require start < ids.size

  proved require is_ascending(ids), id <= ids[start]

  claim start <= result <= ids.size
  claim every k in start..ids.size { (k < result) == (ids[k] == id) }

  if ids[start] == id { skip_from(ids, start, next => next == id) } else { start }
}

// Returns the first position after `start` whose entry isn't skipped, or the list's size. The
// entries that are skipped have to come before the others.
pub inline fn skip_from(ids: [Id], start: Size, is_skipped: fn(Id) -> Bool) -> Size {
  require start < ids.size

  proved require every j in start + 1..ids.size {
    every i in start + 1..j { is_skipped(ids[i]) or not is_skipped(ids[j]) }
  }

  claim start < result <= ids.size
  claim every k in start + 1..ids.size { (k < result) == is_skipped(ids[k]) }

  // In the shorter list, this is nearly always the answer.
  var low = start + 1
  if low == ids.size or not is_skipped(ids[low]) { return low }

  // Double the stride until it overshoots, and then halve it until one window is left.
  var stride: Size = window
  while stride <= ids.size - low and is_skipped(ids[low + stride - 1]) {
    low += stride
    stride *= 2
  }

  while stride > window {
    invariant start < low <= ids.size and every k in start + 1..low { is_skipped(ids[k]) }
    invariant is_stride(stride)
    invariant every k in low + stride - 1..ids.size { not is_skipped(ids[k]) }

    stride /= 2
    if stride <= ids.size - low { low += stride * Int(is_skipped(ids[low + stride - 1])) }
  }

  if window > ids.size - low { return low + ids[low..].partition_point(is_skipped) }
  skipped = masks.bitmask_x32(k => is_skipped(ids[low + k]))
  proof rows.ones_come_first(skipped)
  low + skipped.count_ones()
}

// A window, doubled any number of times.
spec fn is_stride(size: Int) -> Bool {
  size == window or (size > window and size % 2 == 0 and is_stride(size / 2))
}

inline fn add_left_only(rule: Rule, stretch: [Id], edit merged: Merged) {
  proved require is_ascending(stretch)
  claim adds_merge(old merged, merged, rule, stretch, [])

  proof model.merge_with_nothing(rule, stretch)
  if rule.kept(1, 0) > 0 { add_stretch(rule.repeats, stretch, edit merged.ids) }
}

inline fn add_right_only(rule: Rule, stretch: [Id], edit merged: Merged) {
  proved require is_ascending(stretch)
  claim adds_merge(old merged, merged, rule, [], stretch)

  proof model.merge_with_nothing(rule, stretch)
  if rule.kept(0, 1) > 0 { add_stretch(rule.repeats, stretch, edit merged.ids) }
  if rule.excess(0, 1) > 0 { add_stretch(rule.repeats, stretch, edit merged.excess) }
}

pub inline fn add_stretch(repeats: Repeats, stretch: [Id], edit out: List<Id>) {
  claim out == old out + weighed(repeats, stretch)

  match repeats {
    :counts => out.extend(stretch)
    :once => rows.add_distinct(edit out, stretch)
  }
}
