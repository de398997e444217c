// Finds where a list stops being sorted.

import parallel
import ./model { is_ascending }
import ./rows { lanes }

// A longer list is checked on several cores, a stretch of this size at a time.
const stretch_size = 1 << 16

// Returns the position of the first entry that is smaller than the one before it.
pub fn first_misplaced(ids: [u64]) -> Size? {
  claim (result is none) == every i in 1..ids.size { ids[i - 1] <= ids[i] }
  claim if result is some(position) {
    0 < position < ids.size and ids[position] < ids[position - 1]
  }

  claim if result is some(position) {
    every i in 1..position { ids[i - 1] <= ids[i] }
  }

  var at: Size = 1
  if ids.size > 2 * stretch_size {
    in_order = parallel.filled_by((ids.size - 1) / stretch_size, stretch => {
      is_in_order(ids, 1 + stretch * stretch_size, 1 + (stretch + 1) * stretch_size)
    })

    for is_sorted in in_order {
      invariant every i in 1..at { ids[i - 1] <= ids[i] }

      if not is_sorted { break }
      at += stretch_size
    }
  }

  // What's left starts with a stretch that has a misplaced entry, or is short.
  end = min(at + 2 * stretch_size, ids.size)
  if is_in_order(ids, at, end) { return none }
  for i in at..end {
    if ids[i] < ids[i - 1] { return i }
  }

  none
}

// The same for `checked + batch`, where `checked` is known to be sorted, so only its last entry is
// read.
pub fn first_misplaced_after(checked: [u64], batch: [u64]) -> Size? {
  spec ids = checked + batch

  proved require is_ascending(checked)
  claim (result is none) == is_ascending(ids)
  claim if result is some(position) {
    0 < position < ids.size and ids[position] < ids[position - 1] and is_ascending(ids[..position])
  }

  if checked.last() is some(last) and batch.first() is some(first) and first < last {
    return checked.size
  }

  checked.size + try first_misplaced(batch)
}

// This has no early exit, so that it's vectorized.
simd fn is_in_order(ids: [u64], start: Size, end: Size) -> Bool {
  require 1 <= start, end <= ids.size

  claim result == every i in start..end { ids[i - 1] <= ids[i] }

  var drops = [u64(0); lanes], at = start
  while at + lanes <= end {
    invariant (every k in 0..lanes { drops[k] == 0 })
      == every i in start..at { ids[i - 1] <= ids[i] }

    for k in 0..lanes {
      drops[k] = if ids[at + k] < ids[at + k - 1] { 1 } else { drops[k] }
    }

    at += lanes
  }

  for i in at..end {
    if ids[i] < ids[i - 1] { return false }
  }

  drops.all(drop => drop == 0)
}
