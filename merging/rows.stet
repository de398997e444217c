// Rows of eight identifiers, which stand for vectors, and masks that have a bit for each lane.
//
// Everything here is inlined into a `simd fn`, where each loop becomes a few vector instructions.

part proofs/rows

import ./rules { Id }

pub const lanes = 8

pub type Lane = Int where 0 <= it < lanes
pub type Row = [Id; lanes]
pub type Mask = u8

pub inline fn load(ids: [Id], at: Size) -> Row {
  require at + lanes <= ids.size

  claim result == ids[at..at + lanes]

  row_of(k => ids[at + k])
}

const prefetch_distance = 64

// Each step's loads depend on the last step's comparisons, so the processor can't run ahead to
// start them. Without this, lists that don't fit in the cache merge slower than by two pointers.
pub inline fn fetch_ahead(ids: [Id], at: Size) { ids.prefetch(at + prefetch_distance) }

pub inline fn fetch_block_ahead(ids: [Id], at: Size) {
  fetch_ahead(ids, at)
  ids.prefetch(at + lanes + prefetch_distance)
}

pub inline fn store(edit ids: [Id], at: Int, row: Row) {
  require 0 <= at <= ids.size - lanes

  for k in 0..lanes { ids[at + k] = row[k] }
}

pub inline fn row_of(lane: fn(Lane) -> Id) -> Row {
  var row = [Id(0); lanes]
  for k in 0..lanes { row[k] = lane(k) }
  row
}

pub inline fn mask_of(is_set: fn(Lane) -> Bool) -> Mask {
  claim every k in 0..lanes { has_bit(result, k) == is_set(k) }

  var mask: u32 = 0
  for k in 0..lanes {
    mask |= if is_set(k) { u32(1) << k } else { 0 }
  }

  Mask.wrap(mask)
}

pub inline fn count(is_counted: fn(Lane) -> Bool) -> Int {
  claim 0 <= result <= lanes
  claim if every k in 1..lanes { is_counted(k - 1) or not is_counted(k) } {
    every k in 0..lanes { is_counted(k) == (k < result) }
  }

  claim if every k in 1..lanes { is_counted(k) or not is_counted(k - 1) } {
    every k in 0..lanes { is_counted(k) == (k >= lanes - result) }
  }

  mask = mask_of(is_counted)
  mask.count_ones()
}

// All ones or all zeros, which is what a vector comparison leaves in a lane.
pub inline fn lane_mask(is_true: Bool) -> Id {
  if is_true { ~Id(0) } else { 0 }
}

// The lanes of a sorted row that don't repeat the lane before them. That includes the first.
pub inline fn run_starts(row: Row) -> Mask {
  claim every k in 0..lanes { has_bit(result, k) == (k == 0 or row[k] != row[k - 1]) }

  before = row_of(k => row[max(k - 1, 0)])
  mask_of(k => row[k] != before[k]) | 1
}

// For each lane of a row whose runs begin at `starts`, how many lanes of its run come before it.
pub inline fn ranks(starts: Mask) -> Row {
  claim every k in 0..lanes {
    result[k] == if k == 0 or has_bit(starts, k) { 0 } else { result[k - 1] + 1 }
  }

  row_of(k => ranks_in_runs[starts][k])
}

const ranks_in_runs: [Row; 256] = list_ranks_in_runs()

fn list_ranks_in_runs() -> [Row; 256] {
  var found = [[Id(0); lanes]; 256]
  for starts in 0..256 {
    var rank = 0
    for k in 1..lanes {
      rank = if ((starts >> k) & 1) == 0 { rank + 1 } else { 0 }
      found[starts][k] = Id(rank)
    }
  }

  found
}

// Half a row is the most that AVX2 can shuffle at once.
const half = 4

// Those of the first `count` entries whose bits are set in `keep`, in order.
pub spec fn selected(entries: [Id], keep: Mask, count: Int) -> [Id] {
  require 0 <= count <= entries.size
  claim result.size <= count

  if count == 0 { return [] }
  selected(entries, keep, count - 1)
    + if has_bit(keep, count - 1) { [entries[count - 1]] } else { [] }
}

// Stores the lanes that `keep` names from `ids[at]` on, in order, and returns where they end. It
// may write leftovers after them, up to a whole row.
pub inline fn store_kept(edit ids: [Id], at: Size, row: Row, keep: Mask) -> Size {
  require at + lanes <= ids.size

  claim result == at + keep.count_ones() and result <= at + lanes
  claim ids[..result] == (old ids)[..at] + selected(row, keep, lanes)
  claim every i in at + lanes..ids.size { ids[i] == (old ids)[i] }

  (low, high) = (keep & 0xF, keep >> half)
  proof select_by_halves(row, keep)
  store_half(edit ids, at, [row[0], row[1], row[2], row[3]], low)
  store_half(edit ids, at + low.count_ones(), [row[4], row[5], row[6], row[7]], high)
  at + keep.count_ones()
}

inline fn store_half(edit ids: [Id], at: Size, entries: [Id; half], keep: Mask) {
  require at + half <= ids.size, keep < 16

  claim ids[..at + keep.count_ones()] == (old ids)[..at] + selected(entries, keep, half)
  claim every i in at + half..ids.size { ids[i] == (old ids)[i] }

  proof kept_lanes_select(entries, keep)
  var squeezed = [Id(0); half]
  for k in 0..half { squeezed[k] = entries[Int(kept_lanes[keep][k] & (half - 1))] }
  for k in 0..half { ids[at + k] = squeezed[k] }
}

// For each mask of half a row, the positions of its set bits.
const kept_lanes: [[Id; half]; 16] = list_kept_lanes()

fn list_kept_lanes() -> [[Id; half]; 16] {
  var positions = [[Id(0); half]; 16]
  for mask in 0..16 {
    var count = 0
    for k in 0..half {
      if ((mask >> k) & 1) == 1 {
        positions[mask][count] = Id(k)
        count += 1
      }
    }
  }

  positions
}

// Adds each identifier of a sorted list once.
pub simd fn add_distinct(edit out: List<Id>, ids: [Id]) {
  claim out == old out + ids.deduped()

  start = out.size
  out.extend(ids)
  if ids.is_empty() { return }

  // The copy has the first entry in place, and makes room for the rest.
  edit added = out[start..]
  var at: Size = 1, size: Size = 1
  while at + lanes <= ids.size {
    invariant 1 <= size <= at <= ids.size and added[..size] == ids[..at].deduped()

    (row, before) = (load(ids, at), load(ids, at - 1))
    keep = ~mask_of(k => row[k] == before[k])
    proof select_distinct(ids, at, keep, lanes)
    size = store_kept(edit added, size, row, keep)
    at += lanes
  }

  for i in at..ids.size {
    invariant 1 <= size <= i and added[..size] == ids[..i].deduped()

    added[size] = ids[i]
    size += Int(ids[i] != ids[i - 1])
  }

  out.truncate(start + size)
}

// Drops a sorted list's repeats.
pub simd fn keep_distinct(edit ids: List<Id>) {
  claim ids == (old ids).deduped()

  if ids.size <= lanes { return ids.dedup() }

  // `before` is loaded a step early, since the store may overwrite its first entry.
  var size: Size = 1, at: Size = 1, before = load(ids, 0)
  while at + 2 * lanes <= ids.size {
    invariant ids.size == old ids.size and is_squeezed(ids, size, old ids, at)
    invariant at - 1 + lanes <= ids.size and before == (old ids)[at - 1..at - 1 + lanes]

    row = load(ids, at)
    keep = ~mask_of(k => row[k] == before[k])
    proof select_distinct(old ids, at, keep, lanes)
    before = load(ids, at + lanes - 1)
    size = store_kept(edit ids, size, row, keep)
    at += lanes
  }

  for i in at..ids.size {
    invariant is_squeezed(ids, size, old ids, i)

    id = ids[i]
    ids[size] = id
    size += Int(id != ids[size - 1])
  }

  ids.truncate(size)
}
