// Rows of eight identifiers, which stand for vectors, and masks that have a bit for each lane.
//
// Everything here is inlined into a `simd fn`, where each loop becomes a few vector instructions.

import ./rules { Id }

pub const lanes = 8

pub type Lane = Int where 0 <= it < lanes
pub type Row = [Id; lanes]
pub type Mask = u8

pub inline fn load(ids: [Id], at: Size) -> Row {
  require at + lanes <= ids.size

  row_of(k => ids[at + k])
}

const prefetch_distance = 64

// Each step's loads depend on the last step's comparisons, so the processor can't run ahead to
// start them. Without this, lists that don't fit in the cache merge slower than by two pointers.
pub inline fn fetch_ahead(ids: [Id], at: Size) { ids.prefetch(at + prefetch_distance) }

pub inline fn fetch_block_ahead(ids: [Id], at: Size) {
  fetch_ahead(ids, at)
  ids.prefetch(at + lanes + prefetch_distance)
}

pub inline fn store(edit ids: [Id], at: Int, row: Row) {
  require 0 <= at <= ids.size - lanes

  for k in 0..lanes { ids[at + k] = row[k] }
}

pub inline fn row_of(lane: fn(Lane) -> Id) -> Row {
  var row = [Id(0); lanes]
  for k in 0..lanes { row[k] = lane(k) }
  row
}

pub inline fn mask_of(is_set: fn(Lane) -> Bool) -> Mask {
  var mask: u32 = 0
  for k in 0..lanes {
    mask |= if is_set(k) { u32(1) << k } else { 0 }
  }

  Mask.wrap(mask)
}

pub inline fn count(is_counted: fn(Lane) -> Bool) -> Int { mask_of(is_counted).count_ones() }

// All ones or all zeros, which is what a vector comparison leaves in a lane.
pub inline fn lane_mask(is_true: Bool) -> Id {
  if is_true { ~Id(0) } else { 0 }
}

// The lanes of a sorted row that don't repeat the lane before them. That includes the first.
pub inline fn run_starts(row: Row) -> Mask {
  before = row_of(k => row[max(k - 1, 0)])
  mask_of(k => row[k] != before[k]) | 1
}

// For each lane of a row whose runs begin at `starts`, how many lanes of its run come before it.
pub inline fn ranks(starts: Mask) -> Row { row_of(k => ranks_in_runs[starts][k]) }

const ranks_in_runs: [[u8; lanes]; 256] = list_ranks_in_runs()

fn list_ranks_in_runs() -> [[u8; lanes]; 256] {
  var found = [[u8(0); lanes]; 256]
  for starts in 0..256 {
    for k in 1..lanes {
      if ((starts >> k) & 1) == 0 { found[starts][k] = found[starts][k - 1] + 1 }
    }
  }

  found
}

// Moves the lanes that `keep` names to the front, in order. The other lanes hold leftovers.
pub inline fn squeeze(row: Row, keep: Mask) -> Row {
  row_of(k => row[Int(kept_lanes[keep][k] & (lanes - 1))])
}

// Adds the lanes that `keep` names. It stores a whole row, so reserve a row more than will be kept.
pub inline fn add_kept(edit out: List<Id>, row: Row, keep: Mask) {
  end = out.size + keep.count_ones()
  out.extend(squeeze(row, keep))
  out.truncate(end)
}

// For each mask, the positions of its set bits.
const kept_lanes: [[u32; lanes]; 256] = list_kept_lanes()

fn list_kept_lanes() -> [[u32; lanes]; 256] {
  var positions = [[u32(0); lanes]; 256]
  for mask in 0..256 {
    var count = 0
    for k in 0..lanes {
      if ((mask >> k) & 1) == 1 {
        positions[mask][count] = u32(k)
        count += 1
      }
    }
  }

  positions
}

// Adds each identifier of a sorted list once.
pub simd fn add_distinct(edit out: List<Id>, ids: [Id]) {
  out.push(ids.first() else return)

  var at: Size = 1
  while at + lanes <= ids.size {
    (row, before) = (load(ids, at), load(ids, at - 1))
    add_kept(edit out, row, mask_of(k => row[k] != before[k]))
    at += lanes
  }

  for i in at..ids.size {
    if ids[i] != ids[i - 1] { out.push(ids[i]) }
  }
}

// Drops a sorted list's repeats.
pub simd fn keep_distinct(edit ids: List<Id>) {
  if ids.size <= lanes { return ids.dedup() }

  // Each row is loaded before the last one's store can overwrite the entry that precedes it.
  var size: Size = 1, at: Size = 1, before = load(ids, 0)
  while at + 2 * lanes <= ids.size {
    row = load(ids, at)
    keep = mask_of(k => row[k] != before[k])
    before = load(ids, at + lanes - 1)
    store(edit ids, size, squeeze(row, keep))
    size += keep.count_ones()
    at += lanes
  }

  for i in at..ids.size {
    id = ids[i]
    ids[size] = id
    size += Int(id != ids[size - 1])
  }

  ids.truncate(size)
}
