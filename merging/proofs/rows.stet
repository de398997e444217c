// Lemmas about masks, and the lanes that they keep.

part of rows

// The first `size` entries are the distinct ones of `original[..at]`, and the rest are untouched.
spec fn is_squeezed(ids: [Id], size: Int, original: [Id], at: Int) -> Bool {
  1 <= size <= at <= ids.size == original.size
    and ids[..size] == original[..at].deduped()
    and every i in at..ids.size { ids[i] == original[i] }
}

proof fn kept_lanes_select(entries: [Id; half], keep: Mask) {
  require keep < 16

  claim selected(entries, keep, half).size == keep.count_ones()
  claim every k in 0..keep.count_ones() {
    selected(entries, keep, half)[k] == entries[Int(kept_lanes[keep][k] & (half - 1))]
  }
}

proof fn select_by_halves(row: Row, keep: Mask) {
  claim keep.count_ones() == (keep & 0xF).count_ones() + (keep >> half).count_ones()
  claim selected(row, keep, lanes)
    == selected([row[0], row[1], row[2], row[3]], keep & 0xF, half)
      + selected([row[4], row[5], row[6], row[7]], keep >> half, half)

  prove every k in 0..half {
    has_bit(keep & 0xF, k) == has_bit(keep, k)
      and has_bit(keep >> half, k) == has_bit(keep, half + k)
  }
}

// Keeping the lanes that differ from the one before drops the repeats.
proof fn select_distinct(ids: [Id], at: Int, keep: Mask, count: Int) {
  require 0 < at <= ids.size - lanes, 0 <= count <= lanes
  require every k in 0..lanes { has_bit(keep, k) == (ids[at + k] != ids[at + k - 1]) }
  decreases count

  claim ids[..at + count].deduped()
    == ids[..at].deduped() + selected(ids[at..at + lanes], keep, count)

  if count > 0 { select_distinct(ids, at, keep, count - 1) }
}

// If a mask's set bits are its lowest, their number is where they end.
pub proof fn ones_come_first(mask: u32) {
  require every k in 1..32 { has_bit(mask, k - 1) or not has_bit(mask, k) }

  claim every k in 0..32 { has_bit(mask, k) == (k < mask.count_ones()) }
  claim mask.count_ones() <= 32
}

pub proof fn count_of_selected(row: Row, keep: Mask) {
  claim selected(row, keep, lanes).size == keep.count_ones()
}

pub proof fn lanes_in_one_stretch(mask: Mask) {
  claim if every k in 1..lanes { has_bit(mask, k) or not has_bit(mask, k - 1) } {
    every k in 0..lanes { has_bit(mask, k) == (k >= lanes - mask.count_ones()) }
  }

  claim mask.count_ones() <= lanes
  claim if every k in 1..lanes { has_bit(mask, k - 1) or not has_bit(mask, k) } {
    every k in 0..lanes { has_bit(mask, k) == (k < mask.count_ones()) }
  }
}
