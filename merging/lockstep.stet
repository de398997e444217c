// Cancels two lists of which the shorter is nearly a copy of the longer, with some entries missing.
//
// Such lists pair off in long stretches, so only two diagonals of the all-pairs network are needed.
// The first diagonal's mask squeezes out the pairs up to a missing entry, and the second's those
// from there up to the next. A "stray" is an entry of the shorter list that has no partner.

import ./rows { lanes }
import ./rules { Id, Merged, Repeats }
import ./strands { Strand }

const block = 2 * lanes

// A list that's shorter than this doesn't repay the searches that cut it into strands.
const least_size = 64

// Strays are slow, so a strand gives up once about one in this many entries has been one.
const entries_per_stray = 32

// Returns the entries that only `long` has, with those that only `short` has as the excess, or none
// if `short` doesn't look like a near copy. `merge_rest` adds what comes of any parts that are
// left.
pub inline fn compare(
  repeats: Repeats,
  long: [Id],
  whole_short: [Id],
  merge_rest: fn([Id], [Id], edit Merged),
) -> Merged? {
  if whole_short.size < least_size or 5 * whole_short.size < 3 * long.size { return none }

  // With these strays left out of the strands, `long[0]` is either paired or in no strand.
  early = if whole_short[0] < long[0] { whole_short.partition_point(id => id < long[0]) } else { 0 }
  short = whole_short[early..]
  if short.size < least_size { return none }

  starts = strands.cut(long, short, (a, b) => max(a - b, 0) + stray_room(b), 2)
  if not looks_like_a_copy(starts, long, short) { return none }

  var stops = copy starts, kept = List.filled(starts[strands.count - 1].out.end + 2, Id(0))
  var strays = List.filled(strands.count, List<Id>())
  take_turns(repeats, long, short, edit stops, edit kept, edit strays)

  var merged = Merged {}
  merged.ids.reserve_exact(starts[0].long.at + kept.size + block)
  if starts[0].long.at + early > 0 {
    merge_rest(long[..starts[0].long.at], whole_short[..early], edit merged)
  }

  for s, start in starts {
    merged.ids.extend(start.own(short, kept[start.out.at..stops[s].out.at]))
    merged.excess.extend(start.own(short, strays[s]))
    (long_rest, short_rest) = start.rest(stops[s], repeats, long, short)
    if long_rest.size + short_rest.size > 0 { merge_rest(long_rest, short_rest, edit merged) }
  }

  merged
}

fn stray_room(short_size: Size) -> Size { short_size / entries_per_stray + 4 }

// The strands' first entries double as a sample.
fn looks_like_a_copy(starts: [Strand], long: [Id], short: [Id]) -> Bool {
  var paired = 0
  for strand in starts {
    // Long runs are better skipped.
    first = short[strand.short.at]
    if short.get(strand.short.at + lanes) == first { return false }
    paired += Int(long.get(strand.long.at) == first)
  }

  paired >= strands.count - 1
}

// Stops when only one strand is left, which the other methods finish sooner.
fn take_turns(
  repeats: Repeats,
  long: [Id],
  short: [Id],
  edit going: [Strand],
  edit kept: [Id],
  edit strays: [List<Id>],
) {
  var strays_left = [stray_room(short.size / strands.count); strands.count]
  while until_stray(repeats, long, short, edit going, edit kept) is some(s) {
    edit strand = going[s]
    if strays_left[s] == 0 {
      strand.long.end = 0
      continue
    }

    // The stray is at most a block ahead.
    while long[strand.long.at] <= short[strand.short.at] {
      (a, b) = (long[strand.long.at], short[strand.short.at])
      kept[strand.out.at] = a
      strand.out.at += Int(a < b and is_new(repeats, long, strand.long.at))
      strand.long.at += 1
      strand.short.at += Int(a == b)
    }

    if strand.short.at == 0 or is_new(repeats, short, strand.short.at) {
      strays[s].push(short[strand.short.at])
    }

    strand.short.at += 1
    strays_left[s] -= 1
  }
}

// Each kind of repeats gets its own copy of the loop.
simd fn until_stray(
  repeats: Repeats,
  long: [Id],
  short: [Id],
  edit going: [Strand],
  edit kept: [Id],
) -> Int? {
  match repeats {
    :counts => steps_until_stray(:counts, long, short, edit going, edit kept)
    :once => steps_until_stray(:once, long, short, edit going, edit kept)
  }
}

// Returns the position of a strand whose next step would pass a stray.
inline fn steps_until_stray(
  repeats: Repeats,
  long: [Id],
  short: [Id],
  edit going: [Strand],
  edit kept: [Id],
) -> Int? {
  (long_limit, short_limit, kept_limit) = (long.size - block - 1, short.size - block, kept.size - 1)
  var stopped = 0
  while stopped < going.size - 1 {
    stopped = 0
    for s, edit strand in going {
      (i, j, o) = (strand.long.at, strand.short.at, strand.out.at)
      if not (i < strand.long.end
          and o < strand.out.end
          and i < long_limit
          and j < short_limit
          and o < kept_limit) {
        stopped += 1
        continue
      }

      rows.fetch_block_ahead(long, i)
      rows.fetch_block_ahead(short, j)
      (low, high) = (rows.load(short, j), rows.load(short, j + lanes))
      level = unequal(low, high, long, i)
      shifted = unequal(low, high, long, i + 1) & (level | (0 -% level))
      (first, second) =
        ((level | (1 << block)).trailing_zeros(), (shifted | (1 << block)).trailing_zeros())
      missing = Int(level != 0)

      // If the first lane that's out of line is a stray, it's still there at the second.
      (a, b) = (long[i + second + missing], short[j + second])
      if b < a { return s }

      kept[o] = long[i + first]
      next = o + (missing & Int(is_new(repeats, long, i + first)))
      kept[next] = a
      strand.out.at = next + Int((a < b) & is_new(repeats, long, i + second + missing))
      strand.long.at = i + second + missing + 1
      strand.short.at = j + second + Int(b <= a)
    }
  }

  none
}

// A bit for each lane of the two rows that differs from the block at `ids[at]`.
inline fn unequal(low: rows.Row, high: rows.Row, ids: [Id], at: Size) -> u32 {
  require at + block <= ids.size

  (c, d) = (rows.load(ids, at), rows.load(ids, at + lanes))
  (u32(rows.mask_of(k => low[k] == c[k])) | (u32(rows.mask_of(k => high[k] == d[k])) << lanes))
    ^ 0xFFFF
}

// With repeats as one entry, a run's first entry stands for all of it.
inline fn is_new(repeats: Repeats, ids: [Id], at: Size) -> Bool {
  repeats is :counts or ids[at - 1] != ids[at]
}
