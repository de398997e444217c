// Cancels two lists of which the shorter is nearly a copy of the longer, with some entries missing.
//
// Such lists pair off in long stretches, so only two diagonals of the all-pairs network are needed.
// The first diagonal's mask squeezes out the pairs up to a missing entry, and the second's those
// from there up to the next. A "stray" is an entry of the shorter list that has no partner.

part proofs/lockstep

import ./model { is_ascending }
import ./room
import ./rows { lanes }
import ./rules { Id, Merged, Repeats, Rule }
import ./strands { Strand }

const block = 2 * lanes

// A list that's shorter than this doesn't repay the searches that cut it into strands.
const least_size = 64

// A step may write this many entries, where its strand has room left for one.
const spare = 2

// Strays are slow, so a strand gives up once about one in this many entries has been one.
const entries_per_stray = 32

// Returns the entries that only `long` has, with those that only `short` has as the excess, or none
// if `short` doesn't look like a near copy. `merge_rest` adds what comes of any parts that are
// left.
pub inline fn compare(
  repeats: Repeats,
  long: [Id],
  whole_short: [Id],
  merge_rest: fn(Rule, [Id], [Id], edit Merged),
) -> Merged? {
  proved require is_ascending(long), is_ascending(whole_short), long.size >= whole_short.size
  claim if result is some(merged) {
    model.is_merge(merged, Rule { operator: :comparison, repeats }, long, whole_short)
  }

  if whole_short.size < least_size { return none }

  // A step stops at the second missing entry. Once more than two in five are missing, that's only a
  // few entries on, and the whole all-pairs network is quicker.
  if 5 * whole_short.size < 3 * long.size { return none }

  // With these strays left out of the strands, `long[0]` is either paired or in no strand.
  early = if whole_short[0] < long[0] { whole_short.partition_point(id => id < long[0]) } else { 0 }
  short = whole_short[early..]
  prove model.splits_at(whole_short, early, long[0])
  if short.size < least_size { return none }

  starts = strands.cut(long, short, (a, b) => max(a - b, 0) + stray_room(b), spare)
  if not looks_like_a_copy(starts, long, short) { return none }

  var stops = copy starts, kept = List.filled(starts[strands.count - 1].out.end + spare, Id(0))
  var strays = List.filled(strands.count, List<Id>())
  take_turns(repeats, long, short, edit stops, edit kept, edit strays)

  rule = Rule { operator: :comparison, repeats }
  var merged = Merged {}
  reserved = starts[0].long.at + kept.size + block
  merged.ids.reserve_exact(reserved)
  if starts[0].long.at + early > 0 {
    merge_rest(rule, long[..starts[0].long.at], whole_short[..early], edit merged)
  }

  proof {
    model.merge_in_parts(rule, long, starts[0].long.at, whole_short, early)
    model.merge_in_parts(rule, whole_short, early, long, starts[0].long.at)
    model.merge_with_nothing(rule, [])
  }

  for s, start in starts {
    invariant model.advances(
      Merged {},
      merged,
      rule,
      long,
      whole_short,
      strands.long_from(starts, s, long),
      strands.short_from(starts, s, short),
    )

    proof {
      (stop, limit) = (stops[s], start.limit(short))
      strands.owns(
        rule,
        long,
        start.long,
        stop.long.at,
        short,
        start.short,
        stop.short.at,
        limit,
        kept[start.out.at..stop.out.at],
      )
      strands.owns(
        rule,
        short,
        start.short,
        stop.short.at,
        long,
        start.long,
        stop.long.at,
        limit,
        strays[s],
      )
    }

    merged.ids.extend(start.own(short, kept[start.out.at..stops[s].out.at]))
    merged.excess.extend(start.own(short, strays[s]))
    (long_rest, short_rest) = start.rest(stops[s], repeats, long, short)
    if long_rest.size + short_rest.size > 0 { merge_rest(rule, long_rest, short_rest, edit merged) }
  }

  // These may become an excess, which outlives the merge.
  room.trim(edit merged.ids, reserved, :caller)
  merged
}

fn stray_room(short_size: Size) -> Size { short_size / entries_per_stray + 4 }

// The strands' first entries double as a sample.
fn looks_like_a_copy(starts: [Strand], long: [Id], short: [Id]) -> Bool {
  proved require every strand in starts { strand.short.at < short.size }

  var paired = 0
  for strand in starts {
    // Long runs are better skipped.
    first = short[strand.short.at]
    if short.get(strand.short.at + lanes) == first { return false }
    paired += Int(long.get(strand.long.at) == first)
  }

  paired >= strands.count - 1
}

// Stops when only one strand is left, which the other methods finish sooner.
fn take_turns(
  repeats: Repeats,
  long: [Id],
  short: [Id],
  edit going: [Strand],
  edit kept: [Id],
  edit strays: [List<Id>],
) {
  spec starts = old going

  require going.size == strands.count, strays.size == strands.count
  proved require is_laid_out(starts, long, short, kept.size),
    every s in 0..strays.size { strays[s] == [] }
  claim have_compared(repeats, long, short, starts, going, kept, strays)

  var strays_left = [stray_room(short.size / strands.count); strands.count]
  while until_stray(
    repeats,
    long,
    short,
    edit going,
    edit kept,
    proof_only(starts),
    proof_only(strays),
  ) is some(s) {
    // Each strand has paused where a two-pointer merge could, and has put out what that would have.
    invariant have_compared(repeats, long, short, starts, going, kept, strays)
    decreases patience(going, strays_left)

    edit strand = going[s]
    if strays_left[s] == 0 {
      strand.long.end = 0
      continue
    }

    spec before = kept
    pass_stray(repeats, long, short, edit strand, edit kept, edit strays[s], proof_only(starts[s]))
    prove every t in 0..going.size {
      t == s or written(starts[t], going[t], kept) == written(starts[t], going[t], before)
    }

    strays_left[s] -= 1
  }
}

// The stray is at most a block ahead.
inline fn pass_stray(
  repeats: Repeats,
  long: [Id],
  short: [Id],
  edit strand: Strand,
  edit kept: [Id],
  edit strays: List<Id>,
  start: ProofOnly<Strand>,
) {
  proved require is_ascending(long), is_ascending(short), start.out.end + spare <= kept.size
  proved require has_compared(repeats, long, short, start, strand, kept, strays),
    is_near_a_stray(strand, long, short)

  claim has_compared(repeats, long, short, start, strand, kept, strays)
    and strand.long.end == old strand.long.end
  claim every k in 0..kept.size {
    start.out.at <= k < start.out.end + spare or kept[k] == (old kept)[k]
  }

  spec var misses = 1
  while long[strand.long.at] <= short[strand.short.at] {
    invariant has_compared(repeats, long, short, start, strand, kept, strays)
      and strand.long.end == old strand.long.end

    invariant meets_stray(long, strand.long.at, short, strand.short.at, misses)
    invariant 0 <= misses and strand.out.at + misses <= strand.out.end
    decreases long.size - strand.long.at

    (a, b) = (long[strand.long.at], short[strand.short.at])
    proof pass_long(repeats, long, strand.long.at, short, strand.short.at)
    spec misses -= Int(a < b)
    kept[strand.out.at] = a
    strand.out.at += Int(a < b and is_new(repeats, long, strand.long.at))
    strand.long.at += 1
    strand.short.at += Int(a == b)
  }

  proof pass_long(repeats, short, strand.short.at, long, strand.long.at)
  if strand.short.at == 0 or is_new(repeats, short, strand.short.at) {
    strays.push(short[strand.short.at])
  }

  strand.short.at += 1
}

// Each kind of repeats gets its own copy of the loop.
simd fn until_stray(
  repeats: Repeats,
  long: [Id],
  short: [Id],
  edit going: [Strand],
  edit kept: [Id],
  starts: ProofOnly<List<Strand>>,
  strays: ProofOnly<List<List<Id>>>,
) -> Int? {
  proved require is_laid_out(starts, long, short, kept.size)
  proved require have_compared(repeats, long, short, starts, going, kept, strays)

  claim have_compared(repeats, long, short, starts, going, kept, strays)
  claim every s in 0..going.size { going[s].long.end == (old going)[s].long.end }
  claim if result is some(s) {
    0 <= s < going.size and is_near_a_stray(going[s], long, short)
  }

  match repeats {
    :counts => steps_until_stray(:counts, long, short, edit going, edit kept, starts, strays)
    :once => steps_until_stray(:once, long, short, edit going, edit kept, starts, strays)
  }
}

// Returns the position of a strand whose next step would pass a stray.
inline fn steps_until_stray(
  repeats: Repeats,
  long: [Id],
  short: [Id],
  edit going: [Strand],
  edit kept: [Id],
  starts: ProofOnly<List<Strand>>,
  strays: ProofOnly<List<List<Id>>>,
) -> Int? {
  proved require is_laid_out(starts, long, short, kept.size)
  proved require have_compared(repeats, long, short, starts, going, kept, strays)

  claim have_compared(repeats, long, short, starts, going, kept, strays)
  claim every s in 0..going.size { going[s].long.end == (old going)[s].long.end }
  claim if result is some(s) {
    0 <= s < going.size and is_near_a_stray(going[s], long, short)
  }

  (long_limit, short_limit, kept_limit) = (long.size - block - 1, short.size - block, kept.size - 1)
  var stopped = 0
  while stopped < going.size - 1 {
    invariant have_compared(repeats, long, short, starts, going, kept, strays)
    decreases strands.unread(going, long, short) + Int(stopped < going.size - 1)

    spec unread = strands.unread(going, long, short)
    stopped = 0
    for s, edit strand in going {
      invariant have_compared(repeats, long, short, starts, going, kept, strays)
      invariant 0 <= stopped <= s and strands.unread(going, long, short) <= unread - (s - stopped)

      (i, j, o) = (strand.long.at, strand.short.at, strand.out.at)
      if not (i < strand.long.end
          and o < strand.out.end
          and i < long_limit
          and j < short_limit
          and o < kept_limit) {
        stopped += 1
        continue
      }

      spec before = kept
      if not step(
        repeats,
        long,
        short,
        edit strand,
        edit kept,
        proof_only(starts[s]),
        proof_only(strays[s]),
      ) {
        return s
      }

      prove every t in 0..going.size {
        t == s or written(starts[t], going[t], kept) == written(starts[t], going[t], before)
      }
    }
  }

  none
}

// Returns false, and changes nothing, if the step would pass a stray.
inline fn step(
  repeats: Repeats,
  long: [Id],
  short: [Id],
  edit strand: Strand,
  edit kept: [Id],
  start: ProofOnly<Strand>,
  strays: ProofOnly<List<Id>>,
) -> Bool {
  require strand.long.at + block + 1 < long.size,
    strand.short.at + block < short.size,
    strand.out.at + 1 < kept.size
  proved require is_ascending(long), is_ascending(short), start.out.end + spare <= kept.size
  proved require has_compared(repeats, long, short, start, strand, kept, strays)
  proved require strand.long.at < strand.long.end, strand.out.at < strand.out.end

  claim has_compared(repeats, long, short, start, strand, kept, strays)
    and strand.long.end == old strand.long.end
  claim every k in 0..kept.size {
    start.out.at <= k < start.out.end + spare or kept[k] == (old kept)[k]
  }

  claim if result {
    strand.long.at > old strand.long.at and strand.short.at >= old strand.short.at
  } else {
    strand == old strand and kept == old kept and is_near_a_stray(strand, long, short)
  }

  (i, j, o) = (strand.long.at, strand.short.at, strand.out.at)
  rows.fetch_block_ahead(long, i)
  rows.fetch_block_ahead(short, j)
  (low, high) = (rows.load(short, j), rows.load(short, j + lanes))
  level = unequal(low, high, long, i)
  (first, second) = first_differences(level, unequal(low, high, long, i + 1))
  missing = Int(level != 0)

  // If the first lane that's out of line is a stray, it's still there at the second.
  (a, b) = (long[i + second + missing], short[j + second])
  proof pass_diagonals(repeats, long, i, short, j, first, second, missing)
  if b < a { return false }

  kept[o] = long[i + first]
  next = o + (missing & Int(is_new(repeats, long, i + first)))
  kept[next] = a
  strand.out.at = next + Int((a < b) & is_new(repeats, long, i + second + missing))
  strand.long.at = i + second + missing + 1
  strand.short.at = j + second + Int(b <= a)
  true
}

// The first lane that differs on the level diagonal, and the first from there on that differs on
// the shifted one. Either is `block` if there's none.
inline fn first_differences(level: u32, shifted: u32) -> (Int, Int) {
  proved require level < 1 << block, shifted < 1 << block

  claim 0 <= result.0 <= result.1 <= block and (result.0 == block) == (level == 0)
  claim every k in 0..block {
    if k <= result.0 { has_bit(level, k) == (k == result.0) }
  }

  claim every k in 0..block {
    if result.0 <= k <= result.1 { has_bit(shifted, k) == (k == result.1) }
  }

  later = shifted & (level | (0 -% level))
  ((level | (1 << block)).trailing_zeros(), (later | (1 << block)).trailing_zeros())
}

// A bit for each lane of the two rows that differs from the block at `ids[at]`.
inline fn unequal(low: rows.Row, high: rows.Row, ids: [Id], at: Size) -> u32 {
  require at + block <= ids.size

  claim result < 1 << block
  claim every k in 0..lanes { has_bit(result, k) == (low[k] != ids[at + k]) }
  claim every k in lanes..block { has_bit(result, k) == (high[k - lanes] != ids[at + k]) }

  (c, d) = (rows.load(ids, at), rows.load(ids, at + lanes))
  (u32(rows.mask_of(k => low[k] == c[k])) | (u32(rows.mask_of(k => high[k] == d[k])) << lanes))
    ^ 0xFFFF
}

// With repeats as one entry, a run's first entry stands for all of it.
inline fn is_new(repeats: Repeats, ids: [Id], at: Size) -> Bool {
  repeats is :counts or ids[at - 1] != ids[at]
}
