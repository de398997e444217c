// Unites a list with one that's several times shorter, whose entries are spread among its own.
//
// Each step compares a block of the longer list with the next entry of the shorter. The lesser of
// each lane are stored, and the mask says how many of them to keep.

part proofs/spreading

import ./model { is_ascending, kept }
import ./rows { lanes }
import ./rules { Id, Merged, Repeats, Rule }
import ./skipping
import ./strands { Strand }

const block = 2 * lanes

// A list that's shorter than this doesn't repay the searches that cut it into strands.
const least_size = 32

// Returns none if the lists' sizes don't suit. `merge_rest` adds the union of any parts that are
// left.
pub inline fn unite(
  repeats: Repeats,
  long: [Id],
  short: [Id],
  merge_rest: fn(Rule, [Id], [Id], edit Merged),
) -> Merged? {
  proved require is_ascending(long), is_ascending(short)
  claim if result is some(merged) {
    model.is_merge(merged, Rule { operator: :union, repeats }, long, short)
  }

  if short.size < least_size { return none }

  // A step places only one entry of the shorter list. Unless it passes about three of the longer
  // too, the networks that take a row of each list are quicker.
  if long.size < 3 * short.size { return none }

  starts = strands.cut(long, short, (a, b) => a + b, block)
  var stops = copy starts, out = List.filled(starts[strands.count - 1].out.end + block, Id(0))
  take_turns(long, short, edit stops, edit out)

  rule = Rule { operator: :union, repeats }
  var merged = Merged {}
  merged.ids.reserve_exact(starts[0].long.at + out.size)
  skipping.add_stretch(repeats, long[..starts[0].long.at], edit merged.ids)
  proof {
    model.merge_in_parts(rule, long, starts[0].long.at, short, 0)
    model.merge_with_nothing(rule, long[..starts[0].long.at])
    model.merge_with_nothing(rule, [])
  }

  for s, start in starts {
    invariant merged.excess == []
    invariant merged.ids
        + kept(rule, strands.long_from(starts, s, long), strands.short_from(starts, s, short))
      == kept(rule, long, short)

    proof owns_its_union(repeats, start, stops[s], long, short, out[start.out.at..stops[s].out.at])
    skipping.add_stretch(
      repeats,
      start.own(short, out[start.out.at..stops[s].out.at]),
      edit merged.ids,
    )
    (long_rest, short_rest) = start.rest(stops[s], repeats, long, short)
    if long_rest.size + short_rest.size > 0 { merge_rest(rule, long_rest, short_rest, edit merged) }
  }

  merged
}

// Stops when only one strand is left, which the other methods finish sooner.
simd fn take_turns(long: [Id], short: [Id], edit going: [Strand], edit out: [Id]) {
  spec starts = old going

  proved require is_ascending(long), is_ascending(short), has_room(starts, long, short, out.size)
  claim every s in 0..going.size { has_united(starts[s], going[s], long, short, out) }

  (long_limit, out_limit) = (long.size - block, out.size - block + 1)
  var stopped = 0
  while stopped < going.size - 1 {
    invariant every s in 0..going.size { has_united(starts[s], going[s], long, short, out) }
    decreases strands.unread(going, long, short) + Int(stopped < going.size - 1)

    spec unread = strands.unread(going, long, short)
    stopped = 0
    for s, edit strand in going {
      invariant every t in 0..going.size { has_united(starts[t], going[t], long, short, out) }
      invariant 0 <= stopped <= s and strands.unread(going, long, short) <= unread - (s - stopped)

      (i, j, o) = (strand.long.at, strand.short.at, strand.out.at)
      if not (i < strand.long.end and i < long_limit and j < short.size and o < out_limit) {
        stopped += 1
        continue
      }

      spec before = out
      step(long, short, edit strand, edit out, proof_only(starts[s]))
      prove every t in 0..going.size {
        t == s
          or out[starts[t].out.at..going[t].out.at] == before[starts[t].out.at..going[t].out.at]
      }
    }
  }
}

inline fn step(
  long: [Id],
  short: [Id],
  edit strand: Strand,
  edit out: [Id],
  start: ProofOnly<Strand>,
) {
  require strand.long.at + block < long.size,
    strand.short.at < short.size,
    strand.out.at + block <= out.size
  proved require is_ascending(long), is_ascending(short), start.fits(long, short)
  proved require start.out.size() == start.long.size() + start.short.size()
  proved require has_united(start, strand, long, short, out), strand.long.at < strand.long.end

  claim has_united(start, strand, long, short, out)
  claim strand.long.at + strand.short.at > old strand.long.at + old strand.short.at
  claim every k in 0..out.size {
    start.out.at <= k < start.out.end + block or out[k] == (old out)[k]
  }

  (i, j, o) = (strand.long.at, strand.short.at, strand.out.at)
  prove j <= start.short.end
  rows.fetch_block_ahead(long, i)
  next = short[j]
  (low, high) = (rows.load(long, i), rows.load(long, i + lanes))
  rows.store(edit out, o, rows.row_of(k => if low[k] < next { low[k] } else { next }))
  rows.store(edit out, o + lanes, rows.row_of(k => if high[k] < next { high[k] } else { next }))
  prove every k in 0..block { out[o + k] == min(long[i + k], next) }

  passed = rows.count(k => low[k] < next) + rows.count(k => high[k] < next)
  prove 0 <= passed <= block and every k in 0..block { (k < passed) == (long[i + k] < next) }
  placed = Int(passed < block)
  strand.out.at = o + passed + placed
  strand.long.at = i + passed + (placed & Int(long[i + passed] == next))
  strand.short.at = j + placed
  proof {
    pass_lesser(long, i, passed, short, j)
    if placed == 1 {
      strands.pass(counted_union(), long, i + passed, Int(long[i + passed] == next), short, j, 1)
    }

    prove out[start.out.at..strand.out.at]
      == (old out)[start.out.at..o] + long[i..i + passed] + model.copies(placed, next)
  }
}
