// Unites a list with one that's several times shorter, whose entries are spread among its own.
//
// Each step compares a block of the longer list with the next entry of the shorter. The lesser of
// each lane are stored, and the mask says how many of them to keep.

import ./rows { lanes }
import ./rules { Id, Merged, Repeats }
import ./skipping
import ./strands { Strand }

const block = 2 * lanes

// A list that's shorter than this doesn't repay the searches that cut it into strands.
const least_size = 32

// Returns none if the lists' sizes don't suit. `merge_rest` adds the union of any parts that are
// left.
pub inline fn unite(
  repeats: Repeats,
  long: [Id],
  short: [Id],
  merge_rest: fn([Id], [Id], edit Merged),
) -> Merged? {
  if short.size < least_size or long.size < 3 * short.size { return none }

  starts = strands.cut(long, short, (a, b) => a + b, block)
  var stops = copy starts, out = List.filled(starts[strands.count - 1].out.end + block, Id(0))
  take_turns(long, short, edit stops, edit out)

  var merged = Merged {}
  merged.ids.reserve_exact(starts[0].long.at + out.size)
  skipping.add_stretch(repeats, long[..starts[0].long.at], edit merged.ids)
  for s, start in starts {
    skipping.add_stretch(
      repeats,
      start.own(short, out[start.out.at..stops[s].out.at]),
      edit merged.ids,
    )
    (long_rest, short_rest) = start.rest(stops[s], repeats, long, short)
    if long_rest.size + short_rest.size > 0 { merge_rest(long_rest, short_rest, edit merged) }
  }

  merged
}

// Stops when only one strand is left, which the other methods finish sooner.
simd fn take_turns(long: [Id], short: [Id], edit going: [Strand], edit out: [Id]) {
  (long_limit, out_limit) = (long.size - block, out.size - block + 1)
  var stopped = 0
  while stopped < going.size - 1 {
    stopped = 0
    for edit strand in going {
      (i, j, o) = (strand.long.at, strand.short.at, strand.out.at)
      if not (i < strand.long.end and i < long_limit and j < short.size and o < out_limit) {
        stopped += 1
        continue
      }

      rows.fetch_block_ahead(long, i)
      next = short[j]
      (low, high) = (rows.load(long, i), rows.load(long, i + lanes))
      rows.store(edit out, o, rows.row_of(k => if low[k] < next { low[k] } else { next }))
      rows.store(edit out, o + lanes, rows.row_of(k => if high[k] < next { high[k] } else { next }))

      passed = rows.count(k => low[k] < next) + rows.count(k => high[k] < next)
      placed = Int(passed < block)
      strand.out.at = o + passed + placed
      strand.long.at = i + passed + (placed & Int(long[i + passed] == next))
      strand.short.at = j + placed
    }
  }
}
