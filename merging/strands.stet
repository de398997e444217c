// Cuts two lists into strands, which are ranges of identifiers whose merges take turns.
//
// Each step of a merge has to wait for the last one's mask, to know where to load. With several
// strands going, the processor has other steps to work on meanwhile.

part proofs/strands

import ./model { is_ascending, kept, splits_at }
import ./rules { Id, Operator, Repeats, Rule }

pub const count = 4

// The positions that are left to read or to write.
pub data Span { at: Size, end: Size }

// A strand's parts of the longer list, of the shorter list, and of the buffer that it writes to.
pub data Strand { long: Span, short: Span, out: Span }

// Cuts the shorter list evenly. The longer list's entries before its first are in no strand. Each
// strand gets as much of the buffer as `room` says for its two sizes, and `spare` entries after it.
pub inline fn cut(
  long: [Id],
  short: [Id],
  room: fn(Size, Size) -> Size,
  spare: Size,
) -> [Strand; count] {
  require short.size > 0, spare <= rules.longest_list
  proved require is_ascending(long), is_ascending(short)

  claim are_strands(result, long, short, spare)
  claim every s in 0..count {
    result[s].out.size() == room(result[s].long.size(), result[s].short.size())
  }

  var bounds = [Id(0); count], long_at = [0; count + 1], short_at = [0; count + 1]
  for s in 0..count {
    invariant every t in 0..s {
      bounds[t] == short[t * short.size / count] and splits_at(short, short_at[t], bounds[t])
    }

    at = s * short.size / count
    bounds[s] = short[at]
    is_mid_run = at > 0 and short[at - 1] == short[at]
    short_at[s] = if is_mid_run { short.partition_point(id => id < short[at]) } else { at }
  }

  // These binary searches go side by side.
  var span = long.size
  while span > 0 {
    invariant 0 <= span
      and every s in 0..count { model.is_within(long, long_at[s], span, bounds[s]) }

    half = (span + 1) / 2
    for s in 0..count {
      invariant every t in 0..count {
        model.is_within(long, long_at[t], if t < s { span - half } else { span }, bounds[t])
      }

      long_at[s] = if long[long_at[s] + half - 1] < bounds[s] {
        long_at[s] + half
      } else {
        long_at[s]
      }
    }

    span -= half
  }

  (long_at[count], short_at[count]) = (long.size, short.size)
  prove every s in 0..count { splits_at(long, long_at[s], bounds[s]) }
  prove every s in 0..count { short_at[s] < short.size and short[short_at[s]] == bounds[s] }
  prove every s in 1..count { bounds[s - 1] <= bounds[s] }
  prove every s in 0..count {
    0 <= long_at[s] <= long_at[s + 1] and 0 <= short_at[s] <= short_at[s + 1]
  }

  empty = Span { at: 0, end: 0 }
  var strands = [Strand { long: empty, short: empty, out: empty }; count], out_at: Size = 0
  for s in 0..count {
    invariant out_at <= s << 52

    out_end = out_at + room(long_at[s + 1] - long_at[s], short_at[s + 1] - short_at[s])
    strands[s] = Strand {
      long: Span { at: long_at[s], end: long_at[s + 1] },
      short: Span { at: short_at[s], end: short_at[s + 1] },
      out: Span { at: out_at, end: out_end },
    }

    out_at = out_end + spare
  }

  strands
}

// A strand's last step can overshoot. This drops what it wrote that belongs to later strands.
pub fn Strand.own(self, short: [Id], written: [Id]) -> [Id] {
  claim result.size <= written.size and result == written[..result.size]
  claim if is_ascending(written) { splits_at(written, result.size, @limit(short)) }

  next = short.get(@short.end) else return written
  var end = written.size
  while end > 0 and written[end - 1] >= next { end -= 1 }
  written[..end]
}

// The parts of the two lists that this strand has left to merge, once it has got to `stop`.
pub fn Strand.rest(self, stop: Strand, repeats: Repeats, long: [Id], short: [Id]) -> ([Id], [Id]) {
  proved require is_ascending(long),
    is_ascending(short),
    @fits(long, short),
    @can_reach(stop, long, short)

  claim is_ascending(result.0) and is_ascending(result.1)
  claim every operator: Operator {
    @is_finished_by(stop, Rule { operator, repeats }, long, short, result.0, result.1)
  }

  (i, j) = (min(stop.long.at, @long.end), min(stop.short.at, @short.end))
  (long_rest, short_rest) = (long[i..@long.end], short[j..@short.end])
  if repeats is :counts or (i == @long.at and j == @short.at) {
    proof finishes(self, stop, repeats, long, short, long_rest, short_rest)
    return (long_rest, short_rest)
  }

  // It may have stopped in the middle of a run, whose first entries stood for all of it.
  last = max(long[..i].last() else 0, short[..j].last() else 0)
  proof {
    done_up_to(self, stop, long, short, last)
    model.counts_at_split(long_rest, long_rest.size - after(last, long_rest).size, last + 1)
    model.counts_at_split(short_rest, short_rest.size - after(last, short_rest).size, last + 1)
    finishes(self, stop, repeats, long, short, after(last, long_rest), after(last, short_rest))
  }

  (after(last, long_rest), after(last, short_rest))
}

fn after(id: Id, ids: [Id]) -> [Id] {
  proved require is_ascending(ids), every k in 0..ids.size { id <= ids[k] }

  claim result.size <= ids.size and result == ids[ids.size - result.size..]
  claim splits_at(ids, ids.size - result.size, id + 1)

  if ids.first() == id { ids[ids.partition_point(next => next == id)..] } else { ids }
}
