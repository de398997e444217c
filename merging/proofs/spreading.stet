// Why each strand writes its share of the union.

part of spreading

// The strands keep every repeat, and any that aren't wanted are dropped afterward.
spec fn counted_union() -> Rule { Rule { operator: :union, repeats: :counts } }

// Each strand has room for all its entries, and for a block that overshoots.
spec fn has_room(starts: [Strand], long: [Id], short: [Id], size: Int) -> Bool {
  strands.are_strands(starts, long, short, block) and every s in 0..starts.size {
    starts[s].out.size() == starts[s].long.size() + starts[s].short.size()
      and starts[s].out.end + block <= size
  }
}

// The strand has written the union of the entries that it has passed since its start.
spec fn has_united(start: Strand, strand: Strand, long: [Id], short: [Id], out: [Id]) -> Bool {
  strand.long.end == start.long.end
    and start.can_reach(strand, long, short)
    and start.out.at <= strand.out.at <= min(start.out.end + block, out.size)
    and strand.out.at - start.out.at
      <= strand.long.at - start.long.at + strand.short.at - start.short.at
    and strands.made(counted_union(), long, start.long.at, short, start.short.at)
        + out[start.out.at..strand.out.at]
      == strands.made(counted_union(), long, strand.long.at, short, strand.short.at)
}

proof fn pass_lesser(long: [Id], i: Int, count: Int, short: [Id], j: Int) {
  require is_ascending(long), is_ascending(short), strands.is_pause(long, i, short, j)
  require 0 <= count <= long.size - i,
    j < short.size,
    every k in i..i + count { long[k] < short[j] }
  decreases count

  claim strands.is_pause(long, i + count, short, j)
  claim strands.made(counted_union(), long, i + count, short, j)
    == strands.made(counted_union(), long, i, short, j) + long[i..i + count]

  if count > 0 {
    pass_lesser(long, i, count - 1, short, j)
    strands.pass(counted_union(), long, i + count - 1, 1, short, j, 0)
  }
}

proof fn owns_its_union(
  repeats: Repeats,
  start: Strand,
  stop: Strand,
  long: [Id],
  short: [Id],
  written: [Id],
) {
  require is_ascending(long),
    is_ascending(short),
    start.fits(long, short),
    start.can_reach(stop, long, short)
  require strands.made(counted_union(), long, start.long.at, short, start.short.at) + written
    == strands.made(counted_union(), long, stop.long.at, short, stop.short.at)

  spec long_done = start.long.done(long, stop.long.at)
  spec short_done = start.short.done(short, stop.short.at)

  claim is_ascending(written)
  claim every size in 0..written.size + 1 {
    if model.splits_at(written, size, start.limit(short)) {
      model.weighed(repeats, written[..size])
        == kept(Rule { operator: :union, repeats }, long_done, short_done)
    }
  }

  strands.owns(
    counted_union(),
    long,
    start.long,
    stop.long.at,
    short,
    start.short,
    stop.short.at,
    start.limit(short),
    written,
  )
  counted = kept(counted_union(), long_done, short_done)
  model.merge_follows_rule(counted_union(), long_done, short_done)
  model.weighed_counts(repeats, counted)
  model.is_the_merge(
    Rule { operator: :union, repeats },
    long_done,
    short_done,
    model.weighed(repeats, counted),
  )
}
