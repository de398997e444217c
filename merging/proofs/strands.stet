// What's true of a strand, wherever it stops.

part of strands

pub spec fn Span.size(self) -> Int { @end - @at }

// The part of `ids` in this span that comes before a position, and the part from there on.
pub spec fn Span.done(self, ids: [Id], at: Int) -> [Id] { ids[@at..min(at, @end)] }
pub spec fn Span.left(self, ids: [Id], at: Int) -> [Id] { ids[min(at, @end)..@end] }

// A strand's identifiers are below this.
pub spec fn Strand.limit(self, short: [Id]) -> Int {
  if @short.end < short.size { Int(short[@short.end]) } else { 1 << 64 }
}

// Its two spans have the same range of identifiers.
pub spec fn Strand.fits(self, long: [Id], short: [Id]) -> Bool {
  @short.at < short.size
    and @long.at <= @long.end
    and @short.at <= @short.end
    and splits_at(long, @long.at, short[@short.at])
    and splits_at(short, @short.at, short[@short.at])
    and splits_at(long, @long.end, @limit(short))
    and splits_at(short, @short.end, @limit(short))
}

// Each strand starts where the one before it ends, and the last ends with the lists.
pub spec fn are_strands(strands: [Strand], long: [Id], short: [Id], spare: Int) -> Bool {
  strands.size == count
    and strands[0].short.at == 0
    and strands[count - 1].long.end == long.size
    and strands[count - 1].short.end == short.size
    and (every s in 0..count {
      strands[s].fits(long, short) and strands[s].out.at <= strands[s].out.end
    })
    and (every s in 1..count {
      strands[s].long.at == strands[s - 1].long.end
        and strands[s].short.at == strands[s - 1].short.end
    })
    and every s in 0..count {
      every t in 0..s { strands[t].out.end + spare <= strands[s].out.at }
    }
}

// A two-pointer merge could be at these positions, which may be in the middle of a run. It only
// passes an entry by itself once the other list has no more of that identifier.
pub spec fn is_pause(left: [Id], i: Int, right: [Id], j: Int) -> Bool {
  0 <= i <= left.size
    and 0 <= j <= right.size
    and (i == left.size or waits(left, i, right, j))
    and (j == right.size or waits(right, j, left, i))
}

pub spec fn waits(ids: [Id], at: Int, other: [Id], other_at: Int) -> Bool {
  require 0 <= at < ids.size, 0 <= other_at <= other.size

  (other_at == 0 or other[other_at - 1] <= ids[at])
    and other[..other_at].count_of(ids[at]) <= ids[..at].count_of(ids[at])
}

pub spec fn Strand.can_reach(self, stop: Strand, long: [Id], short: [Id]) -> Bool {
  @long.at <= stop.long.at
    and @short.at <= stop.short.at
    and is_pause(long, stop.long.at, short, stop.short.at)
}

// What the merge of two lists has put out, by the time that it gets to `i` and `j`.
pub spec fn made(rule: Rule, left: [Id], i: Int, right: [Id], j: Int) -> [Id] {
  kept(rule, left[..i], right[..j])
}

// What the strand did up to `stop`, and the merge of the two rests, are all of its share.
pub spec fn Strand.is_finished_by(
  self,
  stop: Strand,
  rule: Rule,
  long: [Id],
  short: [Id],
  long_rest: [Id],
  short_rest: [Id],
) -> Bool {
  (long_done, short_done) = (@long.done(long, stop.long.at), @short.done(short, stop.short.at))
  kept(rule, long[@long.at..], short[@short.at..])
      == kept(rule, long_done, short_done)
        + kept(rule, long_rest, short_rest)
        + kept(rule, long[@long.end..], short[@short.end..])
    and kept(rule, short[@short.at..], long[@long.at..])
      == kept(rule, short_done, long_done)
        + kept(rule, short_rest, long_rest)
        + kept(rule, short[@short.end..], long[@long.end..])
}

// What the strands from `s` on have of the longer list, and of the shorter.
pub spec fn long_from(strands: [Strand], s: Int, long: [Id]) -> [Id] {
  if s == count { [] } else { long[strands[s].long.at..] }
}

pub spec fn short_from(strands: [Strand], s: Int, short: [Id]) -> [Id] {
  if s == count { [] } else { short[strands[s].short.at..] }
}

// Each step lowers this, so the strands' turns come to an end.
pub spec fn unread(strands: [Strand], long: [Id], short: [Id]) -> Int {
  require strands.size == count

  (a, b, c, d) = (strands[0], strands[1], strands[2], strands[3])
  count * (long.size + short.size)
    - (a.long.at + b.long.at + c.long.at + d.long.at)
    - (a.short.at + b.short.at + c.short.at + d.short.at)
}

pub proof fn starts_at_a_pause(start: Strand, long: [Id], short: [Id]) {
  require is_ascending(long), is_ascending(short), start.fits(long, short)

  claim is_pause(long, start.long.at, short, start.short.at)
}

// One step of a two-pointer merge passes `a` entries of the left and `b` of the right.
pub proof fn pass(rule: Rule, left: [Id], i: Int, a: Int, right: [Id], j: Int, b: Int) {
  require is_ascending(left), is_ascending(right), is_pause(left, i, right, j)
  require i < left.size,
    j < right.size,
    a == Int(left[i] <= right[j]),
    b == Int(right[j] <= left[i])

  spec id = min(left[i], right[j])
  spec is_repeat =
    (a == 1 and i > 0 and left[i - 1] == id) or (b == 1 and j > 0 and right[j - 1] == id)
  spec added = if is_repeat and rule.repeats is :once { 0 } else { model.kept_count(rule, a, b) }

  claim is_pause(left, i + a, right, j + b)
  claim made(rule, left, i + a, right, j + b)
    == made(rule, left, i, right, j) + model.copies(added, id)

  counts_before(left, i, a)
  counts_before(right, j, b)
  prove if a == 1 { right[..j].count_of(id) <= left[..i].count_of(id) }
  prove if b == 1 { left[..i].count_of(id) <= right[..j].count_of(id) }
  prove is_repeat == (left[..i].count_of(id) + right[..j].count_of(id) > 0)

  before = made(rule, left, i, right, j)
  model.merge_follows_rule(rule, left[..i], right[..j])
  prove every k in 0..before.size { before[k] <= id }
  model.count_of_copies(added, id)
  model.is_the_merge(rule, left[..i + a], right[..j + b], before + model.copies(added, id))
}

proof fn counts_before(ids: [Id], at: Int, step: Int) {
  require is_ascending(ids), 0 <= at < ids.size, 0 <= step <= 1

  claim every x: Id {
    ids[..at + step].count_of(x) == ids[..at].count_of(x) + if x == ids[at] { step } else { 0 }
  }

  claim every x: Id { ids[..at].count_of(x) == 0 or (at > 0 and x <= ids[at - 1]) }
  claim at == 0 or ids[..at].count_of(ids[at - 1]) > 0
}

// Of what a strand wrote, `own` keeps the merge of the entries that it passed in its own spans.
pub proof fn owns(
  rule: Rule,
  left: [Id],
  left_span: Span,
  i: Int,
  right: [Id],
  right_span: Span,
  j: Int,
  limit: Int,
  written: [Id],
) {
  require is_ascending(left),
    is_ascending(right),
    model.is_cut(left, left_span.at, right, right_span.at)
  require left_span.at <= min(i, left_span.end),
    i <= left.size,
    splits_at(left, left_span.end, limit)
  require right_span.at <= min(j, right_span.end),
    j <= right.size,
    splits_at(right, right_span.end, limit)
  require made(rule, left, left_span.at, right, right_span.at) + written
    == made(rule, left, i, right, j)

  claim is_ascending(written)
  claim every size in 0..written.size + 1 {
    if splits_at(written, size, limit) {
      written[..size] == kept(rule, left_span.done(left, i), right_span.done(right, j))
    }
  }

  (a, b) = (left[left_span.at..i], right[right_span.at..j])
  model.merge_in_parts(rule, left[..i], left_span.at, right[..j], right_span.at)
  model.merge_follows_rule(rule, a, b)
  (a_done, b_done) = (left_span.done(left, i), right_span.done(right, j))
  prove every size in 0..written.size + 1 {
    if splits_at(written, size, limit) { written[..size] == kept(rule, a_done, b_done) }
  } by {
    model.merge_below(rule, a, a_done.size, b, b_done.size, size, limit)
  }
}

// With repeats as one entry, a rest leaves out the identifiers that have been passed.
spec fn is_rest(rest: [Id], repeats: Repeats, left: [Id], done: [Id], other_done: [Id]) -> Bool {
  is_ascending(rest) and every x: Id {
    rest.count_of(x)
      == if repeats is :once and done.count_of(x) + other_done.count_of(x) > 0 {
        0
      } else {
        left.count_of(x)
      }
  }
}

// Nothing that's left is less than what's done, or would have paired with it.
spec fn comes_after(left: [Id], done: [Id], other_done: [Id]) -> Bool {
  every x: Id {
    if left.count_of(x) > 0 {
      other_done.count_of(x) <= done.count_of(x)
        and every y: Id { y <= x or done.count_of(y) + other_done.count_of(y) == 0 }
    }
  }
}

proof fn pause_in_span(
  ids: [Id],
  span: Span,
  at: Int,
  other: [Id],
  other_span: Span,
  other_at: Int,
  first: Int,
  limit: Int,
) {
  require is_ascending(ids), is_ascending(other), is_pause(ids, at, other, other_at)
  require span.at <= min(at, span.end),
    splits_at(ids, span.at, first),
    splits_at(ids, span.end, limit)
  require other_span.at <= min(other_at, other_span.end),
    splits_at(other, other_span.at, first),
    splits_at(other, other_span.end, limit)

  claim comes_after(span.left(ids, at), span.done(ids, at), other_span.done(other, other_at))

  if at < span.end { model.counts_at_split(ids[..at], span.at, first) }
}

proof fn resumes(
  rule: Rule,
  a_done: [Id],
  a_left: [Id],
  a_rest: [Id],
  b_done: [Id],
  b_left: [Id],
  b_rest: [Id],
) {
  require is_ascending(a_done + a_left),
    is_ascending(b_done + b_left),
    is_ascending(a_done),
    is_ascending(b_done)
  require comes_after(a_left, a_done, b_done), is_rest(a_rest, rule.repeats, a_left, a_done, b_done)
  require comes_after(b_left, b_done, a_done), is_rest(b_rest, rule.repeats, b_left, b_done, a_done)

  claim kept(rule, a_done + a_left, b_done + b_left)
    == kept(rule, a_done, b_done) + kept(rule, a_rest, b_rest)

  (low, high) = (kept(rule, a_done, b_done), kept(rule, a_rest, b_rest))
  model.merge_follows_rule(rule, a_done, b_done)
  model.merge_follows_rule(rule, a_rest, b_rest)
  model.entries_are_counted(low)
  model.entries_are_counted(high)
  prove every k in 0..low.size { a_done.count_of(low[k]) + b_done.count_of(low[k]) > 0 }
  prove every k in 0..high.size { a_left.count_of(high[k]) + b_left.count_of(high[k]) > 0 }
  prove every k in 0..low.size {
    every n in 0..high.size { low[k] <= high[n] }
  }

  model.is_the_merge(rule, a_done + a_left, b_done + b_left, low + high)
}

proof fn finishes(
  start: Strand,
  stop: Strand,
  repeats: Repeats,
  long: [Id],
  short: [Id],
  long_rest: [Id],
  short_rest: [Id],
) {
  spec long_done = start.long.done(long, stop.long.at)
  spec short_done = start.short.done(short, stop.short.at)
  spec long_left = start.long.left(long, stop.long.at)
  spec short_left = start.short.left(short, stop.short.at)

  require is_ascending(long),
    is_ascending(short),
    start.fits(long, short),
    start.can_reach(stop, long, short)
  require is_rest(long_rest, repeats, long_left, long_done, short_done)
  require is_rest(short_rest, repeats, short_left, short_done, long_done)

  claim every operator: Operator {
    start.is_finished_by(stop, Rule { operator, repeats }, long, short, long_rest, short_rest)
  } by {
    rule = Rule { operator, repeats }
    resumes(rule, long_done, long_left, long_rest, short_done, short_left, short_rest)
    resumes(rule, short_done, short_left, short_rest, long_done, long_left, long_rest)
    model.merge_next(
      rule, long, start.long.at, start.long.end, short, start.short.at, start.short.end,
    )
    model.merge_next(
      rule, short, start.short.at, start.short.end, long, start.long.at, start.long.end,
    )
  }

  (first, limit) = (short[start.short.at], start.limit(short))
  pause_in_span(long, start.long, stop.long.at, short, start.short, stop.short.at, first, limit)
  pause_in_span(short, start.short, stop.short.at, long, start.long, stop.long.at, first, limit)
}

// Of the identifiers that a strand has passed, only the last can be among those that it has left.
proof fn done_up_to(start: Strand, stop: Strand, long: [Id], short: [Id], last: Id) {
  spec i = min(stop.long.at, start.long.end)
  spec j = min(stop.short.at, start.short.end)
  spec long_done = start.long.done(long, stop.long.at)
  spec short_done = start.short.done(short, stop.short.at)
  spec long_left = start.long.left(long, stop.long.at)
  spec short_left = start.short.left(short, stop.short.at)

  require is_ascending(long),
    is_ascending(short),
    start.fits(long, short),
    start.can_reach(stop, long, short)
  require i > start.long.at or j > start.short.at,
    last == max(long[..i].last() else 0, short[..j].last() else 0)

  claim every k in 0..long_left.size { last <= long_left[k] }
  claim every k in 0..short_left.size { last <= short_left[k] }
  claim every x: Id {
    if long_left.count_of(x) + short_left.count_of(x) > 0 {
      (long_done.count_of(x) + short_done.count_of(x) > 0) == (x <= last)
    }
  }

  prove long_done.count_of(last) + short_done.count_of(last) > 0
}
