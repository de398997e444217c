// Why two diagonals find what a two-pointer merge would.

part of lockstep

spec fn is_laid_out(starts: [Strand], long: [Id], short: [Id], size: Int) -> Bool {
  is_ascending(long)
    and is_ascending(short)
    and strands.are_strands(starts, long, short, spare)
    and starts[strands.count - 1].out.end + spare <= size
    and long.size > 0
    and long[0] <= short[0]
}

spec fn written(start: Strand, strand: Strand, kept: [Id]) -> [Id] {
  kept[start.out.at..strand.out.at]
}

// The entries before `i` that have no partner before `j`.
spec fn unpaired(repeats: Repeats, ids: [Id], i: Int, other: [Id], j: Int) -> [Id] {
  strands.made(Rule { operator: :comparison, repeats }, ids, i, other, j)
}

// The strand has written, or listed as strays, the unpaired entries that it has passed.
spec fn has_compared(
  repeats: Repeats,
  long: [Id],
  short: [Id],
  start: Strand,
  strand: Strand,
  kept: [Id],
  strays: [Id],
) -> Bool {
  (i, j) = (strand.long.at, strand.short.at)
  start.can_reach(strand, long, short)
    and (i > 0 or (j < short.size and long.size > 0 and long[0] == short[j]))
    and strand.out.end == start.out.end
    and start.out.at <= strand.out.at <= min(start.out.end + 1, kept.size)
    and unpaired(repeats, long, start.long.at, short, start.short.at) + written(start, strand, kept)
      == unpaired(repeats, long, i, short, j)
    and unpaired(repeats, short, start.short.at, long, start.long.at) + strays
      == unpaired(repeats, short, j, long, i)
}

spec fn have_compared(
  repeats: Repeats,
  long: [Id],
  short: [Id],
  starts: [Strand],
  going: [Strand],
  kept: [Id],
  strays: [List<Id>],
) -> Bool {
  starts.size == going.size == strays.size and every s in 0..starts.size {
    has_compared(repeats, long, short, starts[s], going[s], kept, strays[s])
  }
}

// Two pointers come to a stray, and pass at most `misses` unpaired entries of `long` on the way.
spec fn meets_stray(long: [Id], i: Int, short: [Id], j: Int, misses: Int) -> Bool {
  decreases long.size - i

  0 <= i < long.size
    and 0 <= j < short.size
    and misses >= 0
    and (short[j] < long[i]
      or meets_stray(
        long,
        i + 1,
        short,
        j + Int(long[i] == short[j]),
        misses - Int(long[i] < short[j]),
      ))
}

spec fn is_near_a_stray(strand: Strand, long: [Id], short: [Id]) -> Bool {
  strand.long.end > 0
    and strand.out.at < strand.out.end
    and meets_stray(long, strand.long.at, short, strand.short.at, 1)
}

// How many more times the strands can stop at a stray.
spec fn patience(going: [Strand], strays_left: [Size; strands.count]) -> Int {
  require going.size == strands.count

  strays_left[0]
    + strays_left[1]
    + strays_left[2]
    + strays_left[3]
    + Int(going[0].long.end > 0)
    + Int(going[1].long.end > 0)
    + Int(going[2].long.end > 0)
    + Int(going[3].long.end > 0)
}

// What passing `ids[at]` puts out, if the other list has got to `next`.
spec fn if_unpaired(repeats: Repeats, ids: [Id], at: Int, next: Id) -> [Id] {
  if ids[at] < next and (repeats is :counts or at == 0 or ids[at - 1] != ids[at]) {
    [ids[at]]
  } else {
    []
  }
}

proof fn pass_long(repeats: Repeats, long: [Id], i: Int, short: [Id], j: Int) {
  require is_ascending(long), is_ascending(short), strands.is_pause(long, i, short, j)
  require i < long.size, j < short.size, long[i] <= short[j]

  spec next = j + Int(long[i] == short[j])

  claim strands.is_pause(long, i + 1, short, next)
  claim unpaired(repeats, long, i + 1, short, next)
    == unpaired(repeats, long, i, short, j) + if_unpaired(repeats, long, i, short[j])
  claim unpaired(repeats, short, next, long, i + 1) == unpaired(repeats, short, j, long, i)

  strands.pass(Rule { operator: :comparison, repeats }, long, i, 1, short, j, next - j)
  strands.pass(Rule { operator: :comparison, repeats }, short, j, next - j, long, i, 1)
}

proof fn pass_pairs(
  repeats: Repeats,
  long: [Id],
  i: Int,
  short: [Id],
  j: Int,
  count: Int,
  misses: Int,
) {
  require is_ascending(long), is_ascending(short), strands.is_pause(long, i, short, j)
  require 0 <= count, i + count <= long.size, j + count <= short.size
  require every k in i..i + count { long[k] == short[k - i + j] }
  decreases count

  claim strands.is_pause(long, i + count, short, j + count)
  claim unpaired(repeats, long, i + count, short, j + count) == unpaired(repeats, long, i, short, j)
  claim unpaired(repeats, short, j + count, long, i + count) == unpaired(repeats, short, j, long, i)
  claim meets_stray(long, i + count, short, j + count, misses)
    == meets_stray(long, i, short, j, misses)

  if count > 0 {
    pass_pairs(repeats, long, i, short, j, count - 1, misses)
    pass_long(repeats, long, i + count - 1, short, j + count - 1)
  }
}

// The lists pair off up to lane `first`. If they differ there, they pair off again up to lane
// `second`, with the longer one a lane ahead.
spec fn are_diagonals(
  long: [Id],
  i: Int,
  short: [Id],
  j: Int,
  first: Int,
  second: Int,
  missing: Int,
) -> Bool {
  0 <= first <= second <= block
    and i + block + 1 < long.size
    and j + block < short.size
    and missing == Int(first < block)
    and (every k in i..i + first { long[k] == short[k - i + j] })
    and (first == block or long[i + first] != short[j + first])
    and (every k in i + first + 1..i + second + 1 { long[k] == short[k - i - 1 + j] })
}

spec fn unpaired_on_diagonals(
  repeats: Repeats,
  long: [Id],
  i: Int,
  short: [Id],
  j: Int,
  first: Int,
  second: Int,
  missing: Int,
) -> [Id] {
  at_first = if missing == 1 { if_unpaired(repeats, long, i + first, short[j + first]) } else { [] }
  at_first + if_unpaired(repeats, long, i + second + missing, short[j + second])
}

proof fn pass_diagonals(
  repeats: Repeats,
  long: [Id],
  i: Int,
  short: [Id],
  j: Int,
  first: Int,
  second: Int,
  missing: Int,
) {
  require is_ascending(long), is_ascending(short), strands.is_pause(long, i, short, j)
  require are_diagonals(long, i, short, j, first, second, missing)

  spec a = long[i + second + missing]
  spec b = short[j + second]
  spec next_i = i + second + missing + 1
  spec next_j = j + second + Int(a == b)

  claim if b < a {
    meets_stray(long, i, short, j, 1)
  } else {
    (missing == 0 or long[i + first] < short[j + first])
      and strands.is_pause(long, next_i, short, next_j)
      and unpaired(repeats, short, next_j, long, next_i) == unpaired(repeats, short, j, long, i)
      and unpaired(repeats, long, next_i, short, next_j)
        == unpaired(repeats, long, i, short, j)
          + unpaired_on_diagonals(repeats, long, i, short, j, first, second, missing)
  }

  pass_pairs(repeats, long, i, short, j, first, 1)
  if missing == 1 and long[i + first] < short[j + first] {
    pass_long(repeats, long, i + first, short, j + first)
    pass_pairs(repeats, long, i + first + 1, short, j + first, second - first, 0)
  }

  if a <= b {
    pass_long(repeats, long, i + second + missing, short, j + second)
  }
}
