// Makes sorted lists of the shapes that a merge could get wrong.

import random
import ../merging/rules { Id }

// The identifiers from `first` up to `end`.
pub fn numbers(first: Int, end: Int) -> List<Id> { List.filled_by(end - first, i => Id(first + i)) }

// Returns `count` lists of `size` entries, which take turns. List k has k, and then every
// `stride`th number after it.
pub fn interleaved(count: Size, size: Size, stride: Size) -> List<List<Id>> {
  List.filled_by(count, k => List.filled_by(size, i => Id(k + stride * i)))
}

// Returns `size` identifiers that are drawn from `first..first + span`. A span near the size gives
// a few repeats, and a much smaller one gives long runs.
pub fn drawn(edit rng: random.Rng, size: Size, first: Id, span: Int) -> List<Id> {
  claim result.is_sorted()

  List.filled_by(size, _ => first + Id(rng.below(span))).sorted()
}

// A test that takes one of these is given both kinds of lists.
pub type Kind = overlapping | related

pub fn of_kind(kind: Kind, edit rng: random.Rng, count: Size, max_size: Size) -> List<List<Id>> {
  match kind {
    :overlapping => overlapping(edit rng, count, max_size)
    :related => related(edit rng, count, max_size)
  }
}

// Returns lists of up to `max_size` entries each, from one range, so that they overlap. The range
// may start at 0, end at the largest identifier, or cross the point where the top bit flips.
pub fn overlapping(edit rng: random.Rng, count: Size, max_size: Size) -> List<List<Id>> {
  span = 1 + rng.below(1 + ((8 * max_size) >> rng.below(10)))
  first = [0, (Id(1) << 63) - Id(span / 2), Id.max_value() - Id(span - 1)][rng.below(3)]
  List.filled_by(count, _ => {
    size = rng.below(1 + (max_size >> [0, 0, 0, 2, 6][rng.below(5)]))
    var ids = drawn(edit rng, size, first, span)
    match rng.below(4) {
      0 => ids.dedup()
      1 => ids.append(drawn(edit rng, size / 4, first + Id(rng.below(span)), 1))  // One long run.
      else => {}
    }

    ids.sorted()
  })
}

// Returns a list, and then others that are made from it as a day's records are: with some entries
// missing, some that it doesn't have, and perhaps a whole stretch that's gone or is all strangers.
pub fn related(edit rng: random.Rng, count: Size, max_size: Size) -> List<List<Id>> {
  span = 1 + max_size * [1, 4, 100][rng.below(3)]
  first = [0, (Id(1) << 63) - Id(span / 2), Id.max_value() - Id(span - 1)][rng.below(3)]
  var original = drawn(edit rng, rng.below(1 + max_size), first, span)
  if rng.below(4) == 0 {
    original.append(drawn(edit rng, rng.below(50), first + Id(rng.below(span)), 1))
    original.sort()
  }

  [copy original].list() + List.filled_by(count - 1, _ => {
    percent_kept = [100, 99, 85, 85, 70, 30, 10][rng.below(7)]
    var ids = original.filter(_ => rng.below(100) < percent_kept)
    if rng.below(3) == 0 {
      at = rng.below(ids.size + 1)
      ids.remove_range(at, at + rng.below(1 + (ids.size - at) / 3))
    }

    strangers = ids.size * [0, 1, 1, 3, 10][rng.below(5)] / 100
    start = rng.below(span)
    ids.append(
      if rng.below(2) == 0 {
        drawn(edit rng, strangers, first, span)
      } else {
        drawn(edit rng, strangers, first + Id(start), 1 + (span - start - 1) / 20)
      }
    )

    ids.sorted()
  })
}
