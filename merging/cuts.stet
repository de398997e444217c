// Finds where a sorted list reaches each of many identifiers, which cut it into slices.

import ./model { below, is_ascending }
import ./rules { Id }

// A slice has the identifiers from its own bound up to the next one's. That covers them all.
pub spec fn bound(bounds: [Id], slice: Int) -> Int {
  if slice <= 0 { 0 } else if slice <= bounds.size { Int(bounds[slice - 1]) } else { 1 << 64 }
}

pub spec fn are_starts(starts: [Size], ids: [Id], bounds: [Id]) -> Bool {
  starts.size == bounds.size + 2
    and every slice in 0..starts.size { starts[slice] == below(ids, bound(bounds, slice)) }
}

// Returns the position where each slice starts, and then the list's size. It does a binary search
// for every bound, a level at a time, so that their cache misses overlap.
pub fn starts_in(ids: [Id], bounds: [Id]) -> List<Size> {
  proved require is_ascending(ids)
  claim are_starts(result, ids, bounds)

  var starts = List<Size>.filled(bounds.size + 2, 0), span = ids.size
  while span > 0 {
    invariant 0 <= span and starts[0] == 0
    invariant every k in 0..bounds.size { model.is_within(ids, starts[k + 1], span, bounds[k]) }

    half = (span + 1) / 2
    for k, bound in bounds {
      starts[k + 1] += half * Int(ids[starts[k + 1] + half - 1] < bound)
    }

    span -= half
  }

  starts[bounds.size + 1] = ids.size
  prove every slice in 0..starts.size { starts[slice] == below(ids, bound(bounds, slice)) } by {
    model.splits_below(ids, bound(bounds, slice))
  }

  starts
}
