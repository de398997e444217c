// Merges two sorted lists a block at a time, with comparison networks in place of branches.

import ./rows { lanes }
import ./rules { Id, Merged, Repeats, Rule }
import ./skipping

const block = 2 * lanes

// Returns the sum of two lists.
//
// Each pass lays the next 16 entries of one list against those of the other, reversed. The lesser
// of each pair are the 16 smallest of all, and they rise and then fall, as the network needs.
pub simd fn interleave(repeats: Repeats, left: [Id], right: [Id]) -> Merged {
  var out = with_room(left.size + right.size), i: Size = 0, j: Size = 0
  while i + block <= left.size and j + block <= right.size {
    (a, b) = (rows.load(left, i), rows.load(left, i + lanes))
    (c, d) = (rows.reversed(rows.load(right, j + lanes)), rows.reversed(rows.load(right, j)))
    (low, high) = rows.sort_bitonic(rows.lesser(a, c), rows.lesser(b, d))
    match repeats {
      :counts => {
        out.extend(low)
        out.extend(high)
      }
      :once => {
        add_new(edit out, low)
        add_new(edit out, high)
      }
    }

    from_left =
      rows.mask_of(k => a[k] <= c[k]).count_ones() + rows.mask_of(k => b[k] <= d[k]).count_ones()
    i += from_left
    j += block - from_left
  }

  // The last block may have stopped in the middle of a run.
  if repeats is :once and out.last() is some(last) {
    i += left[i..].partition_point(id => id == last)
    j += right[j..].partition_point(id => id == last)
  }

  var merged = Merged { ids: out }
  skipping.merge(Rule { operator: :sum, repeats }, left[i..], right[j..], edit merged)
  merged
}

fn with_room(size: Size) -> List<Id> {
  var ids = List<Id>()
  ids.reserve_exact(size + block)
  ids
}

// Adds the identifiers of a sorted row that `out` doesn't already end with, each once.
inline fn add_new(edit out: List<Id>, row: rows.Row) {
  rows.add_kept(edit out, row, rows.run_starts(row) ^ u8(out.last() == row[0]))
}
