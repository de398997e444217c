// Finds where a list holds the parcels that are being traced.

import ../merging/methods
import ../merging/rules { Id, Rule }
import ../merging/skipping
import ../planning/slicing

// Searching for each parcel is quicker than a merge, once a list has this many entries for each.
const entries_per_search = 64

// All the repeats of one parcel in a list. `parcel` is its index among those being traced.
pub data Run { parcel: Size, position: Size, count: Size }

// Returns a run for each of the parcels that `ids` has. Both are sorted, and `parcels` has no
// repeats.
pub fn find(ids: [Id], parcels: [Id]) -> List<Run> {
  if parcels.size * entries_per_search <= ids.size {
    by_searching(ids, parcels)
  } else {
    by_merging(ids, parcels)
  }
}

fn by_searching(ids: [Id], parcels: [Id]) -> List<Run> {
  starts = slicing.starts_in(ids, parcels)
  var runs = List<Run>()
  for parcel, id in parcels {
    position = starts[parcel + 1]
    if ids.get(position) == id { runs.push(run_at(ids, position, parcel)) }
  }

  runs
}

simd fn by_merging(ids: [Id], parcels: [Id]) -> List<Run> {
  method = methods.choose(ids.size, parcels.size)
  held = methods.merge(method, Rule { operator: :intersection, repeats: :once }, ids, parcels).ids

  var runs = List<Run>(), position: Size = 0, parcel: Size = 0
  runs.reserve_exact(held.size)
  for id in held {
    position = skip_to(ids, position, id)
    parcel = skip_to(parcels, parcel, id)
    runs.push(run_at(ids, position, parcel))
  }

  runs
}

// Returns the first position of `id`, which is `start` or later.
inline fn skip_to(ids: [Id], start: Size, id: Id) -> Size {
  if ids[start] == id { start } else { skipping.skip_from(ids, start, next => next < id) }
}

inline fn run_at(ids: [Id], position: Size, parcel: Size) -> Run {
  Run { parcel, position, count: skipping.end_of_run(ids, position, ids[position]) - position }
}
