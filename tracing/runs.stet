// Finds where a list holds the parcels that are being traced.

import parallel
import ../merging/cuts
import ../merging/methods
import ../merging/model { is_ascending }
import ../merging/rules { Id, Rule }
import ../merging/skipping

// Searching for each parcel is quicker than a merge, once a list has this many entries for each.
const least_entries_per_parcel = 64

// All the repeats of one parcel in a list. `parcel` is its index among those being traced.
pub data Run { parcel: Size, position: Size, count: Size }

// Sorted, with no repeats.
pub spec fn is_rising(ids: [Id]) -> Bool {
  every j in 0..ids.size {
    every i in 0..j { ids[i] < ids[j] }
  }
}

// `ids` has `id` just `count` times, and the first is at `position`.
pub spec fn holds(ids: [Id], id: Id, count: Int, position: Int) -> Bool {
  0 < count == ids.count_of(id)
    and 0 <= position < ids.size
    and ids[position] == id
    and every k in 0..position { ids[k] != id }
}

// There's one run for each parcel that `ids` has, and no other.
pub spec fn are_runs(runs: [Run], ids: [Id], parcels: [Id]) -> Bool {
  (every run in runs {
    run.parcel < parcels.size and holds(ids, parcels[run.parcel], run.count, run.position)
  })
    and every p in 0..parcels.size {
      runs.count(run => run.parcel == p) == Int(ids.count_of(parcels[p]) > 0)
    }
}

// The cores share the lists.
pub fn find_in_each(lists: [[Id]], parcels: [Id]) -> List<List<Run>> {
  proved require model.are_ascending(lists), is_rising(parcels)

  claim result.size == lists.size
  claim every list in 0..lists.size { are_runs(result[list], lists[list], parcels) }

  parallel.filled_by(lists.size, list => find(lists[list], parcels))
}

fn find(ids: [Id], parcels: [Id]) -> List<Run> {
  proved require is_ascending(ids), is_rising(parcels)
  claim are_runs(result, ids, parcels)

  if parcels.size * least_entries_per_parcel <= ids.size {
    by_searching(ids, parcels)
  } else {
    by_merging(ids, parcels)
  }
}

fn by_searching(ids: [Id], parcels: [Id]) -> List<Run> {
  proved require is_ascending(ids)
  claim are_runs(result, ids, parcels)

  starts = cuts.starts_in(ids, parcels)
  var runs = List<Run>()
  for parcel, id in parcels {
    invariant are_runs(runs, ids, parcels[..parcel])

    proof model.splits_below(ids, id)
    position = starts[parcel + 1]
    if ids.get(position) == id { runs.push(run_at(ids, position, parcel)) }
  }

  runs
}

simd fn by_merging(ids: [Id], parcels: [Id]) -> List<Run> {
  spec rule = Rule { operator: :intersection, repeats: :once }

  proved require is_ascending(ids), is_rising(parcels)
  claim are_runs(result, ids, parcels)

  proof model.merge_follows_rule(rule, ids, parcels)
  method = methods.choose(ids.size, parcels.size)
  held = methods.merge(method, Rule { operator: :intersection, repeats: :once }, ids, parcels).ids

  var runs = List<Run>(), position: Size = 0, parcel: Size = 0
  runs.reserve_exact(held.size)
  proof {
    model.entries_are_counted(held)
    model.entries_are_counted(parcels)
  }

  for k, id in held {
    invariant every p in 0..parcels.size {
      runs.count(run => run.parcel == p) == held[..k].count_of(parcels[p])
    }

    invariant if k == 0 {
      position == 0 and parcel == 0
    } else {
      position < ids.size
        and parcel < parcels.size
        and (every i in 0..position { ids[i] < held[k - 1] })
        and ids[position] == held[k - 1]
        and parcels[parcel] == held[k - 1]
    }

    position = skip_to(ids, position, id)
    parcel = skip_to(parcels, parcel, id)
    runs.push(run_at(ids, position, parcel))
  }

  runs
}

// Returns the first position of `id`, which is `start` or later.
inline fn skip_to(ids: [Id], start: Size, id: Id) -> Size {
  proved require is_ascending(ids), ids.count_of(id) > 0, start < ids.size
  proved require every k in 0..start { ids[k] < id }

  claim result < ids.size and ids[result] == id and every k in 0..result { ids[k] < id }

  if ids[start] == id { start } else { skipping.skip_from(ids, start, next => next < id) }
}

inline fn run_at(ids: [Id], position: Size, parcel: Size) -> Run {
  proved require is_ascending(ids), position < ids.size
  proved require every k in 0..position { ids[k] < ids[position] }

  claim result.parcel == parcel and result.position == position
  claim holds(ids, ids[position], result.count, position)

  end = skipping.end_of_run(ids, position, ids[position])
  Run { parcel, position, count: end - position }
}
