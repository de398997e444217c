// Traces parcels through a request, and puts together what the caller gets back.

import parallel
import ../merging/rules { Id, Repeats }
import ../planning/merger
import ../planning/planner { Term }
import ./counting
import ./runs { Run }
import ./trace { Entry, Shortfall, Sighting }

// `parcels` is sorted, and has no repeats.
pub fn entries(terms: Deque<Term>, parcels: [Id], repeats: Repeats) -> List<Entry> {
  var names = List<Str>(), lists = List<[Id]>(), size: Size = 0
  for term in terms {
    :list(list) = term else continue
    size = Size.of(size + list.ids.size)
      else merger.too_many_entries(proof_only(lists), proof_only(list.ids))
    names.push(list.name)
    lists.push(list.ids)
  }

  found = parallel.filled_by(lists.size, use => runs.find(lists[use], parcels))
  var sightings = by_parcel(found, names, parcels.size)
  var shortfalls = List.filled(parcels.size, List<Shortfall>())
  counts = counting.follow(terms, repeats, found, edit shortfalls)

  var entries = List<Entry>()
  entries.reserve_exact(parcels.size)
  for parcel, id in parcels {
    entries.push(
      entry_of(id, counts.get(parcel) else 0, sightings[parcel].take(), shortfalls[parcel].take())
    )
  }

  entries
}

// Turns the runs in each use of a list into the sightings of each parcel.
fn by_parcel(found: [List<Run>], names: [Str], parcel_count: Size) -> List<List<Sighting>> {
  var sightings = List.filled(parcel_count, List<Sighting>())
  for use, in_list in found {
    for run in in_list {
      sightings[run.parcel].push(Sighting {
        use,
        name: names[use],
        count: run.count,
        position: run.position,
      })
    }
  }

  sightings
}

fn entry_of(
  id: Id,
  count: Size,
  take sightings: List<Sighting>,
  take shortfalls: List<Shortfall>,
) -> Entry {
  var in_order = shortfalls
  in_order.sort_by(shortfall => shortfall.first_use)
  excess = in_order.sum(shortfall => shortfall.needed - shortfall.had)
  Entry { id, count, excess, sightings, shortfalls: in_order }
}
