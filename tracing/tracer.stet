// Traces parcels through a request, and puts together what the caller gets back.

import parallel
import ../merging/rules { Id, Repeats }
import ../planning/merger
import ../planning/planner { Term }
import ./counting
import ./runs { Run }
import ./trace { ComparisonEntry, Entry, Shortfall, Sighting }

// `parcels` is sorted, and has no repeats. The request's uses are numbered from `first_use`.
pub fn entries(
  terms: Deque<Term>,
  first_use: Size,
  parcels: [Id],
  repeats: Repeats,
) -> List<Entry> {
  var names = List<Str>(), lists = List<[Id]>(), size: Size = 0
  for term in terms {
    :list(list) = term else continue
    size = Size.of(size + list.ids.size)
      else merger.too_many_entries(proof_only(lists), proof_only(list.ids))
    names.push(list.name)
    lists.push(list.ids)
  }

  found = parallel.filled_by(lists.size, use => runs.find(lists[use], parcels))
  var sightings = by_parcel(found, names, first_use, parcels.size)
  var (counts, shortfalls) = counting.follow(terms, repeats, first_use, found, parcels)

  var traced = List<Entry>()
  traced.reserve_exact(parcels.size)
  for parcel, id in parcels {
    traced.push(
      entry_of(id, counts.get(parcel) else 0, sightings[parcel].take(), shortfalls[parcel].take())
    )
  }

  traced
}

pub fn compared_entries(
  before: Deque<Term>,
  after: Deque<Term>,
  parcels: [Id],
  repeats: Repeats,
) -> List<ComparisonEntry> {
  var earlier = entries(before, 0, parcels, repeats)
  var later = entries(after, before.count(term => term is :list(_)), parcels, repeats)
  var compared = List<ComparisonEntry>()
  compared.reserve_exact(parcels.size)
  for parcel, id in parcels {
    edit had = earlier[parcel]
    edit has = later[parcel]
    compared.push(ComparisonEntry {
      id,
      before: had.count,
      after: has.count,
      change: has.count - had.count,
      excess: had.excess + has.excess,
      sightings: had.sightings.take() + has.sightings.take(),
      shortfalls: had.shortfalls.take() + has.shortfalls.take(),
    })
  }

  compared
}

// Turns the runs in each use of a list into the sightings of each parcel.
fn by_parcel(
  found: [List<Run>],
  names: [Str],
  first_use: Size,
  parcel_count: Size,
) -> List<List<Sighting>> {
  var sightings = List.filled(parcel_count, List<Sighting>())
  for use, in_list in found {
    for run in in_list {
      sightings[run.parcel].push(Sighting {
        use: first_use + use,
        name: names[use],
        count: run.count,
        position: run.position,
      })
    }
  }

  sightings
}

fn entry_of(
  id: Id,
  count: Size,
  take sightings: List<Sighting>,
  take shortfalls: List<Shortfall>,
) -> Entry {
  var in_order = shortfalls
  in_order.sort_by(shortfall => shortfall.first_use)
  excess = in_order.sum(shortfall => shortfall.needed - shortfall.had)
  Entry { id, count, excess, sightings, shortfalls: in_order }
}
