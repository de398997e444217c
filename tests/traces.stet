// Works out what a trace should say, a parcel at a time, from a request's two-pointer merges. It
// shares only types with the package.

import random
import ../reconcile {
  ComparisonEntry, ComparisonTrace, Entry, Id, Repeats, Shortfall, Sighting, Trace,
}
import ./plain
import ./requests { Request, Subtraction }

// Up to `max_size` parcels and often only a few, with repeats, and some that no list may hold.
pub fn drawn_parcels(edit rng: random.Rng, lists: [List<Id>], max_size: Size) -> List<Id> {
  size = rng.below(1 + [3, 20, max_size][rng.below(3)])
  List
    .filled_by(size, _ => {
      near = rng.choice(lists[rng.below(lists.size)]) else 0
      [near, near, near +% 1, near -% 1][rng.below(4)]
    })
    .sorted()
}

pub fn of_request(request: Request, lists: [List<Id>], parcels: [Id], repeats: Repeats) -> Trace {
  entries = plain.distinct(parcels).map(id => Entry {
    id,
    count: count_in(request.ids, id),
    excess: count_in(request.excess, id),
    sightings: sightings_of(id, lists, request.given),
    shortfalls: shortfalls_of(id, request.subtractions, repeats),
  })

  Trace { entries }
}

pub fn of_comparison(
  before: Request,
  after: Request,
  lists: [List<Id>],
  parcels: [Id],
  repeats: Repeats,
) -> ComparisonTrace {
  given = before.given + after.given
  subtractions =
    before.subtractions + after.subtractions.map(later => later.after(before.given.size))
  entries = plain.distinct(parcels).map(id => ComparisonEntry {
    id,
    before: count_in(before.ids, id),
    after: count_in(after.ids, id),
    change: count_in(after.ids, id) - count_in(before.ids, id),
    excess: count_in(before.excess, id) + count_in(after.excess, id),
    sightings: sightings_of(id, lists, given),
    shortfalls: shortfalls_of(id, subtractions, repeats),
  })

  ComparisonTrace { entries }
}

fn sightings_of(id: Id, lists: [List<Id>], given: [Size]) -> List<Sighting> {
  var sightings = List<Sighting>()
  for use, list in given {
    count = count_in(lists[list], id)
    position = lists[list].partition_point(other => other < id)
    if count > 0 {
      sightings.push(Sighting { use, name: "{list}", count, position })
    }
  }

  sightings
}

fn shortfalls_of(id: Id, subtractions: [Subtraction], repeats: Repeats) -> List<Shortfall> {
  if repeats is :once { return [] }

  subtractions
    .map(subtraction => Shortfall {
      first_use: subtraction.first_use,
      last_use: subtraction.last_use,
      had: count_in(subtraction.left, id),
      needed: count_in(subtraction.right, id),
    })
    .filter(shortfall => shortfall.had < shortfall.needed)
}

pub fn count_in(ids: [Id], id: Id) -> Size {
  ids.partition_point(other => other <= id) - ids.partition_point(other => other < id)
}
