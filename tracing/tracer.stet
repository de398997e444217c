// Traces parcels through a request, and puts together what the caller gets back.

part proofs/tracer

import ../merging/model
import ../merging/rules { Id, Repeats }
import ../planning/meaning
import ../terms { Named, Term }
import ./counting
import ./runs { Run }
import ./trace { ComparisonEntry, Entry, Shortfall, Sighting, add_up_to, are_sightings, missing }

// Returns an entry for each of `parcels`. The request's uses are numbered from `first_use`.
pub fn entries(
  terms: Deque<Term>,
  first_use: Size,
  parcels: [Id],
  repeats: Repeats,
) -> List<Entry> {
  spec named = meaning.lists(terms.items())
  spec value = meaning.value(terms.items(), repeats)

  proved require meaning.is_expression(terms.items()),
    runs.is_rising(parcels),
    first_use <= rules.longest_list

  claim result.size == parcels.size
  claim every p, entry in result {
    entry.id == parcels[p]
      and entry.is_of(value, named, first_use)
      and entry.excess <= rules.most_entries
  }

  (names, lists) = uses_in(terms)
  found = runs.find_in_each(lists, parcels)
  var sightings = by_parcel(found, names, first_use, parcels, proof_only(named))
  var (counts, shortfalls) = counting.follow(terms, repeats, first_use, found, parcels)

  var traced = List<Entry>()
  traced.reserve_exact(parcels.size)
  for parcel, id in parcels {
    invariant traced.size == parcel

    traced.push(
      entry_of(id, counts.get(parcel) else 0, sightings[parcel].take(), shortfalls[parcel].take())
    )
  }

  traced
}

pub fn compared_entries(
  before: Deque<Term>,
  after: Deque<Term>,
  parcels: [Id],
  repeats: Repeats,
) -> List<ComparisonEntry> {
  spec old_value = meaning.value(before.items(), repeats)
  spec new_value = meaning.value(after.items(), repeats)
  spec old_lists = meaning.lists(before.items())
  spec new_lists = meaning.lists(after.items())

  proved require meaning.is_expression(before.items()), meaning.is_expression(after.items())
  proved require runs.is_rising(parcels)

  claim result.size == parcels.size
  claim every p, entry in result {
    entry.id == parcels[p] and entry.is_of(old_value, new_value, old_lists + new_lists)
  }

  var earlier = entries(before, 0, parcels, repeats)
  var later = entries(after, before.count(term => term is :list(_)), parcels, repeats)
  var compared = List<ComparisonEntry>()
  compared.reserve_exact(parcels.size)
  for parcel, id in parcels {
    invariant compared.size == parcel

    proof sightings_join(
      earlier[parcel].sightings,
      later[parcel].sightings,
      id,
      old_lists,
      new_lists,
    )
    edit had = earlier[parcel]
    edit has = later[parcel]
    compared.push(ComparisonEntry {
      id,
      before: had.count,
      after: has.count,
      change: has.count - had.count,
      excess: had.excess + has.excess,
      sightings: had.sightings.take() + has.sightings.take(),
      shortfalls: had.shortfalls.take() + has.shortfalls.take(),
    })
  }

  compared
}

// The name and the entries of each use of a list. The limit on their sizes is that of evaluating.
fn uses_in(terms: Deque<Term>) -> (List<Str>, List<[Id]>) {
  spec named = meaning.lists(terms.items())

  proved require meaning.is_postfix(terms.items())

  claim result.0.size == result.1.size == named.size and model.are_ascending(result.1)
  claim every use, list in named { result.0[use] == list.name and result.1[use] == list.ids }
  claim meaning.total_size(terms.items()) <= rules.most_entries

  var names = List<Str>(), lists = List<[Id]>(), size: Size = 0
  for position, term in terms {
    spec done = meaning.lists(terms.items()[..position])

    invariant names.size == lists.size == done.size and model.are_ascending(lists)
    invariant every use, list in done { names[use] == list.name and lists[use] == list.ids }
    invariant size == model.total_size(lists) == meaning.total_size(terms.items()[..position])

    proof meaning.next_term(terms.items(), position, :counts)
    :list(list) = term else continue
    size = Size.of(size + list.ids.size)
      else rules.too_many_entries(proof_only(lists), proof_only(list.ids))
    names.push(list.name)
    lists.push(list.ids)
  }

  (names, lists)
}

// Turns the runs in each use of a list into the sightings of each parcel.
fn by_parcel(
  found: [List<Run>],
  names: [Str],
  first_use: Size,
  parcels: [Id],
  lists: ProofOnly<List<Named>>,
) -> List<List<Sighting>> {
  proved require found.size == names.size == lists.size, first_use <= rules.longest_list
  proved require every use in 0..found.size {
    names[use] == lists[use].name and runs.are_runs(found[use], lists[use].ids, parcels)
  }

  claim result.size == parcels.size
  claim every p in 0..parcels.size { are_sightings(result[p], parcels[p], lists, first_use) }

  var sightings = List.filled(parcels.size, List<Sighting>())
  for use, in_list in found {
    invariant every p in 0..parcels.size {
      are_sightings(sightings[p], parcels[p], lists[..use], first_use)
    }

    for k, run in in_list {
      invariant every p in 0..parcels.size {
        if in_list[..k].count(other => other.parcel == p) > 0 {
          are_sightings(sightings[p], parcels[p], lists[..use + 1], first_use)
        } else {
          are_sightings(sightings[p], parcels[p], lists[..use], first_use)
        }
      }

      prove in_list[..k].count(other => other.parcel == run.parcel) == 0
      sightings[run.parcel].push(Sighting {
        use: first_use + use,
        name: names[use],
        count: run.count,
        position: run.position,
      })
    }
  }

  sightings
}

fn entry_of(
  id: Id,
  count: Size,
  take sightings: List<Sighting>,
  take shortfalls: List<Shortfall>,
) -> Entry {
  proved require add_up_to(shortfalls, missing(shortfalls)),
    missing(shortfalls) <= rules.most_entries

  claim result.id == id and result.count == count and identical(result.sightings, old sightings)
  claim result.excess == missing(old shortfalls) and add_up_to(result.shortfalls, result.excess)

  var excess = 0
  for k, shortfall in shortfalls {
    invariant 0 <= excess == missing(shortfalls[..k])

    excess += shortfall.needed - shortfall.had
  }

  var in_order = shortfalls
  in_order.sort_by(shortfall => shortfall.first_use)
  Entry { id, count, excess, sightings, shortfalls: in_order }
}
