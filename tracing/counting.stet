// Works out the traced parcels' counts through a request as it's written, without merging any list.
//
// Only counts above zero are kept. A step goes through its shorter side, or else through a side
// that it uses up, so the work follows the number of sightings, however the request is nested.

part proofs/counting

import ../merging/model
import ../merging/rules { Id, Repeats, Rule }
import ../planning/meaning { Value }
import ../terms { Term }
import ./runs { Run }
import ./trace { Shortfall, add_up_to, missing }

// Each parcel's count, by its index.
pub type Counts = Map<Size, Size>

pub spec fn count_in(counts: Counts, parcel: Size) -> Int { counts.get(parcel) else 0 }

// A whole expression among the terms so far.
type Part { first_use: Size, counts: Counts }

// Returns the counts in the result, and each parcel's shortfalls, with inner subtractions first.
// `found` has the runs in each use of a list, and the first of those is numbered `first_use`.
pub fn follow(
  terms: Deque<Term>,
  repeats: Repeats,
  first_use: Size,
  found: [List<Run>],
  parcels: [Id],
) -> (Counts, List<List<Shortfall>>) {
  spec lists = meaning.lists(terms.items())
  spec value = meaning.value(terms.items(), repeats)

  proved require meaning.is_expression(terms.items()), first_use <= rules.longest_list
  proved require meaning.total_size(terms.items()) <= rules.most_entries
  proved require found.size == lists.size,
    every use in 0..found.size { runs.are_runs(found[use], lists[use].ids, parcels) }

  claim every p in 0..parcels.size { count_in(result.0, p) == value.ids.count_of(parcels[p]) }
  claim result.1.size == parcels.size
  claim every p in 0..parcels.size { add_up_to(result.1[p], value.excess.count_of(parcels[p])) }
  claim every p in 0..parcels.size { missing(result.1[p]) <= rules.most_entries }

  var stack = List<Part>(), uses: Size = 0
  var shortfalls = List.filled(parcels.size, List<Shortfall>())
  for position, term in terms {
    spec done = terms.items()[..position]
    spec values = meaning.values(done, repeats)

    invariant uses == meaning.lists(done).size and stack.size <= uses
    invariant stand_for(stack, shortfalls, values, parcels)

    proof {
      meaning.next_term(terms.items(), position, repeats)
      next_list(terms.items(), position, repeats)
    }

    match term {
      :list(_list) => {
        proof model.weighed_counts(repeats, _list.ids)
        counts = of_list(repeats, found[uses], proof_only(_list.ids), proof_only(parcels))
        stack.push(Part { first_use: first_use + uses, counts })
        uses += 1
      }
      :operator(operator) => {
        rule = Rule { operator, repeats }
        spec parts = stack
        spec earlier = shortfalls
        proof last_two_fit(repeats, parts, earlier, values, parcels)
        right = pop(edit stack)
        left = pop(edit stack)
        if rule.has_excess() {
          add_shortfalls(left.counts, right, first_use + uses - 1, edit shortfalls)
        }

        counts = of_merge(rule, take left.counts, take right.counts)
        stack.push(Part { first_use: left.first_use, counts })
        proof last_two_join(
          rule,
          parts,
          earlier,
          values,
          parcels,
          stack[stack.size - 1],
          shortfalls,
        )
      }
    }
  }

  proof {
    meaning.values_are_sorted(terms.items(), repeats)
    meaning.counts_are_bounded(terms.items(), repeats)
  }

  prove identical(terms.items()[..terms.size], terms.items())
  prove meaning.values(terms.items(), repeats) == [value]
  prove every x: Id { value.excess.count_of(x) <= rules.most_entries } by {
    prove value.ids.count_of(x) + value.excess.count_of(x) <= rules.most_entries
  }

  (pop(edit stack).counts, shortfalls)
}

inline fn pop(edit stack: List<Part>) -> Part { stack.pop() else never }

fn of_list(
  repeats: Repeats,
  found: [Run],
  ids: ProofOnly<List<Id>>,
  parcels: ProofOnly<List<Id>>,
) -> Counts {
  proved require runs.are_runs(found, ids, parcels), parcels.size <= rules.most_entries

  claim is_sparse(result, parcels.size)
  claim every p in 0..parcels.size {
    count_in(result, p) == model.weight(repeats, ids.count_of(parcels[p]))
  }

  var counts = Counts()
  counts.reserve(found.size)
  for k, run in found {
    invariant every p in 0..parcels.size {
      count_in(counts, p)
        == if found[..k].count(other => other.parcel == p) > 0 {
          model.weight(repeats, ids.count_of(parcels[p]))
        } else {
          0
        }
    }

    counts[run.parcel] = if repeats is :once { 1 } else { run.count }
  }

  counts
}

fn of_merge(rule: Rule, take left: Counts, take right: Counts) -> Counts {
  proved require rule.operator is not :comparison, can_merge(rule.repeats, left, right)
  claim is_merge(result, rule, old left, old right)

  if rule.operator is :intersection { return in_both(left, right) }

  var counts = left, other = right
  if rule.operator is :sum | :union and counts.size < other.size { swap(edit counts, edit other) }
  spec start = counts
  for parcel, count in other {
    invariant every p: Size { counts.has(p) == (count_in(counts, p) > 0) }
    invariant every p: Size {
      count_in(counts, p)
        == if _rest.has(p) {
          count_in(start, p)
        } else {
          model.kept_count(rule, count_in(start, p), count_in(other, p))
        }
    }

    kept = rule.kept(counts.get(parcel) else 0, count)
    if kept > 0 { counts[parcel] = kept } else { counts.swap_remove(parcel) }
  }

  counts
}

fn in_both(left: Counts, right: Counts) -> Counts {
  claim every p: Size {
    result.has(p) == (left.has(p) and right.has(p))
      and count_in(result, p) == min(count_in(left, p), count_in(right, p))
  }

  var counts = Counts()
  for parcel, count in right {
    invariant every p: Size {
      counts.has(p) == (left.has(p) and right.has(p) and not _rest.has(p))
        and count_in(counts, p)
          == if _rest.has(p) { 0 } else { min(count_in(left, p), count_in(right, p)) }
    }

    if left.get(parcel) is some(other) { counts[parcel] = min(count, other) }
  }

  counts
}

fn add_shortfalls(
  base: Counts,
  subtracted: Part,
  last_use: Size,
  edit shortfalls: [List<Shortfall>],
) {
  proved require is_sparse(subtracted.counts, shortfalls.size)

  claim every p in 0..shortfalls.size {
    grows_by(
      old shortfalls[p],
      shortfalls[p],
      max(count_in(subtracted.counts, p) - count_in(base, p), 0),
    )
  }

  for parcel, needed in subtracted.counts {
    invariant every p in 0..shortfalls.size {
      grows_by(
        (old shortfalls)[p],
        shortfalls[p],
        if _rest.has(p) { 0 } else { max(count_in(subtracted.counts, p) - count_in(base, p), 0) },
      )
    }

    had = base.get(parcel) else 0
    if had < needed {
      shortfalls[parcel].push(Shortfall { first_use: subtracted.first_use, last_use, had, needed })
    }
  }
}
