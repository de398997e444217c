// What a caller can count on, said without the model that the code's own claims use.

import ./merging/model
import ./merging/rules { Id, Repeats, Rule }
import ./planning/meaning
import ./reconcile { Expression, Outcome }

spec fn is_in_order(ids: [Id]) -> Bool {
  every i in 1..ids.size { ids[i - 1] <= ids[i] }
}

// Both lists of any outcome are sorted. With repeats as one entry, no parcel appears twice, and
// there's no excess.
pub fn outcomes_are_in_order(request: Expression, repeats: Repeats) -> ProofOnly<Bool> {
  claim result

  Outcome { ids, excess, .. } = request.evaluate(repeats)
  proof reconcile.value_is_sorted(request, repeats)

  proof_only(
    is_in_order(ids)
      and is_in_order(excess)
      and if repeats is :once {
        excess == [] and every i in 1..ids.size { ids[i - 1] < ids[i] }
      }
  )
}

// A list by itself has just the parcels that were handed in.
pub fn a_list_is_its_entries(ids: List<Id>, id: Id) -> ProofOnly<Bool> {
  claim if succeeds { result }

  given = reconcile.list("given", ids)
  (counted, once) = (given.evaluate(:counts), given.evaluate(:once))
  proof model.distinct_counts(ids)

  proof_only(
    counted.ids == ids and counted.excess == [] and once.ids.count_of(id) == Int(ids.has(id))
  )
}

// A batch that's taken moves no old entry, and none is lost or added. One that's refused leaves no
// mark. Either way, a request that was made from the list earlier keeps its answer.
pub fn a_batch_only_adds_to_the_end(
  list: Expression,
  other: Expression,
  batch: List<Id>,
) -> ProofOnly<Bool> {
  claim result

  var scans = copy list, is_taken = true
  request = scans.minus(other)
  (had, answer) = (scans.evaluate(:counts).ids, request.evaluate(:counts))
  scans.add_batch(batch) catch _ { is_taken = false }
  (has, again) = (scans.evaluate(:counts).ids, request.evaluate(:counts))

  proof_only(
    has == (if is_taken { had + batch } else { had })
      and (again.ids, again.excess) == (answer.ids, answer.excess)
  )
}

// A list is taken in two parts exactly if the whole is in order, wherever it's cut.
pub fn a_list_can_come_in_parts(ids: List<Id>, batch: List<Id>) {
  claim succeeds == is_in_order(ids + batch)

  var scans = reconcile.list("scans", ids)
  scans.add_batch(batch)
}

// No parcel vanishes in a subtraction, or comes from nowhere. It only adds to the excess if none of
// it is left.
pub fn no_parcel_vanishes(a: Expression, b: Expression, id: Id) -> ProofOnly<Bool> {
  claim result

  (had, taken, outcome) = (a.evaluate(:counts), b.evaluate(:counts), a.minus(b).evaluate(:counts))
  proof counts_of(Rule { operator: :difference, repeats: :counts }, a, b)
  spec missing = outcome.excess.count_of(id) - had.excess.count_of(id) - taken.excess.count_of(id)
  proof_only(
    had.ids.count_of(id) + missing == taken.ids.count_of(id) + outcome.ids.count_of(id)
      and (missing == 0 or (missing > 0 and outcome.ids.count_of(id) == 0))
  )
}

// The other operators' counts are those in README.md's table. They neither hide nor add an excess.
pub fn counts_are_as_documented(a: Expression, b: Expression, id: Id) -> ProofOnly<Bool> {
  claim result

  (left, right) = (a.evaluate(:counts), b.evaluate(:counts))
  sum = a.plus(b).evaluate(:counts)
  union = a.union(b).evaluate(:counts)
  intersection = a.intersection(b).evaluate(:counts)
  proof {
    counts_of(Rule { operator: :sum, repeats: :counts }, a, b)
    counts_of(Rule { operator: :union, repeats: :counts }, a, b)
    counts_of(Rule { operator: :intersection, repeats: :counts }, a, b)
  }

  spec m = left.ids.count_of(id)
  spec n = right.ids.count_of(id)
  spec excess = left.excess.count_of(id) + right.excess.count_of(id)
  proof_only(
    (sum.ids.count_of(id), sum.excess.count_of(id)) == (m + n, excess)
      and (union.ids.count_of(id), union.excess.count_of(id)) == (max(m, n), excess)
      and (intersection.ids.count_of(id), intersection.excess.count_of(id)) == (min(m, n), excess)
  )
}

// With repeats as one entry, a result goes only by which parcels its two sides have. So repeating
// an entry in a list changes nothing.
pub fn once_is_about_sets(a: Expression, b: Expression, id: Id) -> ProofOnly<Bool> {
  claim result

  (left, right) = (a.evaluate(:once).ids, b.evaluate(:once).ids)
  (sum, union) = (a.plus(b).evaluate(:once).ids, a.union(b).evaluate(:once).ids)
  (both, rest) = (a.intersection(b).evaluate(:once).ids, a.minus(b).evaluate(:once).ids)
  proof {
    counts_of(Rule { operator: :sum, repeats: :once }, a, b)
    counts_of(Rule { operator: :union, repeats: :once }, a, b)
    counts_of(Rule { operator: :intersection, repeats: :once }, a, b)
    counts_of(Rule { operator: :difference, repeats: :once }, a, b)
  }

  spec in_a = left.count_of(id) > 0
  spec in_b = right.count_of(id) > 0
  proof_only(
    sum.count_of(id) == Int(in_a or in_b)
      and union.count_of(id) == Int(in_a or in_b)
      and both.count_of(id) == Int(in_a and in_b)
      and rest.count_of(id) == Int(in_a and not in_b)
  )
}

// Applying the changes to what was there before gives what's there after. No parcel is listed
// twice, or without having changed.
pub fn changes_lead_to_after(
  before: Expression,
  after: Expression,
  repeats: Repeats,
  id: Id,
) -> ProofOnly<Bool> {
  claim result

  (had, has) = (before.evaluate(repeats).ids, after.evaluate(repeats).ids)
  changes = before.changes_to(after, repeats).changes
  spec amount = changes.sum(change => if change.id == id { change.amount } else { 0 })
  proof_only(
    had.count_of(id) + amount == has.count_of(id) and every i,
    change in changes {
      change.amount != 0 and (i == 0 or changes[i - 1].id < change.id)
    },
  )
}

// A trace has each parcel that was asked about, with the count and the excess that evaluating
// gives. Its shortfalls add up to that excess, and with repeats as one entry it has none.
pub fn traces_agree_with_outcomes(
  request: Expression,
  parcels: List<Id>,
  repeats: Repeats,
) -> ProofOnly<Bool> {
  claim if succeeds { result }

  Outcome { ids, excess, .. } = request.evaluate(repeats)
  entries = request.trace(parcels, repeats).entries
  proof reconcile.value_is_sorted(request, repeats)

  proof_only(
    entries.map(entry => entry.id) == parcels.deduped() and every entry in entries {
      entry.count == ids.count_of(entry.id)
        and entry.excess == excess.count_of(entry.id)
        and entry.excess == entry.shortfalls.sum(shortfall => shortfall.needed - shortfall.had)
        and (repeats is :counts or (entry.count <= 1 and entry.shortfalls.size == 0))
    }
  )
}

// A comparison's trace has the two results' counts, and the change and the excess that comparing
// gives.
pub fn traces_agree_with_comparisons(
  before: Expression,
  after: Expression,
  parcels: List<Id>,
  repeats: Repeats,
) -> ProofOnly<Bool> {
  claim if succeeds { result }

  (had, has) = (before.evaluate(repeats).ids, after.evaluate(repeats).ids)
  comparison = before.changes_to(after, repeats)
  entries = before.trace_changes_to(after, parcels, repeats).entries
  proof {
    reconcile.value_is_sorted(before, repeats)
    reconcile.value_is_sorted(after, repeats)
    model.sum_has_all(before.value(repeats).excess, after.value(repeats).excess)
  }

  proof_only(
    every entry in entries {
      (entry.before, entry.after) == (had.count_of(entry.id), has.count_of(entry.id))
        and entry.change
          == comparison.changes.sum(change => if change.id == entry.id { change.amount } else { 0 })
        and entry.excess == comparison.excess.count_of(entry.id)
        and entry.excess == entry.shortfalls.sum(shortfall => shortfall.needed - shortfall.had)
        and (repeats is :counts or entry.shortfalls.size == 0)
    }
  )
}

// A sighting never sends a caller to another parcel's scan record, or past one of this parcel's.
pub fn sightings_lead_to_records(
  request: Expression,
  parcels: List<Id>,
  repeats: Repeats,
) -> ProofOnly<Bool> {
  claim if succeeds { result }

  entries = request.trace(parcels, repeats).entries
  proof_only(
    every entry in entries {
      every sighting in entry.sightings {
        ids = request.lists()[sighting.use].ids
        ids[sighting.position] == entry.id and not ids[..sighting.position].has(entry.id)
      }
    }
  )
}

proof fn counts_of(rule: Rule, a: Expression, b: Expression) {
  spec left = a.value(rule.repeats)
  spec right = b.value(rule.repeats)
  spec merged = meaning.of_merge(rule, left, right)

  claim every x: Id {
    (m, n) = (left.ids.count_of(x), right.ids.count_of(x))
    merged.ids.count_of(x) == model.kept_count(rule, m, n)
      and merged.excess.count_of(x)
        == left.excess.count_of(x) + right.excess.count_of(x) + model.excess_count(rule, m, n)
  }

  reconcile.value_is_sorted(a, rule.repeats)
  reconcile.value_is_sorted(b, rule.repeats)
  meaning.counts_of_merge(rule, left, right)
}
