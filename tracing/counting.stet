// Works out the traced parcels' counts through a request as it's written, without merging any list.
//
// Only counts above zero are kept. A step goes through its shorter side, or else through a side
// that it uses up, so the work follows the number of sightings, however the request is nested.

import ../merging/rules { Repeats, Rule }
import ../planning/planner { Term }
import ./runs { Run }
import ./trace { Shortfall }

// Each parcel's count, by its index.
pub type Counts = Map<Size, Size>

// A whole expression among the terms so far.
type Part { first_use: Size, counts: Counts }

// Returns the counts in the result, and adds to each parcel's `shortfalls` as its subtractions are
// finished, so inner ones come first. `found` has the runs in each use of a list, and the
// first of those is numbered `first_use`.
pub fn follow(
  terms: Deque<Term>,
  repeats: Repeats,
  first_use: Size,
  found: [List<Run>],
  edit shortfalls: [List<Shortfall>],
) -> Counts {
  var stack = List<Part>(), uses: Size = 0
  for term in terms {
    match term {
      :list(_) => {
        stack.push(Part { first_use: first_use + uses, counts: of_list(repeats, found[uses]) })
        uses += 1
      }
      :operator(operator) => {
        rule = Rule { operator, repeats }
        right = pop(edit stack)
        left = pop(edit stack)
        if rule.has_excess() {
          add_shortfalls(left.counts, right, first_use + uses - 1, edit shortfalls)
        }

        counts = of_merge(rule, take left.counts, take right.counts)
        stack.push(Part { first_use: left.first_use, counts })
      }
    }
  }

  pop(edit stack).counts
}

inline fn pop(edit stack: List<Part>) -> Part { stack.pop() else never }

fn of_list(repeats: Repeats, runs: [Run]) -> Counts {
  var counts = Counts()
  counts.reserve(runs.size)
  for run in runs {
    counts[run.parcel] = if repeats is :once { 1 } else { run.count }
  }

  counts
}

fn of_merge(rule: Rule, take left: Counts, take right: Counts) -> Counts {
  if rule.operator is :intersection { return in_both(left, right) }

  var counts = left, other = right
  if rule.operator is :sum | :union and counts.size < other.size { swap(edit counts, edit other) }
  for parcel, count in other {
    kept = rule.kept(counts.get(parcel) else 0, count)
    if kept > 0 { counts[parcel] = kept } else { counts.swap_remove(parcel) }
  }

  counts
}

fn in_both(left: Counts, right: Counts) -> Counts {
  var counts = Counts()
  for parcel, count in right {
    if left.get(parcel) is some(other) { counts[parcel] = min(count, other) }
  }

  counts
}

fn add_shortfalls(
  base: Counts,
  subtracted: Part,
  last_use: Size,
  edit shortfalls: [List<Shortfall>],
) {
  for parcel, needed in subtracted.counts {
    had = base.get(parcel) else 0
    if had < needed {
      shortfalls[parcel].push(Shortfall { first_use: subtracted.first_use, last_use, had, needed })
    }
  }
}
