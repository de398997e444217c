// Weighs a request's work, which decides how it's sliced.
//
// An intersection only looks up the shorter side's entries in the longer, and a difference with no
// excess does the same. However long such a list is, it adds nothing to a slice's results.

import ../merging/model
import ../merging/rules { Id, Rule }
import ./merger { Merger, given_so_far, given_to }
import ./slicing { SliceSize }

// Looking one entry up in a long list takes about as long as merging this many.
const search_cost = 512

// Every slice costs a little for each use of a list, so searches are cut into at most this many.
const most_shares = 32

pub data Load {
  // Each use of a list that isn't only searched, in the order of the jobs.
  merged: List<[Id]> = [],
  // How many entries could be merged in the time that searching the other lists takes.
  searching: Size = 0,
}

pub fn of(merger: Merger) -> Load {
  claim model.total_size(result.merged) <= rules.most_entries

  var load = Load {}
  for position, job in merger.jobs {
    invariant model.total_size(load.merged) + load.searching <= given_to(merger.jobs[..position])

    proof given_so_far(merger, position)

    // The planner puts an intersection's longer side on the right. But a result may be far shorter
    // than it thought, and the lists that a result comes from are counted anyway.
    is_turned = job.operator is :intersection and job.right.place is :result_of(_)
    (first, second) = if is_turned { (job.right, job.left) } else { (job.left, job.right) }
    if first.place is :given(list) { load.merged.push(merger.lists[list]) }

    :given(list) = second.place else continue
    if only_searches_second(Rule { operator: job.operator, repeats: merger.repeats }) {
      load.searching += Int(min(i128(second.size), i128(first.size) * search_cost))
    } else {
      load.merged.push(merger.lists[list])
    }
  }

  load
}

// An entry that only the second list has goes in neither the result nor the excess.
fn only_searches_second(rule: Rule) -> Bool { rule.kept(0, 1) == 0 and not rule.has_excess() }

// Where to cut the request. A slice gets about `slice_size` of the merged entries, or fewer if that
// lets the cores share the searching.
pub fn Load.bounds(self, slice_size: SliceSize) -> List<Id> {
  proved require model.total_size(@merged) <= rules.most_entries
  claim model.is_ascending(result)

  entries = @merged.sum(ids => ids.size)
  if entries == 0 { return [] }

  shares = min((entries + @searching).ceil_div(slice_size), most_shares)
  slicing.even_bounds(@merged, min(slice_size, entries.ceil_div(shares)))
}
