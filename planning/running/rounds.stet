// Does a large request's slices a round at a time, on several cores, and gathers their pieces.

part proofs/rounds

import parallel
import ../../merging/cuts { bound }
import ../../merging/model
import ../../merging/rules { Id }
import ../gathering { Gathering }
import ../slicing { Slices }
import ./items { Item, Results, has_run, is_answer, listed_excess }
import ./long_runs
import ./program { Program, all_is_within }
import ./ranges { Range, range_of }
import ./reports { Report, have_sizes }

// This many slices' results are held before they're gathered.
const slices_per_round = 32

// The slices so far. Each job's excess only goes into its report at the end.
type Gathered<T: Item> {
  answer: Gathering<T>,
  reports: List<Report>,
  excesses: List<Gathering<Id>>,
}

// `merge` makes a slice's piece of the answer, from its part of each list.
pub fn gather<T: Item>(
  program: Program,
  lists: [[Id]],
  bounds: [Id],
  merge: pure fn(Program, [[Id]], ProofOnly<Range>) -> Results<T>,
) -> Results<T> {
  proved require lists == program.given, model.total_size(lists) <= rules.most_entries
  proved require model.is_ascending(bounds)

  claim result.are_of(program.repeats, program.jobs)

  proof all_is_within(program)
  var gathered = Gathered {
    answer: Gathering(T.blank),
    reports: program.jobs.map(_ => Report {}),
    excesses: program.jobs.map(_ => Gathering(Id(0))),
  }

  count = bounds.size + 1
  for first in 0..count by slices_per_round {
    invariant has_gathered(program, gathered, bound(bounds, first))

    end = min(first + slices_per_round, count)
    for k, results in take pieces_of_round(program, lists, bounds, first, end, merge) {
      invariant has_gathered(program, gathered, bound(bounds, first + k))

      add_piece(program, results, edit gathered, proof_only(range_of(bounds, first + k)))
    }

    proof are_at_most(program, bound(bounds, end))
    gathered.answer.catch_up(end, count, T.most_from(program))
    for job, edit excess in gathered.excesses {
      invariant has_gathered(program, gathered, bound(bounds, end))

      excess.catch_up(end, count, program.jobs[job].right.size)
    }
  }

  var reports = take gathered.reports
  for job, excess in take gathered.excesses {
    invariant have_sizes(reports, program.repeats, program.jobs)
    invariant every k in 0..job {
      reports[k].excess == listed_excess<T>(program.repeats, program.jobs, k)
    }

    reports[job].excess = excess.finish()
  }

  Results { answer: (take gathered.answer).finish(), reports }
}

// Adds a slice's results to those of the slices before it.
fn add_piece<T: Item>(
  program: Program,
  take results: Results<T>,
  edit gathered: Gathered<T>,
  range: ProofOnly<Range>,
) {
  proved require range.start >= 0,
    has_run(program, results, range),
    has_gathered(program, gathered, range.start)

  claim has_gathered(program, gathered, range.end)
  claim every job in 0..gathered.reports.size {
    gathered.reports[job].network_lead
      == (old gathered.reports)[job].network_lead + (old results.reports)[job].network_lead
  }

  proof {
    slice_follows(program, range)
    items.changes_join(program, range)
    are_at_most(program, range.end)
  }

  spec ran = results.reports
  gathered.answer.add(take results.answer)
  for job, report in take results.reports {
    invariant gathered.reports.size == gathered.excesses.size == ran.size
    invariant every k in job..ran.size {
      identical(gathered.reports[k], (old gathered.reports)[k])
        and identical(gathered.excesses[k], (old gathered.excesses)[k])
    }

    invariant every k in 0..job {
      has_totaled(program, gathered, k, range.end)
        and gathered.reports[k].network_lead
          == (old gathered.reports)[k].network_lead + ran[k].network_lead
    }

    edit total = gathered.reports[job]
    total.size += report.size
    total.excess_size += report.excess_size
    total.network_lead += report.network_lead
    gathered.excesses[job].add(take report.excess)
  }
}

// Returns the results of the slices from `first` up to `end`.
fn pieces_of_round<T: Item>(
  program: Program,
  lists: [[Id]],
  bounds: [Id],
  first: Size,
  end: Size,
  merge: pure fn(Program, [[Id]], ProofOnly<Range>) -> Results<T>,
) -> List<Results<T>> {
  require first < end <= bounds.size + 1

  proved require lists == program.given, model.total_size(lists) <= rules.most_entries
  proved require model.is_ascending(bounds)

  claim result.size == end - first
  claim every k, results in result { has_run(program, results, range_of(bounds, first + k)) }

  // The lists are only cut at this round's bounds, since all the cuts in all the uses of a long
  // list could take gigabytes. All that earlier rounds did is then one slice, which is left alone.
  earlier = min(first, 1)
  slices = Slices(lists, bounds[first - earlier..min(end, bounds.size)])
  parallel.filled_by(end - first, k => piece_of(program, slices, earlier + k, merge))
}

fn piece_of<T: Item>(
  program: Program,
  slices: Slices,
  slice: Int,
  merge: pure fn(Program, [[Id]], ProofOnly<Range>) -> Results<T>,
) -> Results<T> {
  spec range = range_of(slices.bounds, slice)

  require 0 <= slice < slices.count
  proved require slices.lists == program.given

  claim has_run(program, result, range)

  lists = slices.parts(slice)
  if slices.only_id(slice) is some(id) {
    return long_runs.count<T>(program, id, lists, proof_only(range))
  }

  merge(program, lists, proof_only(range))
}
