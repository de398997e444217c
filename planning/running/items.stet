// Turns the last job's merge into an answer, which is a list of identifiers or of changes.

part proofs/items

import ../../merging/model
import ../../merging/room { Keeper }
import ../../merging/rules { Id, Repeats }
import ../changes { Change }
import ../merger { Job }
import ./program { Program, job_within, results_are_sorted }
import ./ranges { Range }
import ./reports { Report, have_sizes }

// The answer comes of the last job, and there's a report for each job.
pub data Results<T: Item> { answer: List<T>, reports: List<Report> }

// Each job's report has the sizes and the excess of its two-pointer merge, and the answer stands
// for the last one.
pub spec fn Results.are_of(self, repeats: Repeats, jobs: [Job]) -> Bool {
  last = jobs.size - 1
  have_sizes(@reports, repeats, jobs)
    and T.stand_for(@answer, jobs[last].ids(repeats), jobs[last].excess(repeats))
    and every j, report in @reports { report.excess == listed_excess<T>(repeats, jobs, j) }
}

// The excess in a job's report.
pub spec fn listed_excess<T: Item>(repeats: Repeats, jobs: [Job], job: Int) -> [Id] {
  excess = jobs[job].excess(repeats)
  if job == jobs.size - 1 { T.excess_left(excess) } else { excess }
}

// What an answer is a list of.
//
// The members have no `require` or `claim`. With one, `stet add` takes it that importers can make
// their own instances of the package's generic functions, and no longer proves their guards.
pub trait Item: Plain + Equal {
  // What unused room holds.
  const blank: Self

  // The items are the answer, if the last job's merge has this result and excess.
  spec stand_for(items: [Self], ids: [Id], excess: [Id]) -> Bool

  // What's then left in the last job's report of that excess.
  spec excess_left(excess: [Id]) -> [Id]

  // The most items that the answer could have.
  most_from(program: Program) -> Size

  // The answer for a slice whose entries are all `id`, from the sizes in the last job's report.
  of_run(id: Id, edit last: Report) -> List<Self>
}

// The last job's result is the answer, and its excess is reported like any other job's.
Id is Item {
  blank = 0

  spec fn stand_for(items: [Id], ids: [Id], _excess: [Id]) -> Bool { items == ids }
  spec fn excess_left(excess: [Id]) -> [Id] { excess }

  fn most_from(program: Program) -> Size { program.jobs[program.jobs.size - 1].most_kept() }

  fn of_run(id: Id, edit last: Report) -> List<Id> {
    last.excess = List.filled(last.excess_size, id)
    List.filled(last.size, id)
  }
}

// The last job's result is the gains, and its excess is the losses. Both go into the changes, so it
// leaves no excess to report.
Change is Item {
  blank = Change { id: 0, amount: 0 }

  spec fn stand_for(items: [Change], gains: [Id], losses: [Id]) -> Bool {
    changes.are_changes(items, gains, losses)
  }

  spec fn excess_left(_losses: [Id]) -> [Id] { [] }

  fn most_from(program: Program) -> Size {
    last = program.jobs[program.jobs.size - 1]
    last.left.size + last.right.size
  }

  fn of_run(id: Id, edit last: Report) -> List<Change> {
    amount = last.size - last.excess_size
    if amount == 0 { [] } else { [Change { id, amount }] }
  }
}

// Does all the jobs on a slice, and takes the last one's result as the answer.
pub fn ids_of_slice(
  program: Program,
  lists: [[Id]],
  keeper: Keeper,
  range: ProofOnly<Range>,
) -> Results<Id> {
  proved require program.has_parts(lists, range)
  claim has_run(program, result, range)

  last = program.jobs.size - 1
  var reports = program.do_turns(lists, program.order.jobs.size, range)
  var answer = reports[last].ids.take()
  (left, right) = program.input_sizes(last, lists, reports)
  room.trim_merged(edit answer, program.jobs[last].operator, left, right, keeper)
  Results { answer, reports }
}

// The same for a comparison. Its two lists have a repeat for each count, and may be far longer than
// its changes, so each slice's are tallied and dropped.
pub fn changes_of_slice(
  program: Program,
  lists: [[Id]],
  range: ProofOnly<Range>,
) -> Results<Change> {
  proved require program.has_parts(lists, range)
  claim has_run(program, result, range)

  last = program.jobs.size - 1
  var reports = program.do_turns(lists, program.order.jobs.size, range)
  proof can_tally(program, range)
  answer = changes.tally(reports[last].ids.take(), reports[last].excess.take())
  Results { answer, reports }
}
