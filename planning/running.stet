// Does a request's merges, and reports on each.
//
// A large request is cut into slices, and all its jobs are done on one slice before the next. So
// what one job makes is still in the cache for the job that uses it, and cores can share the
// slices.

import parallel
import ../merging/methods { Method }
import ../merging/rules { Id, Merged, Rule }
import ./gathering { Gathering }
import ./merger { Job, Merger, Operand }
import ./slicing { SliceSize, Slices }

// A slice of this many entries, and what's made from it, fit in a core's own cache.
pub const usual_slice_size = 1 << 16

// A request with many lists gets larger slices, since each merge has a fixed cost too.
const lists_per_usual_slice = 1024

// This many slices' results are held before they're gathered.
const slices_per_round = 32

pub data Report {
  // Once a later job has used these, only their `size` is left.
  ids: List<Id>,
  size: Size,
  excess: List<Id>,
  // How many more of the two lists' entries went through a network than through skipping searches.
  network_lead: Int,
}

// Each slice chooses by its own sizes, so this is the method that took most of the entries.
pub fn Report.method(self) -> Method {
  if @network_lead > 0 { :network } else { :skipping }
}

// A job's reports on the slices so far.
type Total { size: Size = 0, excess: Gathering, network_lead: Int = 0 }

pub fn run(merger: Merger, slice_size: SliceSize) -> List<Report> {
  require merger.jobs.size > 0

  scaled_size = max(slice_size, slice_size * merger.lists.size / lists_per_usual_slice)
  if merger.lists.sum(ids => ids.size) <= scaled_size { return run_slice(merger, merger.lists) }
  run_slices(merger, Slices(merger.lists, scaled_size))
}

fn run_slices(merger: Merger, slices: Slices) -> List<Report> {
  var answer = Gathering(), totals = merger.jobs.map(_ => Total { excess: Gathering() })
  for first in 0..slices.count by slices_per_round {
    end = min(first + slices_per_round, slices.count)
    var round = parallel.filled_by(end - first, k => run_slice(merger, slices.parts(first + k)))
    for edit reports in round {
      answer.add(reports[reports.size - 1].ids.take())
      for job, edit report in reports {
        totals[job].size += report.size
        totals[job].excess.add(report.excess.take())
        totals[job].network_lead += report.network_lead
      }
    }

    answer.catch_up(end, slices.count)
    for edit total in totals { total.excess.catch_up(end, slices.count) }
  }

  var reports = List<Report>()
  for total in take totals {
    Total { size, excess, network_lead } = take total
    reports.push(Report { ids: [], size, excess: excess.finish(), network_lead })
  }

  reports[reports.size - 1].ids = answer.finish()
  reports
}

// `lists` has the slice's part of each of the merger's lists.
fn run_slice(merger: Merger, lists: [[Id]]) -> List<Report> {
  var reports = List<Report>()
  reports.reserve_exact(merger.jobs.size)
  for job in merger.jobs {
    rule = Rule { operator: job.operator, repeats: merger.repeats }
    report = merge(rule, ids_of(job.left, lists, reports), ids_of(job.right, lists, reports))
    release(job.left, edit reports)
    release(job.right, edit reports)
    reports.push(report)
  }

  // Otherwise a caller who keeps the few entries left of two long lists keeps all that room too.
  edit last = reports[reports.size - 1]
  if 4 * last.size < last.network_lead.abs() { last.ids.shrink_to_fit() }
  reports
}

fn merge(rule: Rule, left: [Id], right: [Id]) -> Report {
  method = methods.choose(left.size, right.size)
  Merged { ids, excess } = methods.merge(method, rule, left, right)
  (size, entries) = (ids.size, left.size + right.size)
  Report { ids, size, excess, network_lead: if method is :network { entries } else { -entries } }
}

fn ids_of(operand: Operand, lists: [[Id]], reports: [Report]) -> [Id] {
  match operand.place {
    :given(list) => lists[list]
    :result_of(job) => reports[job].ids
  }
}

fn release(operand: Operand, edit reports: [Report]) {
  if operand.place is :result_of(job) { reports[job].ids = [] }
}
