// Does a request's merges, and reports on each.
//
// A large request is cut into slices, and all its jobs are done on one slice before the next. So
// what one job makes is still in the cache for the job that uses it, and cores can share the
// slices.

import parallel
import ../merging/adding
import ../merging/methods { Method }
import ../merging/rules { Id, Merged, Repeats, Rule }
import ./gathering { Gathering }
import ./merger { Job, Merger, Operand }
import ./slicing { SliceSize, Slices }
import ./sums { Roles, Tree }

// A slice of this many entries, and what's made from it, fit in a core's own cache.
pub const usual_slice_size = 1 << 17

// A request with many lists gets larger slices, since each merge has a fixed cost too.
const lists_per_usual_slice = 1024

// This many slices' results are held before they're gathered.
const slices_per_round = 32

pub data Report {
  // Once a later job has used these, only their `size` is left.
  ids: List<Id>,
  size: Size,
  excess: List<Id>,
  // How many more of the two lists' entries went through a network than through skipping searches.
  network_lead: Int,
}

// Each slice chooses by its own sizes, so this is the method that took most of the entries.
pub fn Report.method(self) -> Method {
  if @network_lead > 0 { :network } else { :skipping }
}

// A job's reports on the slices so far.
type Total { size: Size = 0, excess: Gathering, network_lead: Int = 0 }

// A request's jobs, ready to be run on any slice.
type Program { repeats: Repeats, jobs: [Job], roles: Roles }

pub fn run(merger: Merger, slice_size: SliceSize) -> List<Report> {
  require merger.jobs.size > 0

  program = Program { repeats: merger.repeats, jobs: merger.jobs, roles: sums.roles(merger) }
  scaled_size = max(slice_size, slice_size * merger.lists.size / lists_per_usual_slice)
  if merger.lists.sum(ids => ids.size) <= scaled_size { return program.run_slice(merger.lists) }

  slices = Slices(merger.lists, scaled_size)
  match program.roles.of_jobs[program.jobs.size - 1] {
    :root(tree) => program.add_slices(tree, slices)
    :alone | :branch => program.gather_slices(slices)
  }
}

// If the last job has a tree, the whole request is a sum. Then every size and method is known, and
// each slice can write straight to its place in the answer.
fn Program.add_slices(self, tree: Tree, slices: Slices) -> List<Report> {
  bounds = slices.sizes_before()
  var ids = List.filled(bounds[slices.count], Id(0))
  parallel.parts(edit ids, bounds, (slice, edit place) => {
    lists = slices.parts(slice)
    reports = @run_jobs(lists, @jobs.size - 1)
    adding.add(tree.nodes, tree.leaves.map(leaf => ids_of(leaf, lists, reports)), edit place)
  })

  var reports = @jobs.map(job => {
    method = job.planned_method() else panic("a sum's sizes are only exact if its parts' are")
    sum_report(job.left.size + job.right.size, method, [])
  })

  reports[reports.size - 1].ids = ids
  reports
}

fn Program.gather_slices(self, slices: Slices) -> List<Report> {
  var answer = Gathering(), totals = @jobs.map(_ => Total { excess: Gathering() })
  for first in 0..slices.count by slices_per_round {
    end = min(first + slices_per_round, slices.count)
    var round = parallel.filled_by(end - first, k => @run_slice(slices.parts(first + k)))
    for edit reports in round {
      answer.add(reports[reports.size - 1].ids.take())
      for job, edit report in reports {
        totals[job].size += report.size
        totals[job].excess.add(report.excess.take())
        totals[job].network_lead += report.network_lead
      }
    }

    answer.catch_up(end, slices.count)
    for edit total in totals { total.excess.catch_up(end, slices.count) }
  }

  var reports = List<Report>()
  for total in take totals {
    Total { size, excess, network_lead } = take total
    reports.push(Report { ids: [], size, excess: excess.finish(), network_lead })
  }

  reports[reports.size - 1].ids = answer.finish()
  reports
}

// `lists` has the slice's part of each of the merger's lists.
fn Program.run_slice(self, lists: [[Id]]) -> List<Report> {
  var reports = @run_jobs(lists, @jobs.size)

  // Otherwise a caller who keeps the few entries left of two long lists keeps all that room too.
  edit last = reports[reports.size - 1]
  if 4 * last.size < last.network_lead.abs() { last.ids.shrink_to_fit() }
  reports
}

fn Program.run_jobs(self, lists: [[Id]], count: Size) -> List<Report> {
  var reports = List<Report>()
  reports.reserve_exact(count)
  for position, job in @jobs[..count] {
    report = match @roles.of_jobs[position] {
      :alone => @merge(job, lists, edit reports)
      :branch => sum_report(size_of(job, lists, reports), :network, [])
      :root(tree) => {
        var ids = List.filled(size_of(job, lists, reports), Id(0))
        adding.add(tree.nodes, tree.leaves.map(leaf => ids_of(leaf, lists, reports)), edit ids)
        for leaf in tree.leaves { release(leaf, edit reports) }
        sum_report(ids.size, :network, ids)
      }
    }

    reports.push(report)
  }

  reports
}

fn Program.merge(self, job: Job, lists: [[Id]], edit reports: [Report]) -> Report {
  // The report counts all the entries for the method that was used.
  claim any methods.merge(used, _, a, b) returned _ {
    result.network_lead == if used is :network { a.size + b.size } else { -a.size - b.size }
  }

  (left, right) = (ids_of(job.left, lists, reports), ids_of(job.right, lists, reports))
  method = job.planned_method() else methods.choose(left.size, right.size)
  network_lead = lead(left.size + right.size, method)
  Merged { ids, excess } =
    methods.merge(method, Rule { operator: job.operator, repeats: @repeats }, left, right)
  release(job.left, edit reports)
  release(job.right, edit reports)
  size = ids.size
  Report { ids, size, excess, network_lead }
}

fn sum_report(size: Size, method: Method, take ids: List<Id>) -> Report {
  Report { ids, size, excess: [], network_lead: lead(size, method) }
}

fn lead(entries: Size, method: Method) -> Int {
  if method is :network { entries } else { -entries }
}

// The size of a sum.
fn size_of(job: Job, lists: [[Id]], reports: [Report]) -> Size {
  [job.left, job.right].sum(operand => match operand.place {
    :given(list) => lists[list].size
    :result_of(earlier) => reports[earlier].size
  })
}

fn ids_of(operand: Operand, lists: [[Id]], reports: [Report]) -> [Id] {
  match operand.place {
    :given(list) => lists[list]
    :result_of(job) => reports[job].ids
  }
}

fn release(operand: Operand, edit reports: [Report]) {
  if operand.place is :result_of(job) { reports[job].ids = [] }
}
