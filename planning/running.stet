// Does a request's merges, and reports on each.

import ../merging/methods { Method }
import ../merging/rules { Id, Repeats, Rule }
import ./merger { Job, Merger, Operand }

// What came of a job. Once a later job has used `ids`, only their `size` is left.
pub data Report { ids: List<Id>, size: Size, excess: List<Id>, method: Method }

pub fn run(merger: Merger) -> List<Report> {
  var reports = List<Report>()
  reports.reserve_exact(merger.jobs.size)
  for job in merger.jobs {
    (left, right) =
      (ids_of(job.left, merger.lists, reports), ids_of(job.right, merger.lists, reports))
    method = methods.choose(left.size, right.size)
    merged =
      methods.merge(method, Rule { operator: job.operator, repeats: merger.repeats }, left, right)
    release(job.left, edit reports)
    release(job.right, edit reports)
    size = merged.ids.size
    reports.push(Report { ids: take merged.ids, size, excess: take merged.excess, method })
  }

  reports
}

fn ids_of(operand: Operand, lists: [[Id]], reports: [Report]) -> [Id] {
  match operand.place {
    :given(list) => lists[list]
    :result_of(job) => reports[job].ids
  }
}

fn release(operand: Operand, edit reports: [Report]) {
  if operand.place is :result_of(job) { reports[job].ids = [] }
}
