// What each job did, from which a plan's steps are written.

import ../../merging/methods { Method }
import ../../merging/rules { Id, Repeats }
import ../merger { Job }
import ./ranges { Range }

// What a job did, on one slice or on several.
pub data Report {
  // The result waits here until a later job reads it, or it becomes the answer. Only its `size`
  // stays.
  ids: List<Id> = [],
  size: Size = 0,
  excess: List<Id> = [],
  excess_size: Size = 0,
  // How many more of the two lists' entries went through a network than through skipping searches.
  network_lead: Int = 0,
}

// Each slice chooses by its own sizes, so this is the method that took most of the entries.
pub fn Report.method(self) -> Method {
  if @network_lead > 0 { :network } else { :skipping }
}

// The report on a sum of counts, which has all its lists' entries, and no excess.
pub fn of_sum(size: Size, method: Method, take ids: List<Id> = []) -> Report {
  Report { ids, size, network_lead: lead(size, method) }
}

pub fn lead(entries: Size, method: Method) -> Int {
  if method is :network { entries } else { -entries }
}

// The report has the sizes of the job's two-pointer merge, within a slice.
pub spec fn Report.is_of(self, job: Job, repeats: Repeats, range: Range) -> Bool {
  @size == range.of(job.ids(repeats)).size
    and @excess_size == range.of(job.excess(repeats)).size
    and @network_lead.abs() <= range.of(job.left.ids).size + range.of(job.right.ids).size
}

// There's a report for each job, with the sizes of its whole merge.
pub spec fn have_sizes(reports: [Report], repeats: Repeats, jobs: [Job]) -> Bool {
  reports.size == jobs.size > 0 and every j, job in jobs {
    reports[j].size == job.ids(repeats).size and reports[j].excess_size == job.excess(repeats).size
  }
}
