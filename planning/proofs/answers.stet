// Why the last job has the answer, and the reports have all the excess.

part of answers

spec fn counted_sum() -> Rule { Rule { operator: :sum, repeats: :counts } }

spec fn excess_count(reports: [Report], id: Id) -> Int {
  reports.sum(report => report.excess.count_of(id))
}

proof fn is_the_only_one(merger: Merger, answer: Operand) {
  require every operand: Operand { merger.free.count_of(operand) == [answer].count_of(operand) }

  claim merger.free.size == 1
    and merger.jobs.size == merger.lists.size - 1
    and is_ascending(answer.ids)
  claim answer.ids
    == if merger.jobs.last() is some(job) { job.ids(merger.repeats) } else { merger.lists[0] }

  prove is_permutation(merger.free, [answer])
}

proof fn is_the_answer(merger: Merger, answer: Operand, ids: [Id]) {
  require every operand: Operand { merger.free.count_of(operand) == [answer].count_of(operand) }
  require is_ascending(ids), every x: Id { answer.count(merger.repeats, x) == ids.count_of(x) }

  claim merger.free.size == 1 and merger.lists.size > 0
  claim ids
    == if merger.jobs.last() is some(job) {
      job.ids(merger.repeats)
    } else {
      model.weighed(merger.repeats, merger.lists[0])
    }

  is_the_only_one(merger, answer)
  if merger.jobs.last() is some(job) {
    model.merge_follows_rule(job.rule(merger.repeats), job.left.ids, job.right.ids)
    model.same_counts_are_equal(ids, answer.ids)
  } else {
    model.weighed_counts(merger.repeats, answer.ids)
    model.same_counts_are_equal(ids, model.weighed(merger.repeats, answer.ids))
  }
}

proof fn have_all_excess(merger: Merger, reports: [Report]) {
  require reports.size == merger.jobs.size,
    every j, job in merger.jobs { reports[j].excess == job.excess(merger.repeats) }

  claim every j, job in merger.jobs { is_ascending(reports[j].excess) } by {
    model.merge_follows_rule(job.rule(merger.repeats), job.right.ids, job.left.ids)
  }

  claim every x: Id { excess_count(reports, x) == merger.excess_count(x) }
}

proof fn only_one_has_excess(reports: [Report], first: Int) {
  require 0 <= first < reports.size,
    every k, report in reports { k == first or report.excess.size == 0 }

  claim every x: Id {
    excess_count(reports, x) == reports[first].excess.count_of(x)
  }
}

proof fn two_have_excess(reports: [Report], first: Int) {
  require 0 <= first < reports.size, reports[first].excess.size > 0
  require any report in reports[first + 1..] { report.excess.size > 0 }

  claim reports.count(report => report.excess.size > 0) >= 2
}
