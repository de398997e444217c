// Does a slice whose entries are all one identifier. They may be millions, and a merge would take
// room for them all, but the searches that cut the slice have already counted them.

import ../../merging/model
import ../../merging/rules { Id, Rule }
import ./items { Item, Results, has_run }
import ./program { Program, job_within }
import ./ranges { Range }
import ./reports { Report, lead }

pub fn count<T: Item>(
  program: Program,
  id: Id,
  lists: [[Id]],
  range: ProofOnly<Range>,
) -> Results<T> {
  proved require program.has_parts(lists, range), (range.start, range.end) == (Int(id), id + 1)
  claim has_run(program, result, range)

  var reports = List<Report>()
  for position, job in program.jobs {
    invariant reports.size == position and every k in 0..position {
      reports[k].is_of(program.jobs[k], program.repeats, range) and reports[k].excess == []
    }

    proof job_on_one_id(program, position, id, range)
    rule = Rule { operator: job.operator, repeats: program.repeats }
    (left, right) = program.input_sizes(position, lists, reports)
    (size, excess_size) = (rule.kept(left, right), rule.excess(left, right))
    reports.push(Report { size, excess_size, network_lead: lead(left + right, :skipping) })
  }

  last = reports.size - 1
  for position in 0..last {
    invariant reports.size == program.jobs.size
    invariant every k, report in reports {
      report.is_of(program.jobs[k], program.repeats, range)
        and report.excess
          == if k < position { range.of(program.jobs[k].excess(program.repeats)) } else { [] }
    }

    proof job_on_one_id(program, position, id, range)
    reports[position].excess = List.filled(reports[position].excess_size, id)
  }

  proof job_on_one_id(program, last, id, range)
  answer = T.of_run(id, edit reports[last])
  Results { answer, reports }
}

// A slice of one identifier has just copies of it, as many as the job's rule says.
proof fn job_on_one_id(program: Program, position: Int, id: Id, range: Range) {
  require 0 <= position < program.jobs.size, (range.start, range.end) == (Int(id), id + 1)

  spec job = program.jobs[position]
  spec rule = job.rule(program.repeats)
  spec left = range.of(job.left.ids)
  spec right = range.of(job.right.ids)
  spec kept = model.kept_count(rule, left.size, right.size)
  spec excess = model.excess_count(rule, left.size, right.size)

  claim range.of(job.ids(program.repeats)) == model.copies(kept, id)
  claim range.of(job.excess(program.repeats)) == model.copies(excess, id)
  claim every x: Id {
    model.copies(kept, id).count_of(x) - model.copies(excess, id).count_of(x)
      == if x == id { kept - excess } else { 0 }
  }

  claim left.size + right.size <= rules.most_entries

  job_within(program, position, range)
  model.counts_within(job.left.ids, range.start, range.end)
  model.counts_within(job.right.ids, range.start, range.end)
  model.merge_of_runs(rule, id, right, left)
  model.count_of_copies(kept, id)
  model.count_of_copies(excess, id)
}
