// Why a job's slices make up its whole result.

part of rounds

// All that's below `end` has been gathered.
spec fn has_gathered<T: Item>(program: Program, gathered: Gathered<T>, end: Int) -> Bool {
  gathered.reports.size == gathered.excesses.size == program.jobs.size
    and is_answer(program, gathered.answer.entries(), Range { start: 0, end })
    and every k in 0..program.jobs.size { has_totaled(program, gathered, k, end) }
}

spec fn has_totaled<T: Item>(program: Program, gathered: Gathered<T>, job: Int, end: Int) -> Bool {
  range = Range { start: 0, end }
  gathered.reports[job].is_of(program.jobs[job], program.repeats, range)
    and gathered.excesses[job].entries()
      == range.of(listed_excess<T>(program.repeats, program.jobs, job))
}

proof fn slice_follows(program: Program, range: Range) {
  require range.start <= range.end

  spec repeats = program.repeats

  claim every job in program.jobs {
    model.within(job.ids(repeats), 0, range.start) + range.of(job.ids(repeats))
        == model.within(job.ids(repeats), 0, range.end)
      and model.within(job.excess(repeats), 0, range.start) + range.of(job.excess(repeats))
        == model.within(job.excess(repeats), 0, range.end)
  }

  claim every job in program.jobs {
    model.within(job.left.ids, 0, range.start) + range.of(job.left.ids)
        == model.within(job.left.ids, 0, range.end)
      and model.within(job.right.ids, 0, range.start) + range.of(job.right.ids)
        == model.within(job.right.ids, 0, range.end)
      and max(job.ids(repeats).size, job.excess(repeats).size) <= rules.most_entries
  } by {
    model.merge_is_no_longer(job.rule(repeats), job.left.ids, job.right.ids)
  }
}

proof fn are_at_most(program: Program, end: Int) {
  spec repeats = program.repeats

  claim every job in program.jobs {
    model.within(job.ids(repeats), 0, end).size <= job.most_kept()
      and model.within(job.excess(repeats), 0, end).size <= job.right.size
  } by {
    model.merge_is_no_longer(job.rule(repeats), job.left.ids, job.right.ids)
  }
}
