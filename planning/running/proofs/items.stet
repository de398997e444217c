// What it takes for results to be those of a slice.

part of items

pub spec fn is_answer<T: Item>(program: Program, items: [T], range: Range) -> Bool {
  last = program.jobs[program.jobs.size - 1]
  T.stand_for(items, range.of(last.ids(program.repeats)), range.of(last.excess(program.repeats)))
}

pub spec fn has_run<T: Item>(program: Program, results: Results<T>, range: Range) -> Bool {
  range.start <= range.end
    and results.reports.size == program.jobs.size
    and is_answer(program, results.answer, range)
    and every k, report in results.reports {
      report.is_of(program.jobs[k], program.repeats, range)
        and report.excess == range.of(listed_excess<T>(program.repeats, program.jobs, k))
    }
}

// No identifier is both gained and lost.
proof fn can_tally(program: Program, range: Range) {
  require range.start <= range.end

  spec job = program.jobs[program.jobs.size - 1]
  spec gains = range.of(job.ids(program.repeats))
  spec losses = range.of(job.excess(program.repeats))

  claim model.is_ascending(gains) and model.is_ascending(losses)
  claim every x: Id { gains.count_of(x) == 0 or losses.count_of(x) == 0 }

  job_within(program, program.jobs.size - 1, range)
  model.merge_follows_rule(
    job.rule(program.repeats),
    range.of(job.left.ids),
    range.of(job.right.ids),
  )
  model.merge_follows_rule(
    job.rule(program.repeats),
    range.of(job.right.ids),
    range.of(job.left.ids),
  )
}

// The changes below a slice, and then the slice's own, are those up to its end. It's about any two
// lists of changes, so that code that's generic in its items can cite it.
pub proof fn changes_join(program: Program, range: Range) {
  require 0 <= range.start <= range.end

  claim every low: [Change] {
    every high: [Change] {
      if is_answer(program, low, Range { start: 0, end: range.start })
          and is_answer(program, high, range) {
        is_answer(program, low + high, Range { start: 0, end: range.end })
      }
    }
  } by {
    tallies_join(program, low, high, range)
  }
}

proof fn tallies_join(program: Program, low: [Change], high: [Change], range: Range) {
  require 0 <= range.start <= range.end
  require is_answer(program, low, Range { start: 0, end: range.start }),
    is_answer(program, high, range)

  claim is_answer(program, low + high, Range { start: 0, end: range.end })

  results_are_sorted(program)
  job = program.jobs[program.jobs.size - 1]
  changes.slices_join(
    low,
    high,
    job.ids(program.repeats),
    job.excess(program.repeats),
    range.start,
    range.end,
  )
}
