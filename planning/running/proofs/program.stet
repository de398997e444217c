// Why the jobs on a slice give that slice of their whole results.

part of program

pub spec fn Program.has_parts(self, lists: [[Id]], range: Range) -> Bool {
  range.start <= range.end
    and lists.size == @given.size
    and every k in 0..lists.size { lists[k] == range.of(@given[k]) }
}

// The reports of the turns that are `done` are right, and still have the results that the turns
// from `next` on will read.
pub spec fn Program.are_ready(self, reports: [Report], range: Range, done: Int, next: Int) -> Bool {
  reports.size == @jobs.size and every k in 0..reports.size {
    if @order.turns[k] < done {
      reports[k].is_of(@jobs[k], @repeats, range)
        and reports[k].excess == range.of(@jobs[k].excess(@repeats))
        and (@roles.of_jobs[k] is :branch
          or @turn_of_reader(k) < next
          or reports[k].ids == range.of(@jobs[k].ids(@repeats)))
    }
  }
}

spec fn Program.turn_of_reader(self, job: Int) -> Int {
  @order.turns.get(sums.reader(@jobs, @roles.doers, job)) else @order.jobs.size
}

// The jobs whose results this one uses, or reads for its tree, have had their turns.
proof fn inputs_are_earlier(program: Program, position: Int) {
  require 0 <= position < program.jobs.size

  spec jobs = program.jobs
  spec turns = program.order.turns

  claim every k in 0..jobs.size {
    if jobs[position].uses_result(k) or sums.reader(jobs, program.roles.doers, k) == position {
      turns[k] < turns[position]
    }
  }

  doers_are_no_earlier(program, 0)
}

proof fn doers_are_no_earlier(program: Program, first: Int) {
  spec turns = program.order.turns

  require 0 <= first <= program.jobs.size
  decreases program.jobs.size - first

  claim every k in first..program.jobs.size { turns[k] <= turns[program.roles.doers[k]] }

  if first < program.jobs.size { doers_are_no_earlier(program, first + 1) }
}

pub proof fn results_are_sorted(program: Program) {
  claim every job in program.jobs {
    model.is_ascending(job.ids(program.repeats)) and model.is_ascending(job.excess(program.repeats))
  } by {
    model.merge_follows_rule(job.rule(program.repeats), job.left.ids, job.right.ids)
    model.merge_follows_rule(job.rule(program.repeats), job.right.ids, job.left.ids)
  }
}

pub proof fn all_is_within(program: Program) {
  spec repeats = program.repeats

  claim every ids in program.given { everything().of(ids) == ids }

  claim every job in program.jobs {
    everything().of(job.ids(repeats)) == job.ids(repeats)
      and everything().of(job.excess(repeats)) == job.excess(repeats)
      and model.within(job.ids(repeats), 0, 0) == []
      and model.within(job.excess(repeats), 0, 0) == []
  }
}

pub proof fn job_within(program: Program, position: Int, range: Range) {
  require 0 <= position < program.jobs.size, range.start <= range.end

  spec job = program.jobs[position]
  spec rule = job.rule(program.repeats)
  spec left = range.of(job.left.ids)
  spec right = range.of(job.right.ids)

  claim model.is_ascending(left) and model.is_ascending(right)
  claim range.of(job.ids(program.repeats)) == model.kept(rule, left, right)
  claim range.of(job.excess(program.repeats)) == model.excess(rule, left, right)
  claim if job.is_exact { model.kept(rule, left, right).size == left.size + right.size }

  model.merge_within(rule, job.left.ids, job.right.ids, range.start, range.end)
  model.merge_within(rule, job.right.ids, job.left.ids, range.start, range.end)
  model.sum_has_all(left, right)
}

proof fn leaves_add_up(program: Program, position: Int, tree: Tree, parts: [[Id]], range: Range) {
  require tree.adds_up(program.repeats, program.given, program.jobs, program.roles.doers, position),
    range.start <= range.end
  require parts.size == tree.leaves.size,
    every k in 0..parts.size { parts[k] == range.of(tree.leaves[k].ids) }

  spec sum = program.jobs[position].ids(program.repeats)

  claim model.are_ascending(parts)
    and model.is_sum(range.of(sum), parts)
    and range.of(sum).size == model.total_size(parts)

  results_are_sorted(program)
  model.counts_within(sum, range.start, range.end)
  leaves_within(tree.leaves, parts, range)
  model.size_of_sum(range.of(sum), parts)
}

proof fn leaves_within(leaves: [Operand], parts: [[Id]], range: Range) {
  require range.start <= range.end, parts.size == leaves.size
  require every k in 0..parts.size {
    model.is_ascending(leaves[k].ids) and parts[k] == range.of(leaves[k].ids)
  }

  decreases parts.size

  claim model.are_ascending(parts)
  claim every x: Id {
    model.total_count(parts, x)
      == if range.start <= x < range.end { leaves.sum(leaf => leaf.ids.count_of(x)) } else { 0 }
  }

  if parts.size > 0 {
    last = parts.size - 1
    leaves_within(leaves[..last], parts[..last], range)
    model.counts_within(leaves[last].ids, range.start, range.end)
  }
}
