// Why a job's slices make up its whole result.

part of running

// The identifiers of a slice.
pub spec data Range { start: Int, end: Int }

spec fn Range.of(self, ids: [Id]) -> [Id] { model.within(ids, @start, @end) }

spec fn everything() -> Range { Range { start: 0, end: 1 << 64 } }

spec fn range_of(bounds: [Id], slice: Int) -> Range {
  Range { start: bound(bounds, slice), end: bound(bounds, slice + 1) }
}

spec fn Program.has_parts(self, lists: [[Id]], range: Range) -> Bool {
  range.start <= range.end
    and lists.size == @given.size
    and every k in 0..lists.size { lists[k] == range.of(@given[k]) }
}

spec fn Report.is_of(self, job: Job, repeats: Repeats, range: Range) -> Bool {
  @size == range.of(job.ids(repeats)).size
    and @excess_size == range.of(job.excess(repeats)).size
    and @network_lead.abs() <= range.of(job.left.ids).size + range.of(job.right.ids).size
}

// The reports of the turns that are `done` are right, and still have the results that the turns
// from `next` on will read.
spec fn Program.are_ready(self, work: Work, range: Range, done: Int, next: Int) -> Bool {
  reports = work.reports
  reports.size == work.held.size == @jobs.size and every k in 0..reports.size {
    if @order.turns[k] < done {
      reports[k].is_of(@jobs[k], @repeats, range)
        and reports[k].excess == range.of(@jobs[k].excess(@repeats))
        and (@roles.of_jobs[k] is :branch
          or @turn_of_reader(k) < next
          or work.held[k] == range.of(@jobs[k].ids(@repeats)))
    }
  }
}

spec fn Program.turn_of_reader(self, job: Int) -> Int {
  @order.turns.get(sums.reader(@jobs, @roles.doers, job)) else @order.jobs.size
}

// The jobs whose results this one uses, or reads for its tree, have had their turns.
proof fn inputs_are_earlier(program: Program, position: Int) {
  require 0 <= position < program.jobs.size

  spec jobs = program.jobs
  spec turns = program.order.turns

  claim every k in 0..jobs.size {
    if jobs[position].uses_result(k) or sums.reader(jobs, program.roles.doers, k) == position {
      turns[k] < turns[position]
    }
  }

  doers_are_no_earlier(program, 0)
}

proof fn doers_are_no_earlier(program: Program, first: Int) {
  spec turns = program.order.turns

  require 0 <= first <= program.jobs.size
  decreases program.jobs.size - first

  claim every k in first..program.jobs.size { turns[k] <= turns[program.roles.doers[k]] }

  if first < program.jobs.size { doers_are_no_earlier(program, first + 1) }
}

// The excess in a job's report.
spec fn listed_excess<T: Item>(repeats: Repeats, jobs: [Job], job: Int) -> [Id] {
  excess = jobs[job].excess(repeats)
  if job == jobs.size - 1 { T.excess_left(excess) } else { excess }
}

spec fn Program.is_answer<T: Item>(self, items: [T], range: Range) -> Bool {
  last = @jobs[@jobs.size - 1]
  T.stand_for(items, range.of(last.ids(@repeats)), range.of(last.excess(@repeats)))
}

spec fn Program.has_run<T: Item>(self, results: Results<T>, range: Range) -> Bool {
  range.start <= range.end
    and results.reports.size == @jobs.size
    and @is_answer(results.answer, range)
    and every k, report in results.reports {
      report.is_of(@jobs[k], @repeats, range)
        and report.excess == range.of(listed_excess<T>(@repeats, @jobs, k))
    }
}

// All that's below `end` has been gathered.
spec fn Program.has_gathered<T: Item>(self, gathered: Gathered<T>, end: Int) -> Bool {
  range = Range { start: 0, end }
  gathered.reports.size == gathered.excesses.size == @jobs.size
    and @is_answer(gathered.answer.entries(), range)
    and every k in 0..@jobs.size {
      gathered.reports[k].is_of(@jobs[k], @repeats, range)
        and gathered.excesses[k].entries() == range.of(listed_excess<T>(@repeats, @jobs, k))
    }
}

proof fn results_are_sorted(program: Program) {
  claim every job in program.jobs {
    model.is_ascending(job.ids(program.repeats)) and model.is_ascending(job.excess(program.repeats))
  } by {
    model.merge_follows_rule(job.rule(program.repeats), job.left.ids, job.right.ids)
    model.merge_follows_rule(job.rule(program.repeats), job.right.ids, job.left.ids)
  }
}

proof fn all_is_within(program: Program) {
  spec repeats = program.repeats

  claim every ids in program.given { everything().of(ids) == ids }

  claim every job in program.jobs {
    everything().of(job.ids(repeats)) == job.ids(repeats)
      and everything().of(job.excess(repeats)) == job.excess(repeats)
      and model.within(job.ids(repeats), 0, 0) == []
      and model.within(job.excess(repeats), 0, 0) == []
  }
}

proof fn slice_follows(program: Program, range: Range) {
  require range.start <= range.end

  spec repeats = program.repeats

  claim every job in program.jobs {
    model.within(job.ids(repeats), 0, range.start) + range.of(job.ids(repeats))
        == model.within(job.ids(repeats), 0, range.end)
      and model.within(job.excess(repeats), 0, range.start) + range.of(job.excess(repeats))
        == model.within(job.excess(repeats), 0, range.end)
  }

  claim every job in program.jobs {
    model.within(job.left.ids, 0, range.start) + range.of(job.left.ids)
        == model.within(job.left.ids, 0, range.end)
      and model.within(job.right.ids, 0, range.start) + range.of(job.right.ids)
        == model.within(job.right.ids, 0, range.end)
      and max(job.ids(repeats).size, job.excess(repeats).size) <= rules.most_entries
  } by {
    model.merge_is_no_longer(job.rule(repeats), job.left.ids, job.right.ids)
  }
}

proof fn job_within(program: Program, position: Int, range: Range) {
  require 0 <= position < program.jobs.size, range.start <= range.end

  spec job = program.jobs[position]
  spec rule = job.rule(program.repeats)
  spec left = range.of(job.left.ids)
  spec right = range.of(job.right.ids)

  claim model.is_ascending(left) and model.is_ascending(right)
  claim range.of(job.ids(program.repeats)) == model.kept(rule, left, right)
  claim range.of(job.excess(program.repeats)) == model.excess(rule, left, right)
  claim if job.is_exact { model.kept(rule, left, right).size == left.size + right.size }

  model.merge_within(rule, job.left.ids, job.right.ids, range.start, range.end)
  model.merge_within(rule, job.right.ids, job.left.ids, range.start, range.end)
  model.sum_has_all(left, right)
}

// A slice of one identifier has just copies of it, as many as the job's rule says.
proof fn job_on_one_id(program: Program, position: Int, id: Id, range: Range) {
  require 0 <= position < program.jobs.size, (range.start, range.end) == (Int(id), id + 1)

  spec job = program.jobs[position]
  spec rule = job.rule(program.repeats)
  spec left = range.of(job.left.ids)
  spec right = range.of(job.right.ids)
  spec kept = model.kept_count(rule, left.size, right.size)
  spec excess = model.excess_count(rule, left.size, right.size)

  claim range.of(job.ids(program.repeats)) == model.copies(kept, id)
  claim range.of(job.excess(program.repeats)) == model.copies(excess, id)
  claim every x: Id {
    model.copies(kept, id).count_of(x) - model.copies(excess, id).count_of(x)
      == if x == id { kept - excess } else { 0 }
  }

  claim left.size + right.size <= rules.most_entries

  job_within(program, position, range)
  model.counts_within(job.left.ids, range.start, range.end)
  model.counts_within(job.right.ids, range.start, range.end)
  model.merge_of_runs(rule, id, right, left)
  model.count_of_copies(kept, id)
  model.count_of_copies(excess, id)
}

// No identifier is both gained and lost.
proof fn can_tally(program: Program, range: Range) {
  require range.start <= range.end

  spec job = program.jobs[program.jobs.size - 1]
  spec gains = range.of(job.ids(program.repeats))
  spec losses = range.of(job.excess(program.repeats))

  claim model.is_ascending(gains) and model.is_ascending(losses)
  claim every x: Id { gains.count_of(x) == 0 or losses.count_of(x) == 0 }

  job_within(program, program.jobs.size - 1, range)
  model.merge_follows_rule(
    job.rule(program.repeats),
    range.of(job.left.ids),
    range.of(job.right.ids),
  )
  model.merge_follows_rule(
    job.rule(program.repeats),
    range.of(job.right.ids),
    range.of(job.left.ids),
  )
}

proof fn tallies_join(program: Program, low: [Change], high: [Change], range: Range) {
  require 0 <= range.start <= range.end
  require program.is_answer(low, Range { start: 0, end: range.start }),
    program.is_answer(high, range)

  claim program.is_answer(low + high, Range { start: 0, end: range.end })

  results_are_sorted(program)
  job = program.jobs[program.jobs.size - 1]
  changes.slices_join(
    low,
    high,
    job.ids(program.repeats),
    job.excess(program.repeats),
    range.start,
    range.end,
  )
}

proof fn are_at_most(program: Program, end: Int) {
  spec repeats = program.repeats

  claim every job in program.jobs {
    model.within(job.ids(repeats), 0, end).size <= job.most_kept()
      and model.within(job.excess(repeats), 0, end).size <= job.right.size
  } by {
    model.merge_is_no_longer(job.rule(repeats), job.left.ids, job.right.ids)
  }
}

proof fn leaves_add_up(program: Program, position: Int, tree: Tree, parts: [[Id]], range: Range) {
  require tree.adds_up(program.repeats, program.given, program.jobs, program.roles.doers, position),
    range.start <= range.end
  require parts.size == tree.leaves.size,
    every k in 0..parts.size { parts[k] == range.of(tree.leaves[k].ids) }

  spec sum = program.jobs[position].ids(program.repeats)

  claim model.are_ascending(parts)
    and model.is_sum(range.of(sum), parts)
    and range.of(sum).size == model.total_size(parts)

  results_are_sorted(program)
  model.counts_within(sum, range.start, range.end)
  leaves_within(tree.leaves, parts, range)
  model.size_of_sum(range.of(sum), parts)
}

proof fn leaves_within(leaves: [Operand], parts: [[Id]], range: Range) {
  require range.start <= range.end, parts.size == leaves.size
  require every k in 0..parts.size {
    model.is_ascending(leaves[k].ids) and parts[k] == range.of(leaves[k].ids)
  }

  decreases parts.size

  claim model.are_ascending(parts)
  claim every x: Id {
    model.total_count(parts, x)
      == if range.start <= x < range.end { leaves.sum(leaf => leaf.ids.count_of(x)) } else { 0 }
  }

  if parts.size > 0 {
    last = parts.size - 1
    leaves_within(leaves[..last], parts[..last], range)
    model.counts_within(leaves[last].ids, range.start, range.end)
  }
}

// In a sum of all the lists, a slice's place is after all the entries of the slices before it.
proof fn bounds_are_positions(program: Program, slices: Slices, bounds: [Int]) {
  spec sum = program.jobs[program.jobs.size - 1].ids(program.repeats)

  require has_every_entry(sum, slices.lists), bounds.size == slices.count + 1
  require every slice in 0..bounds.size {
    bounds[slice] == model.size_below(slices.lists, bound(slices.bounds, slice))
  }

  claim bounds[0] == 0 and bounds[slices.count] == sum.size
  claim every slice in 1..bounds.size {
    0 <= bounds[slice - 1] <= bounds[slice] <= sum.size
      and range_of(slices.bounds, slice - 1).of(sum) == sum[bounds[slice - 1]..bounds[slice]]
  }
}
