// What's true of a list of jobs, however it was planned.

part of merger

// An identifier's count in an operand, as the rules see it.
pub spec fn Operand.count(self, repeats: Repeats, id: Id) -> Int {
  model.weight(repeats, @ids.count_of(id))
}

pub spec fn Job.rule(self, repeats: Repeats) -> Rule { Rule { operator: @operator, repeats } }

pub spec fn Job.ids(self, repeats: Repeats) -> [Id] {
  model.kept(@rule(repeats), @left.ids, @right.ids)
}

pub spec fn Job.excess(self, repeats: Repeats) -> [Id] {
  model.excess(@rule(repeats), @left.ids, @right.ids)
}

pub spec fn Job.uses(self, place: Place) -> Bool { @left.place == place or @right.place == place }

// An identifier's count in the excesses of all the jobs.
pub spec fn Merger.excess_count(self, id: Id) -> Int {
  @jobs.sum(job => job.excess(@repeats).count_of(id))
}

pub spec fn Operand.given_size(self) -> Int {
  if @place is :given(_) { @size } else { 0 }
}

// How many entries the jobs take from given lists.
pub spec fn given_to(jobs: [Job]) -> Int {
  jobs.sum(job => job.left.given_size() + job.right.given_size())
}

pub proof fn given_so_far(merger: Merger, position: Int) {
  require 0 <= position < merger.jobs.size

  spec job = merger.jobs[position]

  claim given_to(merger.jobs[..position + 1])
    == given_to(merger.jobs[..position]) + job.left.given_size() + job.right.given_size()
  claim given_to(merger.jobs[..position + 1]) <= given_to(merger.jobs) <= merger.entries
}

pub spec fn Merger.has_excess_of(self, other: Merger) -> Bool {
  every x: Id { @excess_count(x) == other.excess_count(x) }
}

pub spec fn Merger.has_free(self, operands: [Operand]) -> Bool {
  every operand: Operand { operands.count_of(operand) <= @free.count_of(operand) }
}

// Since `before`, jobs have been added that used up some operands, and left others in their place.
pub spec fn Merger.replaces(self, before: Merger, used: [Operand], made: [Operand]) -> Bool {
  @repeats == before.repeats and @lists == before.lists and every operand: Operand {
    @free.count_of(operand) - made.count_of(operand)
      == before.free.count_of(operand) - used.count_of(operand)
  }
}

// The operand is a given list, or the result of one of the first `count` jobs.
pub spec fn is_known(
  operand: Operand,
  repeats: Repeats,
  lists: [[Id]],
  jobs: [Job],
  count: Int,
) -> Bool {
  is_ascending(operand.ids)
    and operand.ids.size <= operand.size
    and (not operand.is_exact or operand.size == operand.ids.size)
    and match operand.place {
      :given(list) => list < lists.size and operand.ids == lists[list] and operand.is_exact
      :result_of(job) => job < min(count, jobs.size)
        and operand.ids == jobs[job].ids(repeats)
        and operand.is_exact == jobs[job].is_exact
    }
}

// Each job's operands are ready before it, and no two jobs use the same one.
pub spec fn are_jobs(repeats: Repeats, lists: [[Id]], jobs: [Job]) -> Bool {
  (every j, job in jobs {
    is_known(job.left, repeats, lists, jobs, j)
      and is_known(job.right, repeats, lists, jobs, j)
      and job.left.place != job.right.place
      and job.left.size + job.right.size <= rules.most_entries
      and job.is_exact
        == (job.operator is :sum
          and repeats is :counts
          and job.left.is_exact
          and job.right.is_exact)
  })
    and every j in 0..jobs.size {
      every i in 0..j {
        not jobs[i].uses(jobs[j].left.place) and not jobs[i].uses(jobs[j].right.place)
      }
    }
}

spec fn are_free(repeats: Repeats, lists: [[Id]], jobs: [Job], free: [Operand]) -> Bool {
  (every operand in free {
    is_known(operand, repeats, lists, jobs, jobs.size)
      and every job in jobs { not job.uses(operand.place) }
  })
    and every j in 0..free.size {
      every i in 0..j { free[i].place != free[j].place }
    }
}

// The position of the job that uses a job's result, or else the number of jobs.
pub spec fn user(jobs: [Job], job: Int) -> Int {
  jobs.find_where(later => later.uses_result(job)) else jobs.size
}

pub spec fn Job.uses_result(self, job: Int) -> Bool {
  @left.is_result(job) or @right.is_result(job)
}

pub spec fn Operand.is_result(self, job: Int) -> Bool {
  @place is :result_of(position) and position == job
}

// Each result is used or else free, and while there are only sums, so is each entry.
spec fn nothing_is_lost(lists: [[Id]], jobs: [Job], free: [Operand]) -> Bool {
  free.size + jobs.size == lists.size
    and (every k in 0..jobs.size {
      (any job in jobs { job.uses_result(k) }) or any operand in free { operand.is_result(k) }
    })
    and if every job in jobs { job.is_exact } {
      every bound: Bound {
        free.sum(operand => model.below(operand.ids, bound.value))
          == model.size_below(lists, bound.value)
      }
    }
}

spec data Bound { value: Int }

spec fn without(operands: [Operand], used: Operand) -> [Operand] {
  if operands.find_where(operand => identical(operand, used)) is some(at) {
    operands.without(at)
  } else {
    operands
  }
}

proof fn removes(operands: [Operand], used: Operand) {
  require operands.count_of(used) > 0

  spec rest = without(operands, used)

  claim is_permutation(rest + [used], operands)
    and any operand in operands { identical(operand, used) }
  claim every operand: Operand {
    rest.count_of(operand) == operands.count_of(operand) - Int(identical(operand, used))
  }

  claim every operand in rest {
    any other in operands { identical(operand, other) }
  }

  claim every operand in operands {
    identical(operand, used) or any other in rest { identical(operand, other) }
  }

  claim if (every j in 0..operands.size {
    every i in 0..j { operands[i].place != operands[j].place }
  }) {
    (every j in 0..rest.size {
      every i in 0..j { rest[i].place != rest[j].place }
    }) and every operand in rest { operand.place != used.place }
  }
}

proof fn both_are_counted(free: [Operand], left: Operand, right: Operand) {
  require every operand: Operand { [left, right].count_of(operand) <= free.count_of(operand) }

  spec rest = without(without(free, left), right)

  claim free.sum(operand => operand.size)
    == rest.sum(operand => operand.size) + left.size + right.size
  claim free.sum(operand => operand.given_size())
    == rest.sum(operand => operand.given_size()) + left.given_size() + right.given_size()

  prove [left, right].count_of(left) > 0 and [left, right].count_of(right) > 0
  removes(free, left)
  removes(without(free, left), right)
}

proof fn merges(
  repeats: Repeats,
  lists: [[Id]],
  jobs: [Job],
  free: [Operand],
  job: Job,
  made: Operand,
) {
  require are_jobs(repeats, lists, jobs),
    are_free(repeats, lists, jobs, free),
    nothing_is_lost(lists, jobs, free)
  require every operand: Operand {
    [job.left, job.right].count_of(operand) <= free.count_of(operand)
  }

  require job.is_exact
    == (job.operator is :sum and repeats is :counts and job.left.is_exact and job.right.is_exact)
  require made.is_result(jobs.size), made.ids == job.ids(repeats), made.is_exact == job.is_exact
  require job.left.size + job.right.size <= rules.most_entries
  require made.size == rules.most_kept(job.operator, job.left.size, job.right.size)

  spec rule = job.rule(repeats)
  spec rest = without(without(free, job.left), job.right)

  claim are_jobs(repeats, lists, jobs + [job])
    and are_free(repeats, lists, jobs + [job], rest + [made])
  claim nothing_is_lost(lists, jobs + [job], rest + [made])
  claim every operand: Operand {
    rest.count_of(operand) == free.count_of(operand) - [job.left, job.right].count_of(operand)
  }

  claim every x: Id {
    made.ids.count_of(x)
        == model.kept_count(rule, job.left.ids.count_of(x), job.right.ids.count_of(x))
      and job.excess(repeats).count_of(x)
        == model.excess_count(rule, job.left.ids.count_of(x), job.right.ids.count_of(x))
  }

  removes(free, job.left)
  removes(without(free, job.left), job.right)
  prove is_known(job.left, repeats, lists, jobs, jobs.size)
    and is_known(job.right, repeats, lists, jobs, jobs.size)
  model.merge_follows_rule(rule, job.left.ids, job.right.ids)
  model.merge_follows_rule(rule, job.right.ids, job.left.ids)
  model.sum_has_all(job.left.ids, job.right.ids)
  model.merge_is_no_longer(rule, job.left.ids, job.right.ids)
  prove if job.is_exact {
    every bound: Bound {
      model.below(made.ids, bound.value)
        == model.below(job.left.ids, bound.value) + model.below(job.right.ids, bound.value)
    }
  }

  prove every bound: Bound {
    free.sum(operand => model.below(operand.ids, bound.value))
      == rest.sum(operand => model.below(operand.ids, bound.value))
        + model.below(job.left.ids, bound.value)
        + model.below(job.right.ids, bound.value)
  }
}

pub spec fn is_pooling(operator: Operator) -> Bool { operator is :sum | :union | :intersection }

// An identifier's count in the merge of some operands, taken in order, or -1 if there are none.
pub spec fn pooled(rule: Rule, operands: [Operand], id: Id) -> Int {
  claim if operands.size == 0 {
    result == -1
  } else {
    0 <= result == model.weight(rule.repeats, result)
  }

  last = operands.last() else return -1
  joined(rule, pooled(rule, operands[..operands.size - 1], id), last.count(rule.repeats, id))
}

pub spec fn joined(rule: Rule, a: Int, b: Int) -> Int {
  if a < 0 { b } else if b < 0 { a } else { model.kept_count(rule, a, b) }
}

pub proof fn pools_join(rule: Rule, a: [Operand], b: [Operand]) {
  require is_pooling(rule.operator)
  decreases b.size

  claim every x: Id {
    pooled(rule, a + b, x) == joined(rule, pooled(rule, a, x), pooled(rule, b, x))
  }

  claim if b is [only] {
    every x: Id { pooled(rule, b, x) == only.count(rule.repeats, x) }
  }

  if b.size > 0 { pools_join(rule, a, b[..b.size - 1]) }
}

// So the planner is free to take the shortest lists first.
pub proof fn pools_in_any_order(rule: Rule, a: [Operand], b: [Operand]) {
  require is_pooling(rule.operator), is_permutation(a, b)
  decreases a.size

  claim every x: Id { pooled(rule, a, x) == pooled(rule, b, x) }
  claim every operand: Operand { a.count_of(operand) == b.count_of(operand) }

  prove every operand: Operand { a.count_of(operand) == b.count_of(operand) } by {
    permutation_count_of(a, b, operand)
  }

  permutation_size(a, b)
  if a.last() is some(last) {
    prove b.count_of(last) > 0
    if b.find_where(operand => identical(operand, last)) is some(at) {
      (low, high) = (b[..at], b[at + 1..])
      prove identical(b, low + [last] + high) and identical(a, a[..a.size - 1] + [last])
      pools_in_any_order(rule, a[..a.size - 1], low + high)
      pools_join(rule, low, high)
      pools_join(rule, low, [last])
      pools_join(rule, low + [last], high)
    }
  }
}

// A result's user comes after it, and is the only job that uses it.
pub proof fn users_are_later(repeats: Repeats, lists: [[Id]], jobs: [Job]) {
  require are_jobs(repeats, lists, jobs)

  claim every k in 0..jobs.size { k < user(jobs, k) <= jobs.size }
  claim every k in 0..jobs.size {
    every j in 0..jobs.size { jobs[j].uses_result(k) == (user(jobs, k) == j) }
  }
}

// With one operand left, that's the last job's result, and every other result has been used.
pub proof fn is_finished(merger: Merger) {
  require merger.free.size == 1

  spec jobs = merger.jobs

  claim if jobs.size == 0 {
    merger.lists == [merger.free[0].ids]
  } else {
    merger.free[0].ids == jobs[jobs.size - 1].ids(merger.repeats)
      and every k in 0..jobs.size - 1 { user(jobs, k) < jobs.size }
  }
}

pub spec fn has_every_entry(sum: [Id], lists: [[Id]]) -> Bool {
  every bound: Bound {
    model.below(sum, bound.value) == model.size_below(lists, bound.value)
  }
}

pub proof fn has_entries_below(sum: [Id], lists: [[Id]], bound: Int) {
  require has_every_entry(sum, lists)

  claim model.below(sum, bound) == model.size_below(lists, bound)
}

// If the last job's sizes are exact, the request is the sum of all its lists.
pub proof fn is_one_sum(merger: Merger) {
  spec jobs = merger.jobs

  require merger.free.size == 1, jobs.size > 0, jobs[jobs.size - 1].is_exact

  claim every job in jobs { job.is_exact }
  claim has_every_entry(jobs[jobs.size - 1].ids(merger.repeats), merger.lists)

  is_finished(merger)
  exact_from(merger, 0)
}

proof fn exact_from(merger: Merger, first: Int) {
  spec jobs = merger.jobs

  require merger.free.size == 1, 0 <= first < jobs.size, jobs[jobs.size - 1].is_exact
  decreases jobs.size - first

  claim every k in first..jobs.size { jobs[k].is_exact }

  if first < jobs.size - 1 {
    exact_from(merger, first + 1)
    is_finished(merger)
  }
}
