// Plans a request, runs it, and puts together what the caller gets back.

part proofs/answers

import ../merging/model { is_ascending }
import ../merging/room
import ../merging/rows
import ../merging/rules { Id, Repeats, Rule }
import ../terms { Term }
import ./changes { Change }
import ./meaning
import ./merger { Job, Merger, Operand, is_finished, pooled }
import ./plan { Input, Plan, Source, Step }
import ./planner
import ./running
import ./running/reports { Report, have_sizes }
import ./slicing { SliceSize }

// A single list of up to this many slices, which is 8 MB, is quickest to rid of its repeats whole.
const slices_copied_whole = 8

pub data Outcome {
  ids: List<Id>,
  // What the request's subtractions couldn't take away, sorted, with a repeat for each count.
  excess: List<Id>,
  plan: Plan,
}

pub data Comparison {
  // Each identifier whose count changed, in ascending order.
  changes: List<Change>,
  // What the subtractions inside either side couldn't take away. A drop in a count isn't excess.
  excess: List<Id>,
  plan: Plan,
}

// The changes are just the differences between the two results' counts, and the excess is that of
// both sides.
pub spec fn Comparison.compares(self, before: meaning.Value, after: meaning.Value) -> Bool {
  changes.are_in_order(@changes)
    and (every x: Id {
      changes.amount_of(@changes, x) == after.ids.count_of(x) - before.ids.count_of(x)
    })
    and @excess == model.sum_of(before.excess, after.excess)
}

pub fn evaluate(terms: Deque<Term>, repeats: Repeats, slice_size: SliceSize) -> Outcome {
  spec value = meaning.value(terms.items(), repeats)

  proved require meaning.is_expression(terms.items())
  claim result.ids == value.ids and result.excess == value.excess

  var merger = Merger(repeats), names = List<Str>(), plan = Plan {}
  _answer = planner.plan(terms, edit names, edit merger)
  proof {
    meaning.values_are_sorted(terms.items(), repeats)
    is_the_answer(merger, _answer, value.ids)
  }

  if merger.jobs.is_empty() {
    proof model.same_counts_are_equal([], value.excess)
    return Outcome { ids: as_result(merger.lists[0], repeats, slice_size), excess: [], plan }
  }

  var results = running.list(merger, slice_size)
  add_steps(merger, results.reports, list => :list(names[list]), edit plan)
  proof have_all_excess(merger, results.reports)
  excess = total_excess(edit results.reports, slice_size, edit plan)
  proof model.same_counts_are_equal(excess, value.excess)
  Outcome { ids: take results.answer, excess, plan }
}

pub fn compare(
  before: Deque<Term>,
  after: Deque<Term>,
  repeats: Repeats,
  slice_size: SliceSize,
) -> Comparison {
  spec old_value = meaning.value(before.items(), repeats)
  spec new_value = meaning.value(after.items(), repeats)

  proved require meaning.is_expression(before.items()), meaning.is_expression(after.items())
  claim result.compares(old_value, new_value)

  proof {
    meaning.values_are_sorted(before.items(), repeats)
    meaning.values_are_sorted(after.items(), repeats)
    model.sum_has_all(old_value.excess, new_value.excess)
  }

  var merger = Merger(repeats), names = List<Str>(), plan = Plan {}
  before_ids = planner.plan(before, edit names, edit merger)
  after_ids = planner.plan(after, edit names, edit merger)
  spec planned = merger
  _compared = merger.merge(:comparison, after_ids, before_ids)
  proof is_the_only_one(merger, _compared)

  var results = running.compare(merger, slice_size)
  add_steps(merger, results.reports, list => :list(names[list]), edit plan)

  // The comparison's losses are in the changes, so only the two sides' jobs report an excess.
  proof have_all_excess(planned, results.reports[..planned.jobs.size])
  excess = total_excess(edit results.reports, slice_size, edit plan)
  proof {
    model.same_counts_are_equal(excess, model.sum_of(old_value.excess, new_value.excess))
    prove is_ascending(after_ids.ids) and is_ascending(before_ids.ids)
    model.merge_follows_rule(Rule { operator: :comparison, repeats }, after_ids.ids, before_ids.ids)
    model.merge_follows_rule(Rule { operator: :comparison, repeats }, before_ids.ids, after_ids.ids)
  }

  Comparison { changes: take results.answer, excess, plan }
}

// The result of a request that is one list, which no merge has copied or rid of its repeats.
fn as_result(ids: [Id], repeats: Repeats, slice_size: SliceSize) -> List<Id> {
  proved require is_ascending(ids)
  claim result == model.weighed(repeats, ids)

  if repeats is :counts { return copy ids }
  if ids.size > slices_copied_whole * slice_size { return distinct_in_slices(ids, slice_size) }

  var distinct = List<Id>()
  rows.add_distinct(edit distinct, ids)
  room.trim(edit distinct, reserved: ids.size, keeper: :caller)
  distinct
}

// A union with nothing drops a long list's repeats, without taking room for them all.
fn distinct_in_slices(ids: [Id], slice_size: SliceSize) -> List<Id> {
  proved require is_ascending(ids)
  claim result == model.weighed(:once, ids)

  var merger = Merger(:once)
  (list, nothing) = (merger.give(ids), merger.give([]))
  _distinct = merger.merge(:union, list, nothing)
  proof {
    is_the_only_one(merger, _distinct)
    model.merge_with_nothing(Rule { operator: :union, repeats: :once }, ids)
  }

  running.list(merger, slice_size).answer
}

// Adds a step to `plan` for each job, from the report of what was done.
fn add_steps(merger: Merger, reports: [Report], source_of: fn(Size) -> Source, edit plan: Plan) {
  proved require have_sizes(reports, merger.repeats, merger.jobs)

  claim plan.steps.size == old plan.steps.size + merger.jobs.size
    and plan.steps[..old plan.steps.size] == old plan.steps
  claim every j, job in merger.jobs {
    describes(plan.steps[old plan.steps.size + j], job, merger.repeats, reports[j])
  }

  first_step = plan.steps.size
  plan.steps.reserve(reports.size)
  for position, job in merger.jobs {
    invariant plan.steps.size == first_step + position
      and plan.steps[..first_step] == old plan.steps
    invariant every j in 0..position {
      describes(plan.steps[first_step + j], merger.jobs[j], merger.repeats, reports[j])
    }

    plan.steps.push(Step {
      operator: job.operator,
      left: input_of(job.left, source_of, first_step, reports),
      right: input_of(job.right, source_of, first_step, reports),
      method: reports[position].method(),
      result_size: reports[position].size,
      excess_size: reports[position].excess_size,
    })
  }
}

// The step has the job's operator, the true sizes of its four lists, and the reported method.
spec fn describes(step: Step, job: Job, repeats: Repeats, report: Report) -> Bool {
  step.operator == job.operator
    and (step.left.size, step.right.size) == (job.left.ids.size, job.right.ids.size)
    and (step.result_size, step.excess_size) == (job.ids(repeats).size, job.excess(repeats).size)
    and (step.method is :network) == (report.network_lead > 0)
}

fn input_of(
  operand: Operand,
  source_of: fn(Size) -> Source,
  first_step: Size,
  reports: [Report],
) -> Input {
  match operand.place {
    :given(list) => Input { source: source_of(list), size: operand.size }
    :result_of(job) => Input { source: :result_of(first_step + job), size: reports[job].size }
  }
}

// Adds up the excesses of the plan's first steps, which takes more steps if there are several.
fn total_excess(edit reports: [Report], slice_size: SliceSize, edit plan: Plan) -> List<Id> {
  proved require every report in reports { is_ascending(report.excess) }

  claim is_ascending(result) and every x: Id { result.count_of(x) == excess_count(old reports, x) }

  first = reports.find_where(report => not report.excess.is_empty()) else return []
  if reports[first + 1..].all(report => report.excess.is_empty()) {
    proof only_one_has_excess(reports, first)
    return reports[first].excess.take()
  }

  var merger = Merger(:counts), steps = List<Size>(), excesses = List<Operand>()
  for step, report in reports {
    invariant merger.repeats is :counts
      and merger.jobs.size == 0
      and identical(merger.free, excesses)
    invariant steps.size == excesses.size
      and steps.size == reports[..step].count(other => other.excess.size > 0)
    invariant every x: Id {
      max(pooled(counted_sum(), excesses, x), 0) == excess_count(reports[..step], x)
    }

    prove identical(reports[..step + 1], reports[..step] + [report])
    if report.excess.is_empty() { continue }
    steps.push(step)
    excesses.push(merger.give(report.excess))
  }

  proof two_have_excess(reports, first)
  _total = merger.merge_all(:sum, excesses)
  proof is_the_only_one(merger, _total)
  sums = running.list(merger, slice_size)
  add_steps(merger, sums.reports, list => :excess_of(steps[list]), edit plan)
  sums.answer
}
