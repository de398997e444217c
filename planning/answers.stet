// Plans a request, runs it, and puts together what the caller gets back.

import ../merging/rows
import ../merging/rules { Id, Repeats }
import ./changes { Change }
import ./merger { Merger, Operand }
import ./plan { Input, Plan, Source, Step }
import ./planner { Term }
import ./running { Report }
import ./slicing { SliceSize }

pub data Outcome {
  ids: List<Id>,
  // What the request's subtractions couldn't take away, sorted, with a repeat for each count.
  excess: List<Id>,
  plan: Plan,
}

pub data Comparison {
  // Each identifier whose count changed, in ascending order.
  changes: List<Change>,
  // What the subtractions inside either side couldn't take away. A drop in a count isn't excess.
  excess: List<Id>,
  plan: Plan,
}

pub fn evaluate(terms: Deque<Term>, repeats: Repeats, slice_size: SliceSize) -> Outcome {
  var merger = Merger(repeats), names = List<Str>(), plan = Plan {}
  _ = planner.plan(terms, edit names, edit merger)
  if merger.jobs.is_empty() {
    return Outcome { ids: as_result(merger.lists[0], repeats), excess: [], plan }
  }

  var reports = run(merger, slice_size, list => :list(names[list]), edit plan)
  ids = reports[reports.size - 1].ids.take()
  excess = total_excess(edit reports, slice_size, edit plan)
  Outcome { ids, excess, plan }
}

pub fn compare(
  before: Deque<Term>,
  after: Deque<Term>,
  repeats: Repeats,
  slice_size: SliceSize,
) -> Comparison {
  var merger = Merger(repeats), names = List<Str>(), plan = Plan {}
  before_ids = planner.plan(before, edit names, edit merger)
  after_ids = planner.plan(after, edit names, edit merger)
  _ = merger.merge(:comparison, after_ids, before_ids)

  var reports = run(merger, slice_size, list => :list(names[list]), edit plan)
  gains_and_losses = reports.pop() else panic("the comparison is the last job")
  excess = total_excess(edit reports, slice_size, edit plan)
  Comparison { changes: changes.tally(gains_and_losses.ids, gains_and_losses.excess), excess, plan }
}

// The result of a request that is one list, which no merge has copied or rid of its repeats.
fn as_result(ids: [Id], repeats: Repeats) -> List<Id> {
  if repeats is :counts { return copy ids }

  var distinct = List<Id>()
  rows.add_distinct(edit distinct, ids)
  distinct
}

// Does the jobs, and adds a step to `plan` for each, from the report of what was done.
fn run(
  merger: Merger,
  slice_size: SliceSize,
  source_of: fn(Size) -> Source,
  edit plan: Plan,
) -> List<Report> {
  reports = running.run(merger, slice_size)
  first_step = plan.steps.size
  plan.steps.reserve(reports.size)
  for position, job in merger.jobs {
    plan.steps.push(Step {
      operator: job.operator,
      left: input_of(job.left, source_of, first_step, reports),
      right: input_of(job.right, source_of, first_step, reports),
      method: reports[position].method(),
      result_size: reports[position].size,
      excess_size: reports[position].excess.size,
    })
  }

  reports
}

fn input_of(
  operand: Operand,
  source_of: fn(Size) -> Source,
  first_step: Size,
  reports: [Report],
) -> Input {
  match operand.place {
    :given(list) => Input { source: source_of(list), size: operand.size }
    :result_of(job) => Input { source: :result_of(first_step + job), size: reports[job].size }
  }
}

// Adds up the excesses of the plan's first steps, which takes more steps if there are several.
fn total_excess(edit reports: [Report], slice_size: SliceSize, edit plan: Plan) -> List<Id> {
  first = reports.find_where(report => not report.excess.is_empty()) else return []
  if reports[first + 1..].all(report => report.excess.is_empty()) {
    return reports[first].excess.take()
  }

  var merger = Merger(:counts), steps = List<Size>(), excesses = List<Operand>()
  for step, report in reports {
    if report.excess.is_empty() { continue }
    steps.push(step)
    excesses.push(merger.give(report.excess))
  }

  _ = merger.merge_all(:sum, excesses)
  var sums = run(merger, slice_size, list => :excess_of(steps[list]), edit plan)
  sums[sums.size - 1].ids.take()
}
