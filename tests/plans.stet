// Follows a plan with two-pointer merges, to check all that it says, and that it leaves nothing
// out.

import ../merging/rules { Id, Merged, Repeats }
import ../planning/load { Load }
import ../planning/slicing { SliceSize }
import ../reconcile { Change, Comparison, Input, Method, Outcome, Plan, Source, Step }
import ./plain

pub data WrongStep { position: Size, what: Text }
pub data WrongPlan { what: Text }

// Checks that following the outcome's plan gives its result and its excess. Each of `lists` is
// named for its position, and `given` has the position of each use of one.
pub fn check_outcome(
  outcome: Outcome,
  lists: [List<Id>],
  given: [Size],
  repeats: Repeats,
  slice_size: SliceSize,
) {
  if given.size == 1 {
    if not outcome.plan.steps.is_empty() { fail WrongPlan { what: "steps for a single list" } }
    return
  }

  last = check_plan(outcome.plan, outcome.excess, lists, given, repeats, slice_size)
  if last.ids != outcome.ids { fail WrongPlan { what: "the result" } }
}

// The same, for its changes.
pub fn check_comparison(
  comparison: Comparison,
  lists: [List<Id>],
  given: [Size],
  repeats: Repeats,
  slice_size: SliceSize,
) {
  last = check_plan(comparison.plan, comparison.excess, lists, given, repeats, slice_size)
  if last != gains_and_losses(comparison.changes) { fail WrongPlan { what: "the changes" } }
}

// The gains are the result, and the losses are the excess, with a repeat for each count.
pub fn gains_and_losses(changes: [Change]) -> Merged {
  var both = Merged {}
  for change in changes {
    both.ids.grow_by(change.amount, change.id)
    both.excess.grow_by(-change.amount, change.id)
  }

  both
}

// Returns what the last of the request's own merges made. Any steps after it add up the excesses.
fn check_plan(
  plan: Plan,
  excess: [Id],
  lists: [List<Id>],
  given: [Size],
  repeats: Repeats,
  slice_size: SliceSize,
) -> Merged {
  last = given.size - 2
  done = follow(plan, lists, repeats)
  check_methods(plan, 0, last + 1, lists, done, repeats, slice_size)
  check_methods(plan, last + 1, done.size, lists, done, :counts, slice_size)
  with_excess = List<Size>
    .filled_by(done.size, step => step)
    .filter(step => plan.steps[step].operator is :difference and not done[step].excess.is_empty())

  // Every list is used once, and so is whatever a step makes, apart from the answer.
  var unused = given.map(list => Source.list("{list}"))
  for step in 0..done.size - 1 {
    if step != last { unused.push(:result_of(step)) }
  }

  if with_excess.size > 1 {
    for step in with_excess { unused.push(:excess_of(step)) }
  }

  for step in plan.steps {
    for input in [step.left, step.right] {
      at = unused.find(input.source) else fail WrongPlan { what: "a further use of {input}" }
      unused.remove(at)
    }
  }

  if not unused.is_empty() { fail WrongPlan { what: "no use of {unused}" } }

  total = match with_excess[..] {
    [] => List<Id>()
    [only] => done[only].excess
    else => done[done.size - 1].ids
  }

  if total != excess { fail WrongPlan { what: "the excess" } }
  done[last]
}

// Returns what each step made.
fn follow(plan: Plan, lists: [List<Id>], repeats: Repeats) -> List<Merged> {
  var done = List<Merged>()
  for position, step in plan.steps {
    (left, right) = (look_up(step.left, lists, done), look_up(step.right, lists, done))
    merged = plain.merge(step.operator, repeats, left, right)
    if (step.left.size, step.right.size, step.result_size, step.excess_size)
        != (left.size, right.size, merged.ids.size, merged.excess.size) {
      fail WrongStep { position, what: "a size in {step}" }
    }

    done.push(merged)
  }

  done
}

// Checks the steps from `first` up to `end`, which were sliced together.
fn check_methods(
  plan: Plan,
  first: Size,
  end: Size,
  lists: [List<Id>],
  done: [Merged],
  repeats: Repeats,
  slice_size: SliceSize,
) {
  // If they're one sum that ends in a network, not even a long run is counted apart.
  planned = methods_of_sums(plan)
  bounds = if planned.get(end - 1) is some(:network) {
    List<Id>()
  } else {
    slice_bounds(plan.steps[first..end], first, lists, done, repeats, slice_size)
  }

  for position in first..end {
    step = plan.steps[position]
    (left, right) = (look_up(step.left, lists, done), look_up(step.right, lists, done))
    if step.method != busiest_method(left, right, bounds, planned.get(position)) {
      fail WrongStep { position, what: "the method in {step}" }
    }
  }
}

// The method of each step that's a sum of given lists' counts. Those go by their whole sizes, and
// short lists are no bar if a network goes on to add the result.
fn methods_of_sums(plan: Plan) -> Map<Size, Method> {
  var methods = Map<Size, Method>()
  for position, step in plan.steps {
    if step.operator is :sum and steps_used_by(step).all(earlier => methods.has(earlier)) {
      methods[position] = if suit_a_network(step.left.size, step.right.size) {
        :network
      } else {
        :skipping
      }
    }
  }

  for position, step in reverse plan.steps {
    if methods.get(position) is not some(:network) { continue }
    for earlier in steps_used_by(step) {
      Step { left, right, .. } = plan.steps[earlier]
      if are_similar(left.size, right.size) { methods[earlier] = :network }
    }
  }

  methods
}

fn steps_used_by(step: Step) -> List<Size> {
  [step.left, step.right].filter_map(input => {
    if input.source is :result_of(earlier) { earlier } else { none }
  })
}

fn are_similar(a: Int, b: Int) -> Bool { a < 16 * b and b < 16 * a }

fn suit_a_network(a: Int, b: Int) -> Bool { a > 8 and b > 8 and are_similar(a, b) }

fn look_up(input: Input, lists: [List<Id>], done: [Merged]) -> [Id] {
  match input.source {
    :list(name) => lists[name.to_int() else panic("lists are named for their positions")]
    :result_of(step) => done[step].ids
    :excess_of(step) => done[step].excess
  }
}

// Where the steps from `first` on are sliced. That goes by the lists that they're given, and the
// most that each result could have.
fn slice_bounds(
  steps: [Step],
  first: Size,
  lists: [List<Id>],
  done: [Merged],
  repeats: Repeats,
  slice_size: SliceSize,
) -> List<Id> {
  var load = Load {}, most = List.filled(first, Size(0))
  for step in steps {
    (left, right) = (most_in(step.left, most), most_in(step.right, most))
    most.push(rules.most_kept(step.operator, left, right))

    is_intersection = step.operator is :intersection
    if is_given(step.left) {
      if is_intersection and not is_given(step.right) {
        load.searching += min(left, 512 * right)
      } else {
        load.merged.push(look_up(step.left, lists, done))
      }
    }

    if is_given(step.right) {
      if is_intersection or (step.operator is :difference and repeats is :once) {
        load.searching += min(right, 512 * left)
      } else {
        load.merged.push(look_up(step.right, lists, done))
      }
    }
  }

  if load.merged.sum(ids => ids.size) > rules.most_entries { fail WrongPlan { what: "its size" } }
  load.bounds(slice_size)
}

fn is_given(input: Input) -> Bool { input.source is not :result_of(_) }

fn most_in(input: Input, most: [Size]) -> Size {
  if input.source is :result_of(step) { most[step] } else { input.size }
}

// The method that takes most of the entries, if the two lists are cut before each bound. A slice of
// one identifier is only searched for. The others use the `planned` method, or else choose.
fn busiest_method(left: [Id], right: [Id], bounds: [Id], planned: Method?) -> Method {
  (left_cuts, right_cuts) = (cuts(left, bounds), cuts(right, bounds))
  edges = [i128(0)].list() + bounds.map(bound => i128(bound)) + [i128(1) << 64]
  var by_network = 0
  for k in 1..edges.size {
    (a, b) = (left_cuts[k] - left_cuts[k - 1], right_cuts[k] - right_cuts[k - 1])
    is_network = if planned is some(method) { method is :network } else { suit_a_network(a, b) }
    if is_network and edges[k] - edges[k - 1] > 1 { by_network += a + b }
  }

  if 2 * by_network > left.size + right.size { :network } else { :skipping }
}

fn cuts(ids: [Id], bounds: [Id]) -> List<Int> {
  var positions: List<Int> = [0]
  for bound in bounds { positions.push(ids.partition_point(id => id < bound)) }
  positions.push(ids.size)
  positions
}
