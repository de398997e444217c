// Follows a plan with two-pointer merges, to check all that it says of its steps.

import ../merging/rules { Id, Merged, Repeats }
import ../planning/slicing { SliceSize, Slices }
import ../reconcile { Input, Method, Plan, Step }
import ./plain

pub data WrongStep { position: Size, what: Text }

// Returns what each step made. Each of `lists` is named for its position, and `given` has those
// positions in the order that the request names them, which decides where it's sliced.
pub fn follow(
  plan: Plan,
  lists: [List<Id>],
  given: [Size],
  repeats: Repeats,
  slice_size: SliceSize,
) -> List<Merged> {
  // allow(slow-guard): this is only run by tests.
  bounds = slice_bounds(given.map(list => lists[list][..]), slice_size)
  var done = List<Merged>()
  planned = methods_of_sums(plan)
  for position, step in plan.steps {
    (left, right) = (look_up(step.left, lists, done), look_up(step.right, lists, done))
    merged = plain.merge(step.operator, repeats, left, right)
    if (step.left.size, step.right.size, step.result_size, step.excess_size)
        != (left.size, right.size, merged.ids.size, merged.excess.size) {
      fail WrongStep { position, what: "a size in {step}" }
    }

    if step.method != (planned.get(position) else busiest_method(left, right, bounds)) {
      fail WrongStep { position, what: "the method in {step}" }
    }

    done.push(merged)
  }

  done
}

// The method of each step that's a sum of given lists' counts. Those go by their whole sizes, and
// short lists are no bar if a network goes on to add the result.
fn methods_of_sums(plan: Plan) -> Map<Size, Method> {
  var methods = Map<Size, Method>()
  for position, step in plan.steps {
    if step.operator is :sum and steps_used_by(step).all(earlier => methods.has(earlier)) {
      methods[position] = if suit_a_network(step.left.size, step.right.size) {
        :network
      } else {
        :skipping
      }
    }
  }

  for position, step in reverse plan.steps {
    if methods.get(position) is not some(:network) { continue }
    for earlier in steps_used_by(step) {
      Step { left, right, .. } = plan.steps[earlier]
      if are_similar(left.size, right.size) { methods[earlier] = :network }
    }
  }

  methods
}

fn steps_used_by(step: Step) -> List<Size> {
  [step.left, step.right].filter_map(input => {
    if input.source is :result_of(earlier) { earlier } else { none }
  })
}

fn are_similar(a: Int, b: Int) -> Bool { a < 16 * b and b < 16 * a }

fn suit_a_network(a: Int, b: Int) -> Bool { a > 8 and b > 8 and are_similar(a, b) }

fn look_up(input: Input, lists: [List<Id>], done: [Merged]) -> [Id] {
  match input.source {
    :list(name) => lists[name.to_int() else panic("lists are named for their positions")]
    :result_of(step) => done[step].ids
    :excess_of(step) => done[step].excess
  }
}

// The least identifier of each slice that has any.
fn slice_bounds(lists: [[Id]], slice_size: SliceSize) -> List<Id> {
  require lists.all(ids => ids.is_sorted()), lists.sum(ids => ids.size) <= rules.most_entries

  slices = Slices(lists, slice_size)
  var bounds = List<Id>()
  for slice in 0..slices.count {
    if slices.parts(slice).filter_map(ids => ids.first()).min() is some(id) { bounds.push(id) }
  }

  bounds
}

// The method that takes most of the entries, if the two lists are cut before each bound.
fn busiest_method(left: [Id], right: [Id], bounds: [Id]) -> Method {
  (left_cuts, right_cuts) = (cuts(left, bounds), cuts(right, bounds))
  var by_network = 0
  for k in 1..left_cuts.size {
    (a, b) = (left_cuts[k] - left_cuts[k - 1], right_cuts[k] - right_cuts[k - 1])
    if suit_a_network(a, b) { by_network += a + b }
  }

  if 2 * by_network > left.size + right.size { :network } else { :skipping }
}

fn cuts(ids: [Id], bounds: [Id]) -> List<Int> {
  var positions: List<Int> = [0]
  for bound in bounds { positions.push(ids.partition_point(id => id < bound)) }
  positions.push(ids.size)
  positions
}
