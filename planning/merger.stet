// Does a request's merges. They all go through `Merger.step`, which records each one as it does it.

import ../merging/methods
import ../merging/rows
import ../merging/rules { Id, Operator, Repeats, Rule }
import ./changes { Change }
import ./plan { Input, Plan, Source, Step }

// A sorted list, and where it came from.
pub data Operand { source: Source, ids: Frozen<List<Id>> }

pub fn Operand.size(self) -> Size { @ids.value.size }

pub data Outcome {
  ids: List<Id>,
  // What the request's subtractions couldn't take away, sorted, with a repeat for each count.
  excess: List<Id>,
  plan: Plan,
}

pub data Comparison {
  // Each identifier whose count changed, in ascending order.
  changes: List<Change>,
  // What the subtractions inside either side couldn't take away. A drop in a count isn't excess.
  excess: List<Id>,
  plan: Plan,
}

pub type Merger {
  pub readonly repeats: Repeats,
  plan: Plan = Plan {},
  excesses: List<Operand> = [],
}

pub fn Merger.new(repeats: Repeats) -> Merger { Merger { repeats } }

// Merges two lists, and sets any excess aside for the outcome.
pub fn Merger.merge(edit self, operator: Operator, left: Operand, right: Operand) -> Operand {
  (kept, excess) = @step(operator, left, right)
  if excess.size() > 0 { @excesses.push(excess) }
  kept
}

// Merges lists into one, by an operator for which their order doesn't matter.
pub fn Merger.merge_all(edit self, operator: Operator, take operands: List<Operand>) -> Operand {
  require operands.size > 0

  var merged = @merge_shortest(operator, operands, _ => true)
  merged.remove(0)
}

// Keeps merging the two shortest lists, while their total size `is_worthwhile`, and returns the
// lists that are left. As in a Huffman code, a sum then moves each entry the fewest times. An
// intersection starts from its shortest list, and only gets shorter.
pub fn Merger.merge_shortest(
  edit self,
  operator: Operator,
  take operands: List<Operand>,
  is_worthwhile: fn(Int) -> Bool,
) -> List<Operand> {
  var waiting = Heap.of(operands, is_shorter)
  while waiting.pop(is_shorter) is some(shortest) {
    decreases waiting.size

    if not (waiting.peek() is some(next) and is_worthwhile(shortest.size() + next.size())) {
      return waiting.into_list() + [shortest]
    }

    second = waiting.pop(is_shorter) else panic("it was just peeked at")
    waiting.push(@merge(operator, shortest, second), is_shorter)
  }

  []
}

fn is_shorter(a: Operand, b: Operand) -> Bool { a.size() < b.size() }

// Merges two lists, and returns the result and the excess.
fn Merger.step(edit self, operator: Operator, left: Operand, right: Operand) -> (Operand, Operand) {
  rule = Rule { operator, repeats: @repeats }
  method = methods.choose(left.size(), right.size())
  merged = methods.merge(method, rule, left.ids.value, right.ids.value)

  position = @plan.steps.size
  @plan.steps.push(Step {
    operator,
    left: Input { source: left.source, size: left.size() },
    right: Input { source: right.source, size: right.size() },
    method,
    result_size: merged.ids.size,
    excess_size: merged.excess.size,
  })

  (
    Operand { source: :result_of(position), ids: Frozen.of(take merged.ids) },
    Operand { source: :excess_of(position), ids: Frozen.of(take merged.excess) },
  )
}

pub fn Merger.finish(take self, take answer: Operand) -> Outcome {
  var merger = self
  excess = merger.total_excess()
  Outcome { ids: merger.ids_of(answer), excess, plan: take merger.plan }
}

pub fn Merger.finish_comparing(take self, before: Operand, after: Operand) -> Comparison {
  var merger = self
  (gains, losses) = merger.step(:comparison, after, before)
  excess = merger.total_excess()
  Comparison {
    changes: changes.tally(gains.ids.value, losses.ids.value),
    excess,
    plan: take merger.plan,
  }
}

fn Merger.total_excess(edit self) -> List<Id> {
  if @excesses.is_empty() { return [] }
  total = @merge_all(:sum, @excesses.take())
  @ids_of(total)
}

fn Merger.ids_of(self, take operand: Operand) -> List<Id> {
  var ids = List<Id>()
  if operand.source is :list(_) and @repeats is :once {
    // No merge has dropped this list's repeats.
    rows.add_distinct(edit ids, operand.ids.value)
  } else {
    // This moves a step's result, and copies a caller's list.
    var shared = take operand.ids
    shared.edit_value(value => swap(edit value, edit ids))
  }

  ids
}
