// Lists the merges that a request needs. None is done until all are listed.

import ../merging/methods { Method }
import ../merging/rules { Id, Operator, Repeats }

// A given list by its position, or the result of a job by the job's.
pub type Place = given(Size) | result_of(Size)

// A sorted list that has at most `size` entries. That's exact for given lists, and sums of their
// counts.
pub data Operand { place: Place, size: Size, is_exact: Bool }

// One merge. Each result goes to just one later job, apart from the last, which is the answer.
pub data Job { operator: Operator, left: Operand, right: Operand, is_exact: Bool }

// If a job's exact sizes are known, so is its method.
pub fn Job.planned_method(self) -> Method? {
  if @is_exact { methods.choose(@left.size, @right.size) } else { none }
}

pub type Merger {
  pub readonly repeats: Repeats,
  pub readonly lists: List<[Id]> = [],
  pub readonly jobs: List<Job> = [],
}

pub fn Merger.new(repeats: Repeats) -> Merger { Merger { repeats } }

pub fn Merger.give(edit self, ids: [Id]) -> Operand {
  from ids

  @lists.push(ids)
  Operand { place: :given(@lists.size - 1), size: ids.size, is_exact: true }
}

pub fn Merger.merge(edit self, operator: Operator, left: Operand, right: Operand) -> Operand {
  is_exact = operator is :sum and @repeats is :counts and left.is_exact and right.is_exact
  @jobs.push(Job { operator, left, right, is_exact })
  size = rules.most_kept(operator, left.size, right.size)
  Operand { place: :result_of(@jobs.size - 1), size, is_exact }
}

// Merges lists into one, by an operator for which their order doesn't matter.
pub fn Merger.merge_all(edit self, operator: Operator, take operands: List<Operand>) -> Operand {
  require operands.size > 0

  if operands is [a, b] {
    return if is_shorter(b, a) { @merge(operator, b, a) } else { @merge(operator, a, b) }
  }

  @merge_shortest(operator, operands, (_, _) => true)[0]
}

// Keeps merging the two shortest lists, while it `is_worthwhile` for their sizes, and returns the
// lists that are left. As in a Huffman code, a sum then moves each entry the fewest times. An
// intersection starts from its shortest list, and only gets shorter.
pub fn Merger.merge_shortest(
  edit self,
  operator: Operator,
  take operands: List<Operand>,
  is_worthwhile: fn(Size, Size) -> Bool,
) -> List<Operand> {
  var waiting = Heap.of(operands, is_shorter)
  while waiting.pop(is_shorter) is some(shortest) {
    decreases waiting.size

    if not (waiting.peek() is some(next) and is_worthwhile(shortest.size, next.size)) {
      var left = waiting.into_list()
      left.push(shortest)
      return left
    }

    second = waiting.pop(is_shorter) else panic("it was just peeked at")
    waiting.push(@merge(operator, shortest, second), is_shorter)
  }

  []
}

fn is_shorter(a: Operand, b: Operand) -> Bool { a.size < b.size }
