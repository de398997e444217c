// Works out a request.

import ../merging/rules { Operator }
import ./merger { Merger, Operand }

// A request is a sequence of these in postfix order, so that no depth of nesting needs recursion.
pub type Term = operand(Operand) | operator(Operator)

pub fn evaluate(terms: Deque<Term>, edit merger: Merger) -> Operand {
  var stack = List<Operand>()
  for term in terms {
    match term {
      :operand(operand) => stack.push(operand)
      :operator(operator) => {
        right = pop(edit stack)
        left = pop(edit stack)
        stack.push(merger.merge(operator, left, right))
      }
    }
  }

  pop(edit stack)
}

fn pop(edit stack: List<Operand>) -> Operand {
  stack.pop() else panic("the terms are a whole expression, in postfix order")
}
