// Makes random requests, and works out their answers as they're written, by two-pointer merges.

import random
import ../merging/rules { Id, Operator, Repeats }
import ../reconcile { Expression }
import ./plain
import ./samples

// `given` has the position of each list that the expression names, from left to right.
pub data Request {
  expression: Expression,
  given: List<Size>,
  ids: List<Id>,
  excess: List<Id>,
  // In the order of their minus signs.
  subtractions: List<Subtraction> = [],
}

// The results of a subtraction's two sides. The right one is of `given[first_use..=last_use]`.
pub data Subtraction { first_use: Size, last_use: Size, left: List<Id>, right: List<Id> }

// The same subtraction, in a request that has `uses` more lists before it.
pub fn Subtraction.after(self, uses: Size) -> Subtraction {
  Subtraction { ..self, first_use: @first_use + uses, last_use: @last_use + uses }
}

// A request with `size` operands. Each of `lists` is named for its position.
pub fn drawn_request(
  edit rng: random.Rng,
  lists: [List<Id>],
  repeats: Repeats,
  size: Size,
) -> Request {
  drawn_near(edit rng, lists, repeats, size, any_operator(edit rng))
}

// Operators tend to repeat, so that there are chains for the planner to reorder.
fn drawn_near(
  edit rng: random.Rng,
  lists: [List<Id>],
  repeats: Repeats,
  size: Size,
  outer: Operator,
) -> Request {
  decreases size

  if size <= 1 {
    chosen = rng.below(lists.size)
    ids = if repeats is :once { plain.distinct(lists[chosen]) } else { lists[chosen] }
    expression = reconcile.list("{chosen}", lists[chosen])
    return Request { expression, given: [chosen], ids, excess: [] }
  }

  operator = if rng.below(2) == 0 { outer } else { any_operator(edit rng) }
  left_size = 1 + rng.below(size - 1)

  // allow(deep-input): tests only ask for a few operands.
  left = drawn_near(edit rng, lists, repeats, left_size, operator)
  right = drawn_near(edit rng, lists, repeats, size - left_size, operator)
  merged = plain.merge(operator, repeats, left.ids, right.ids)

  var subtractions = copy left.subtractions
  if operator is :difference {
    subtractions.push(Subtraction {
      first_use: left.given.size,
      last_use: size - 1,
      left: left.ids,
      right: right.ids,
    })
  }

  subtractions.append(right.subtractions.map(subtraction => subtraction.after(left.given.size)))
  Request {
    expression: apply(operator, left.expression, right.expression),
    given: left.given + right.given,
    ids: merged.ids,
    excess: (left.excess + right.excess + merged.excess).sorted(),
    subtractions,
  }
}

pub fn apply(operator: Operator, take left: Expression, take right: Expression) -> Expression {
  match operator {
    :sum => left.plus(right)
    :union => left.union(right)
    :intersection => left.intersection(right)
    :difference => left.minus(right)
    :comparison => panic("a comparison is never inside an expression")
  }
}

pub fn any_operator(edit rng: random.Rng) -> Operator {
  [Operator.sum, :union, :intersection, :difference][rng.below(4)]
}

// A list for each of `count` banks, whose parcels are interleaved.
pub fn banks(count: Size, size: Size, stride: Size) -> List<Expression> {
  var lists = samples.interleaved(count, size, stride)
  List.filled_by(count, k => reconcile.list("bank", lists[k].take()))
}
