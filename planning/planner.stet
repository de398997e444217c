// Chooses the order of a request's merges.
//
// Operands that can be merged in any order are gathered into a chain, such as `a + b + c` or
// `a - b - c`. Each choice goes by the lists' sizes, where a result counts as the most that it
// could be. proved.stet has the laws that make regrouping safe.

import ../merging/methods
import ../merging/rules { Id, Operator, Repeats }
import ./merger { Merger, Operand }

pub data Named { name: Text, ids: List<Id> }

// A request is a sequence of these in postfix order, so that no depth of nesting needs recursion.
pub type Term = list(Frozen<Named>) | operator(Operator)

// Merges whose order hasn't been chosen yet. Taking away several lists is taking away their sum.
type Chain = single(Operand) | pool(Operator, List<Operand>) | difference(Operand, List<Operand>)

// A further step, such as one to add up two excesses, costs about as much as this many entries do.
const step_cost = 64

// Gives `merger` the lists and the jobs of an expression, and adds the lists' names to `names`.
pub fn plan(terms: Deque<Term>, edit names: List<Str>, edit merger: Merger) -> Operand {
  from terms

  var stack = List<Chain>()
  for term in terms {
    match term {
      :list(list) => {
        names.push(list.name)
        stack.push(:single(merger.give(list.ids)))
      }
      :operator(operator) => {
        right = pop(edit stack)
        left = pop(edit stack)
        stack.push(join(as_planned(operator, merger.repeats), left, right, edit merger))
      }
    }
  }

  merge_chain(pop(edit stack), edit merger)
}

fn pop(edit stack: List<Chain>) -> Chain {
  stack.pop() else panic("the terms are a whole expression, in postfix order")
}

// With repeats as one entry, sums and unions are the same, so they can share a chain.
pub fn as_planned(operator: Operator, repeats: Repeats) -> Operator {
  if operator is :sum and repeats is :once { :union } else { operator }
}

fn join(operator: Operator, take left: Chain, take right: Chain, edit merger: Merger) -> Chain {
  if operator is :intersection and merger.repeats is :once {
    if narrowed(left, right, edit merger) is some(chain) { return chain }
    if narrowed(right, left, edit merger) is some(chain) { return chain }
  }

  if operator is not :difference {
    first = with_operands([], operator, left, edit merger)
    return :pool(operator, with_operands(first, operator, right, edit merger))
  }

  (base, earlier) = match take left {
    :single(operand) => (operand, List<Operand>())
    :difference(base, subtracted) => (base, subtracted)
    :pool(inner, operands) => (merger.merge_all(inner, operands), List<Operand>())
  }

  :difference(base, with_operands(earlier, as_planned(:sum, merger.repeats), right, edit merger))
}

// Turns `(a - b) & c` into `(a & c) - b` if c is one list that's far shorter than a, so that every
// step is a search. It isn't for counts, whose excess needs the whole subtraction.
fn narrowed(wide: Chain, narrow: Chain, edit merger: Merger) -> Chain? {
  :difference(base, subtracted) = wide else return none
  :single(short) = narrow else return none
  if short.size >= base.size or methods.choose(short.size, base.size) is :network { return none }
  :difference(merger.merge(:intersection, short, base), subtracted)
}

// Adds `chain` to a pool of `operator`: its own lists if it's such a pool, or else its result.
fn with_operands(
  take pool: List<Operand>,
  operator: Operator,
  take chain: Chain,
  edit merger: Merger,
) -> List<Operand> {
  var all = pool
  match take chain {
    :single(operand) => all.push(operand)
    :pool(inner, operands) => {
      if inner == operator { return together(all, operands) }
      all.push(merger.merge_all(inner, operands))
    }
    :difference(base, subtracted) => all.push(subtract_all(base, subtracted, edit merger))
  }

  all
}

// Only the shorter list's operands move, so a long chain is quick to gather from either end.
fn together(take a: List<Operand>, take b: List<Operand>) -> List<Operand> {
  var longer = a, shorter = b
  if longer.size < shorter.size { swap(edit longer, edit shorter) }
  longer.append(shorter)
  longer
}

fn merge_chain(take chain: Chain, edit merger: Merger) -> Operand {
  match take chain {
    :single(operand) => operand
    :pool(operator, operands) => merger.merge_all(operator, operands)
    :difference(base, subtracted) => subtract_all(base, subtracted, edit merger)
  }
}

// Each subtraction is a pass over the base, so short lists are added together first, for as long as
// that's less work than the pass it saves. The longest is then taken first, to shrink the base
// most.
fn subtract_all(
  take base: Operand,
  take subtracted: List<Operand>,
  edit merger: Merger,
) -> Operand {
  if subtracted is [only] { return merger.merge(:difference, base, only) }

  pooled = merger.merge_shortest(
    as_planned(:sum, merger.repeats),
    subtracted,
    (shorter, longer) => {
      // The pass that's saved would only be over what the longer list leaves of the base.
      shorter + longer < min(base.size, base.size - longer + step_cost)
    },
  )

  var remainder = base
  for operand in take pooled.sorted_by(operand => -operand.size) {
    remainder = merger.merge(:difference, remainder, operand)
  }

  remainder
}
