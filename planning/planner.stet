// Chooses the order of a request's merges.
//
// Operands that can be merged in any order are gathered into a chain, such as `a + b + c` or
// `a - b - c`. Each choice goes by the lists' sizes, where a result counts as the most that it
// could be. Whatever it chooses, the jobs are proved to have the result and the excess that
// meaning.stet gives the request.

part proofs/planner

import ../merging/model
import ../merging/rules { Id, Operator, Repeats, Rule }
import ../merging/skipping
import ../terms { Term }
import ./meaning { Value }
import ./merger { Merger, Operand, is_pooling, joined, pooled, pools_in_any_order, pools_join }

// Merges whose order hasn't been chosen yet. Taking away several lists is taking away their sum.
type Chain = single(Operand) | pool(Operator, List<Operand>) | difference(Operand, List<Operand>)

// A further step, such as one to add up two excesses, costs about as much as this many entries do.
const step_cost = 64

// Gives `merger` the lists and the jobs of an expression, and adds the lists' names to `names`.
pub fn plan(terms: Deque<Term>, edit names: List<Str>, edit merger: Merger) -> Operand {
  from terms

  spec repeats = old merger.repeats
  spec value = meaning.value(terms.items(), repeats)

  proved require meaning.is_expression(terms.items()), names.size == merger.lists.size

  claim merger.repeats == repeats and names.size == merger.lists.size
  claim every operand: Operand {
    merger.free.count_of(operand) == (old merger.free + [result]).count_of(operand)
  }

  claim every x: Id { result.count(repeats, x) == value.ids.count_of(x) }
  claim every x: Id {
    merger.excess_count(x) == (old merger).excess_count(x) + value.excess.count_of(x)
  }

  var stack = List<Chain>()
  for position, term in terms {
    spec values = meaning.values(terms.items()[..position], repeats)

    invariant names.size == merger.lists.size and stand_for(stack, values, merger, old merger)

    proof meaning.next_term(terms.items(), position, repeats)
    match term {
      :list(list) => {
        proof model.weighed_counts(repeats, list.ids)
        names.push(list.name)
        stack.push(:single(merger.give(list.ids)))
      }
      :operator(operator) => {
        spec chains = stack
        spec earlier = merger
        proof last_two_are_free(chains, values, merger, old merger)
        right = pop(edit stack)
        left = pop(edit stack)
        chain = join(as_planned(operator, merger.repeats), left, right, edit merger)
        proof last_two_join(operator, chains, values, chain, merger, earlier, old merger)
        stack.push(chain)
      }
    }
  }

  proof meaning.values_are_sorted(terms.items(), repeats)
  prove identical(terms.items()[..terms.size], terms.items())
  prove identical(stack, [stack[0]]) and meaning.values(terms.items(), repeats) == [value]
  merge_chain(pop(edit stack), edit merger)
}

inline fn pop(edit stack: List<Chain>) -> Chain { stack.pop() else never }

// With repeats as one entry, sums and unions are the same, so they can share a chain.
pub fn as_planned(operator: Operator, repeats: Repeats) -> Operator {
  if operator is :sum and repeats is :once { :union } else { operator }
}

fn join(operator: Operator, take left: Chain, take right: Chain, edit merger: Merger) -> Chain {
  proved require operator is not :comparison, left.is_valid(), right.is_valid()
  proved require merger.has_free(left.operands() + right.operands())

  claim has_joined(merger, old merger, operator, old left, old right, result)

  if operator is :intersection and merger.repeats is :once {
    if narrowed(left, right, edit merger) is some(chain) { return chain }
    if narrowed(right, left, edit merger) is some(chain) { return chain }
  }

  if operator is not :difference {
    first = with_operands([], operator, left, edit merger)
    return :pool(operator, with_operands(first, operator, right, edit merger))
  }

  (base, earlier) = match take left {
    :single(operand) => (operand, List<Operand>())
    :difference(base, subtracted) => (base, subtracted)
    :pool(inner, operands) => (merger.merge_all(inner, operands), List<Operand>())
  }

  :difference(base, with_operands(earlier, as_planned(:sum, merger.repeats), right, edit merger))
}

// Turns `(a - b) & c` into `(a & c) - b` if c is one list that's far shorter than a, so that every
// step is a search. It isn't for counts, whose excess needs the whole subtraction.
fn narrowed(wide: Chain, narrow: Chain, edit merger: Merger) -> Chain? {
  proved require merger.repeats is :once,
    wide.is_valid(),
    merger.has_free(wide.operands() + narrow.operands())

  claim if result is some(chain) {
    has_joined(merger, old merger, :intersection, wide, narrow, chain)
  } else {
    identical(merger, old merger)
  }

  :difference(base, subtracted) = wide else return none
  :single(short) = narrow else return none
  if short.size >= base.size or not skipping.is_worthwhile(short.size, base.size) { return none }
  :difference(merger.merge(:intersection, short, base), subtracted)
}

// Adds `chain` to a pool of `operator`: its own lists if it's such a pool, or else its result.
fn with_operands(
  take pool: List<Operand>,
  operator: Operator,
  take chain: Chain,
  edit merger: Merger,
) -> List<Operand> {
  spec rule = Rule { operator, repeats: old merger.repeats }

  proved require is_pooling(operator), chain.is_valid(), merger.has_free(chain.operands())

  claim result.size > 0 and merger.replaces(old merger, old pool + (old chain).operands(), result)
  claim every x: Id {
    pooled(rule, result, x)
      == joined(rule, pooled(rule, old pool, x), (old chain).count(rule.repeats, x))
  }

  claim every x: Id {
    merger.excess_count(x) == (old merger).excess_count(x) + (old chain).excess(rule.repeats, x)
  }

  var all = pool
  match take chain {
    :single(operand) => all.push(operand)
    :pool(inner, operands) => {
      if inner == operator {
        proof {
          pools_join(rule, all, operands)
          pools_join(rule, operands, all)
        }

        return together(all, operands)
      }

      all.push(merger.merge_all(inner, operands))
    }
    :difference(base, subtracted) => all.push(subtract_all(base, subtracted, edit merger))
  }

  all
}

// Only the shorter list's operands move, so a long chain is quick to gather from either end.
fn together(take a: List<Operand>, take b: List<Operand>) -> List<Operand> {
  claim identical(result, old a + old b) or identical(result, old b + old a)

  var longer = a, shorter = b
  if longer.size < shorter.size { swap(edit longer, edit shorter) }
  longer.append(shorter)
  longer
}

fn merge_chain(take chain: Chain, edit merger: Merger) -> Operand {
  proved require chain.is_valid(), merger.has_free(chain.operands())
  claim has_merged(merger, old merger, old chain, result)

  match take chain {
    :single(operand) => operand
    :pool(operator, operands) => merger.merge_all(operator, operands)
    :difference(base, subtracted) => subtract_all(base, subtracted, edit merger)
  }
}

// Each subtraction is a pass over the base, so short lists are added together first, for as long as
// that's less work than the pass it saves. The longest is then taken first, to shrink the base
// most.
fn subtract_all(
  take base: Operand,
  take subtracted: List<Operand>,
  edit merger: Merger,
) -> Operand {
  spec repeats = old merger.repeats
  spec sum = Rule { operator: as_planned(:sum, repeats), repeats }

  proved require subtracted.size > 0, merger.has_free([base] + subtracted)
  claim has_merged(merger, old merger, :difference(old base, old subtracted), result)

  if subtracted is [only] { return merger.merge(:difference, base, only) }

  pools = merger.merge_shortest(as_planned(:sum, merger.repeats), subtracted, (shorter, longer) => {
    // The pass that's saved would only be over what the longer list leaves of the base.
    shorter + longer < min(base.size, base.size - longer + step_cost)
  })

  spec unsorted = pools
  longest_first = pools.sorted_by(operand => -operand.size)
  proof pools_in_any_order(sum, longest_first, unsorted)
  var remainder = base
  for k, operand in longest_first {
    spec done = Chain.difference(base, longest_first[..k])

    invariant merger.replaces(old merger, [base] + old subtracted, [remainder] + longest_first[k..])
    invariant every x: Id { remainder.count(repeats, x) == done.count(repeats, x) }
    invariant every x: Id {
      merger.excess_count(x) == (old merger).excess_count(x) + done.excess(repeats, x)
    }

    prove identical(longest_first[k..], [operand] + longest_first[k + 1..])
    remainder = merger.merge(:difference, remainder, operand)
  }

  remainder
}
