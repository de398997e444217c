// What a request means: its terms worked out as they're written, by two-pointer merges.

part proofs/meaning

import ../merging/model { is_ascending, sum_of }
import ../merging/rules { Id, Operator, Repeats, Rule }
import ../terms { Named, Term }

// An expression's result, and the excess of all the subtractions in it.
pub spec data Value { ids: List<Id>, excess: List<Id> }

pub spec fn of_list(repeats: Repeats, ids: [Id]) -> Value {
  Value { ids: model.weighed(repeats, ids), excess: [] }
}

pub spec fn of_merge(rule: Rule, left: Value, right: Value) -> Value {
  Value {
    ids: model.kept(rule, left.ids, right.ids),
    excess: sum_of(sum_of(left.excess, right.excess), model.excess(rule, left.ids, right.ids)),
  }
}

// The values of the whole expressions among some terms, from left to right.
pub spec fn values(terms: [Term], repeats: Repeats) -> [Value] {
  last = terms.last() else return []
  before = values(terms[..terms.size - 1], repeats)
  match last {
    :list(list) => before + [of_list(repeats, list.ids)]
    :operator(operator) => {
      rest = before.size - 2
      if rest < 0 { return [] }
      before[..rest] + [of_merge(Rule { operator, repeats }, before[rest], before[rest + 1])]
    }
  }
}

pub spec fn value(terms: [Term], repeats: Repeats) -> Value {
  values(terms, repeats).last() else Value { ids: [], excess: [] }
}

// Each use of a list, from left to right.
pub spec fn lists(terms: [Term]) -> [Named] {
  claim result.size == terms.count(term => term is :list(_))

  last = terms.last() else return []
  before = lists(terms[..terms.size - 1])
  if last is :list(list) { before + [list.value] } else { before }
}

pub spec fn total_size(terms: [Term]) -> Int { lists(terms).sum(list => list.ids.size) }

// How many whole expressions the terms are.
pub spec fn depth(terms: [Term]) -> Int {
  terms.sum(term => if term is :list(_) { 1 } else { -1 })
}

// Each list is sorted, and each operator has two expressions before it.
pub spec fn is_postfix(terms: [Term]) -> Bool {
  last = terms.last() else return true
  is_postfix(terms[..terms.size - 1]) and can_follow(terms[..terms.size - 1], last)
}

pub spec fn can_follow(terms: [Term], next: Term) -> Bool {
  match next {
    :list(list) => is_ascending(list.ids)
    :operator(operator) => operator is not :comparison and depth(terms) >= 2
  }
}

pub spec fn is_expression(terms: [Term]) -> Bool { is_postfix(terms) and depth(terms) == 1 }
