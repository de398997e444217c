// Lemmas about terms in postfix order.

part of meaning

pub spec fn Value.is_sorted(self) -> Bool { is_ascending(@ids) and is_ascending(@excess) }

pub proof fn counts_of_merge(rule: Rule, left: Value, right: Value) {
  require left.is_sorted(), right.is_sorted()

  spec merged = of_merge(rule, left, right)

  claim merged.is_sorted()
  claim every x: Id {
    merged.ids.count_of(x) == model.kept_count(rule, left.ids.count_of(x), right.ids.count_of(x))
  }

  claim every x: Id {
    merged.excess.count_of(x)
      == left.excess.count_of(x)
        + right.excess.count_of(x)
        + model.excess_count(rule, left.ids.count_of(x), right.ids.count_of(x))
  }

  model.merge_follows_rule(rule, left.ids, right.ids)
  model.merge_follows_rule(rule, right.ids, left.ids)
  model.sum_has_all(left.excess, right.excess)
  model.sum_has_all(sum_of(left.excess, right.excess), model.excess(rule, left.ids, right.ids))
}

pub proof fn values_are_sorted(terms: [Term], repeats: Repeats) {
  require is_postfix(terms)
  decreases terms.size

  claim values(terms, repeats).size == depth(terms)
  claim every made in values(terms, repeats) { made.is_sorted() }
  claim if repeats is :once {
    every made in values(terms, repeats) {
      made.excess == [] and every x: Id { made.ids.count_of(x) <= 1 }
    }
  }

  if terms.last() is some(last) {
    values_are_sorted(terms[..terms.size - 1], repeats)
    before = values(terms[..terms.size - 1], repeats)
    if last is :operator(operator) {
      counts_of_merge(Rule { operator, repeats }, before[before.size - 2], before[before.size - 1])
    }
  }
}

pub proof fn prefix_is_postfix(terms: [Term], size: Int) {
  require is_postfix(terms), 0 <= size <= terms.size
  decreases terms.size

  claim is_postfix(terms[..size])

  if size < terms.size { prefix_is_postfix(terms[..terms.size - 1], size) }
}

proof fn terms_join(a: [Term], b: [Term], repeats: Repeats) {
  require is_postfix(a), is_postfix(b)
  decreases b.size

  claim is_postfix(a + b) and values(a + b, repeats) == values(a, repeats) + values(b, repeats)

  values_are_sorted(a, repeats)
  if b.size > 0 {
    terms_join(a, b[..b.size - 1], repeats)
    values_are_sorted(b[..b.size - 1], repeats)
  }
}

pub proof fn expressions_combine(operator: Operator, a: [Term], b: [Term], terms: [Term]) {
  require is_expression(a), is_expression(b), operator is not :comparison
  require identical(terms, a + b + [Term.operator(operator)])

  claim is_expression(terms)
  claim every repeats: Repeats {
    value(terms, repeats)
      == of_merge(Rule { operator, repeats }, value(a, repeats), value(b, repeats))
  } by {
    values_are_sorted(a, repeats)
    values_are_sorted(b, repeats)
  }

  terms_join(a, b, :counts)
}

// An expression is one list, or else it has several, and ends with an operator.
pub proof fn single_or_combined(terms: [Term]) {
  require is_expression(terms)

  claim terms.size > 0
  claim if terms[terms.size - 1] is :list(_) { terms.size == 1 } else { lists(terms).size > 1 }

  has_depth(terms[..terms.size - 1])
}

proof fn has_depth(terms: [Term]) {
  require is_postfix(terms)
  decreases terms.size

  claim min(terms.size, 1) <= depth(terms) <= lists(terms).size

  if terms.size > 0 { has_depth(terms[..terms.size - 1]) }
}

pub proof fn lists_join(a: [Term], b: [Term]) {
  decreases b.size

  claim identical(lists(a + b), lists(a) + lists(b))

  if b.size > 0 { lists_join(a, b[..b.size - 1]) }
}

// Every count in a result or an excess comes from an entry of its own, in one of the lists.
pub proof fn counts_are_bounded(terms: [Term], repeats: Repeats) {
  require is_postfix(terms)
  decreases terms.size

  claim every x: Id {
    values(terms, repeats).sum(made => made.ids.count_of(x) + made.excess.count_of(x))
      <= total_size(terms)
  }

  if terms.last() is some(last) {
    counts_are_bounded(terms[..terms.size - 1], repeats)
    values_are_sorted(terms[..terms.size - 1], repeats)
    before = values(terms[..terms.size - 1], repeats)
    match last {
      :list(list) => model.weighed_counts(repeats, list.ids)
      :operator(operator) => {
        rest = before.size - 2
        counts_of_merge(Rule { operator, repeats }, before[rest], before[rest + 1])
      }
    }
  }
}

pub proof fn next_term(terms: [Term], position: Int, repeats: Repeats) {
  require is_postfix(terms), 0 <= position < terms.size

  spec before = values(terms[..position], repeats)
  spec after = values(terms[..position + 1], repeats)
  spec rest = before.size - 2

  claim every value in before { value.is_sorted() }
  claim match terms[position] {
    :list(list) => is_ascending(list.ids) and after == before + [of_list(repeats, list.ids)]
    :operator(operator) => operator is not :comparison
      and rest >= 0
      and after
        == before[..rest] + [of_merge(Rule { operator, repeats }, before[rest], before[rest + 1])]
  }

  values_are_sorted(terms[..position], repeats)
}
