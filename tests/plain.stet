// The plain two-pointer merge that every result has to equal. It shares only types with the
// package, and is proved to return what merging/model.stet says.

import ../merging/model { is_ascending, is_merge }
import ../merging/rules { Id, Merged, Operator, Repeats, Rule }

pub fn merge(operator: Operator, repeats: Repeats, left: [Id], right: [Id]) -> Merged {
  claim if is_ascending(left) and is_ascending(right) {
    is_merge(result, Rule { operator, repeats }, left, right)
  }

  if repeats is :counts { return merge_counts(operator, left, right) }

  merged = merge_counts(operator, distinct(left), distinct(right))
  proof if is_ascending(left) and is_ascending(right) {
    once_by_counts(operator, left, right)
    once_by_counts(operator, right, left)
  }

  match operator {
    :sum => Merged { ids: distinct(merged.ids) }
    :difference => Merged { ids: merged.ids }
    :union | :intersection | :comparison => merged
  }
}

pub fn distinct(ids: [Id]) -> List<Id> {
  claim result == ids.deduped()

  var out = copy ids
  out.dedup()
  out
}

fn merge_counts(operator: Operator, left: [Id], right: [Id]) -> Merged {
  spec rule = Rule { operator, repeats: :counts }

  claim is_merge(result, rule, left, right)

  var ids = List<Id>(), excess = List<Id>(), i = 0, j = 0
  ids.reserve(left.size + right.size)
  while i < left.size or j < right.size {
    invariant ids + model.kept(rule, left[i..], right[j..]) == model.kept(rule, left, right)
    invariant excess + model.excess(rule, left[i..], right[j..]) == model.excess(rule, left, right)

    if j == right.size or (i < left.size and left[i] < right[j]) {
      if operator is not :intersection { ids.push(left[i]) }
      i += 1
    } else if i == left.size or right[j] < left[i] {
      match operator {
        :sum | :union => ids.push(right[j])
        :intersection => {}
        :difference | :comparison => excess.push(right[j])
      }

      j += 1
    } else {
      match operator {
        :sum => ids.extend([left[i], right[j]])
        :union | :intersection => ids.push(left[i])
        :difference | :comparison => {}
      }

      i += 1
      j += 1
    }
  }

  Merged { ids, excess }
}

// Merging as one entry is merging the counts of the distinct identifiers.
proof fn once_by_counts(operator: Operator, left: [Id], right: [Id]) {
  require is_ascending(left), is_ascending(right)

  spec counted = model.kept(Rule { operator, repeats: :counts }, left.deduped(), right.deduped())

  claim model.kept(Rule { operator, repeats: :once }, left, right)
    == if operator is :sum { counted.deduped() } else { counted }

  model.distinct_counts(left)
  model.distinct_counts(right)
  model.merge_follows_rule(Rule { operator, repeats: :counts }, left.deduped(), right.deduped())
  model.distinct_counts(counted)
  model.is_the_merge(
    Rule { operator, repeats: :once },
    left,
    right,
    if operator is :sum { counted.deduped() } else { counted },
  )
}
