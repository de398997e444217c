// The plain two-pointer merge that every result has to equal. It shares only types with the
// package.

import ../merging/rules { Id, Merged, Operator, Repeats }

pub fn merge(operator: Operator, repeats: Repeats, left: [Id], right: [Id]) -> Merged {
  if repeats is :counts { return merge_counts(operator, left, right) }

  merged = merge_counts(operator, distinct(left), distinct(right))
  match operator {
    :sum => Merged { ids: distinct(merged.ids) }
    :difference => Merged { ids: merged.ids }
    :union | :intersection | :comparison => merged
  }
}

pub fn distinct(ids: [Id]) -> List<Id> {
  var out = copy ids
  out.dedup()
  out
}

fn merge_counts(operator: Operator, left: [Id], right: [Id]) -> Merged {
  var ids = List<Id>(), excess = List<Id>(), i = 0, j = 0
  ids.reserve(left.size + right.size)
  while i < left.size or j < right.size {
    if j == right.size or (i < left.size and left[i] < right[j]) {
      if operator is not :intersection { ids.push(left[i]) }
      i += 1
    } else if i == left.size or right[j] < left[i] {
      match operator {
        :sum | :union => ids.push(right[j])
        :intersection => {}
        :difference | :comparison => excess.push(right[j])
      }

      j += 1
    } else {
      match operator {
        :sum => ids.extend([left[i], right[j]])
        :union | :intersection => ids.push(left[i])
        :difference | :comparison => {}
      }

      i += 1
      j += 1
    }
  }

  Merged { ids, excess }
}
