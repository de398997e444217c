// The laws that let the planner regroup a request, for the counts of any one identifier.

import ./merging/rules { Operator, Repeats, Rule }

// Three of these add up to a Size. No list is long enough to have more.
type Count = Int where 0 <= it <= 1 << 48

// The lists of a sum, a union or an intersection can be merged in any order.
pub proof fn pools_in_any_order(
  operator: Operator,
  repeats: Repeats,
  a: Count,
  b: Count,
  c: Count,
) {
  require operator is :sum | :union | :intersection

  spec rule = Rule { operator, repeats }

  claim rule.kept(a, b) == rule.kept(b, a)
  claim rule.kept(rule.kept(a, b), c) == rule.kept(a, rule.kept(b, c))
}

// Subtracting two lists in turn leaves the same result and the same total excess as subtracting
// their sum. So they can also be subtracted in either order.
pub proof fn subtractions_pool(repeats: Repeats, a: Count, b: Count, c: Count) {
  spec minus = Rule { operator: :difference, repeats }
  spec pooled = Rule { operator: :sum, repeats }.kept(b, c)

  claim minus.kept(minus.kept(a, b), c) == minus.kept(a, pooled)
  claim minus.excess(a, b) + minus.excess(minus.kept(a, b), c) == minus.excess(a, pooled)
}

// With repeats as one entry, a sum is a union.
pub proof fn sum_once_is_union(a: Count, b: Count) {
  claim Rule { operator: :sum, repeats: :once }.kept(a, b)
    == Rule { operator: :union, repeats: :once }.kept(a, b)
}

// With repeats as one entry, an intersection can be taken before a subtraction, in place of after.
pub proof fn intersection_once_goes_first(a: Count, b: Count, c: Count) {
  spec minus = Rule { operator: :difference, repeats: :once }
  spec both = Rule { operator: :intersection, repeats: :once }

  claim both.kept(minus.kept(a, b), c) == minus.kept(both.kept(c, a), b)
  claim minus.excess(a, b) == 0
}
