// Why one operator's merge can stand in for another's.

part of networks

proof fn same_merges(rule: Rule, left: [Id], right: [Id]) {
  require is_ascending(left), is_ascending(right)

  spec ids = model.kept(rule, left, right)
  spec sum = Rule { operator: :sum, repeats: rule.repeats }
  spec comparison = Rule { operator: :comparison, repeats: rule.repeats }

  claim if rule.operator is :union { ids == model.kept(rule, right, left) }
  claim if rule.operator is :union and rule.repeats is :once { ids == model.kept(sum, left, right) }
  claim if rule.operator is :difference { ids == model.kept(comparison, left, right) }
}

proof fn union_adds_unpaired(minus: Rule, long: [Id], short: [Id]) {
  require is_ascending(long), is_ascending(short), minus.operator is :difference | :comparison

  spec unpaired = model.kept(minus, short, long)
  spec sum = Rule { operator: :sum, repeats: minus.repeats }
  spec union = Rule { operator: :union, repeats: minus.repeats }

  claim is_ascending(unpaired) and model.kept(sum, long, unpaired) == model.kept(union, long, short)

  model.merge_follows_rule(minus, short, long)
  model.merge_follows_rule(sum, long, unpaired)
  model.is_the_merge(union, long, short, model.kept(sum, long, unpaired))
}
