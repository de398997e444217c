// What a chain stands for, before its merges have been listed.

part of planner

spec fn Chain.operands(self) -> [Operand] {
  match self {
    :single(operand) => [operand]
    :pool(_, operands) => operands
    :difference(base, subtracted) => [base] + subtracted
  }
}

spec fn Chain.is_valid(self) -> Bool {
  match self {
    :single(_) => true
    :pool(operator, operands) => is_pooling(operator) and operands.size > 0
    :difference(_, subtracted) => subtracted.size > 0
  }
}

spec fn minus(repeats: Repeats) -> Rule { Rule { operator: :difference, repeats } }

// An identifier's count in all the lists that are taken away.
spec fn taken(repeats: Repeats, subtracted: [Operand], id: Id) -> Int {
  max(pooled(Rule { operator: as_planned(:sum, repeats), repeats }, subtracted, id), 0)
}

// An identifier's count in the chain's result.
spec fn Chain.count(self, repeats: Repeats, id: Id) -> Int {
  match self {
    :single(operand) => operand.count(repeats, id)
    :pool(operator, operands) => pooled(Rule { operator, repeats }, operands, id)
    :difference(base, subtracted) =>
      model.kept_count(minus(repeats), base.count(repeats, id), taken(repeats, subtracted, id))
  }
}

// Its count in the excess that the chain's merges will have.
spec fn Chain.excess(self, repeats: Repeats, id: Id) -> Int {
  :difference(base, subtracted) = self else return 0
  model.excess_count(minus(repeats), base.count(repeats, id), taken(repeats, subtracted, id))
}

// The merger has new jobs that make `made` of the chain, and that have its excess.
spec fn has_merged(merger: Merger, before: Merger, chain: Chain, made: Operand) -> Bool {
  merger.replaces(before, chain.operands(), [made])
    and (every x: Id {
      made.count(merger.repeats, x) == chain.count(merger.repeats, x)
    })
    and every x: Id {
      merger.excess_count(x) == before.excess_count(x) + chain.excess(merger.repeats, x)
    }
}

// With the merger's new jobs, `made` has the result and the excess of merging the two chains.
spec fn has_joined(
  merger: Merger,
  before: Merger,
  operator: Operator,
  left: Chain,
  right: Chain,
  made: Chain,
) -> Bool {
  (repeats, rule) = (merger.repeats, Rule { operator, repeats: merger.repeats })
  made.is_valid()
    and merger.replaces(before, left.operands() + right.operands(), made.operands())
    and (every x: Id {
      made.count(repeats, x)
        == model.kept_count(rule, left.count(repeats, x), right.count(repeats, x))
    })
    and every x: Id {
      merger.excess_count(x) + made.excess(repeats, x)
        == before.excess_count(x)
          + left.excess(repeats, x)
          + right.excess(repeats, x)
          + model.excess_count(rule, left.count(repeats, x), right.count(repeats, x))
    }
}

// With the jobs since `before`, the chains have the values' results and excess.
spec fn stand_for(chains: [Chain], values: [Value], merger: Merger, before: Merger) -> Bool {
  repeats = merger.repeats
  repeats == before.repeats
    and chains.size == values.size
    and (every k in 0..chains.size {
      chains[k].is_valid()
        and every x: Id { chains[k].count(repeats, x) == values[k].ids.count_of(x) }
    })
    and (every x: Id {
      merger.excess_count(x) + chains.sum(chain => chain.excess(repeats, x))
        == before.excess_count(x) + values.sum(value => value.excess.count_of(x))
    })
    and every operand: Operand {
      merger.free.count_of(operand)
        == before.free.count_of(operand) + chains.sum(chain => chain.operands().count_of(operand))
    }
}

proof fn last_two_are_free(chains: [Chain], values: [Value], merger: Merger, before: Merger) {
  require stand_for(chains, values, merger, before), chains.size >= 2

  spec rest = chains.size - 2

  claim merger.has_free(chains[rest].operands() + chains[rest + 1].operands())
}

proof fn last_two_join(
  operator: Operator,
  chains: [Chain],
  values: [Value],
  made: Chain,
  merger: Merger,
  earlier: Merger,
  before: Merger,
) {
  spec rest = chains.size - 2
  spec rule = Rule { operator, repeats: merger.repeats }

  require stand_for(chains, values, earlier, before),
    rest >= 0,
    every value in values { value.is_sorted() }
  require has_joined(
    merger,
    earlier,
    as_planned(operator, merger.repeats),
    chains[rest],
    chains[rest + 1],
    made,
  )

  claim stand_for(
    chains[..rest] + [made],
    values[..rest] + [meaning.of_merge(rule, values[rest], values[rest + 1])],
    merger,
    before,
  )

  meaning.counts_of_merge(rule, values[rest], values[rest + 1])
  prove identical(chains, chains[..rest] + [chains[rest]] + [chains[rest + 1]])
  prove values == values[..rest] + [values[rest]] + [values[rest + 1]]
}
