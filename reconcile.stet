// Combines sorted lists of identifiers, such as parcel numbers.
//
//     deposited = reconcile.list("deposited", [1001, 1002, 1002])
//     collected = reconcile.list("collected", [1002, 1009])
//     outcome = deposited.minus(collected).evaluate(:counts)
//     // outcome.ids is [1001, 1002], and outcome.excess is [1009].

pub module

// A panic would stop the caller's whole program.
must only panic explicitly

import ./merging/methods
import ./merging/model
import ./merging/rules
import ./merging/sortedness
import ./planning/answers
import ./planning/changes
import ./planning/meaning
import ./planning/plan
import ./planning/running { usual_slice_size }
import ./planning/slicing { SliceSize }
import ./terms { Term }
import ./tracing/runs
import ./tracing/trace
import ./tracing/tracer

pub type Id = rules.Id
pub type Repeats = rules.Repeats
pub type Outcome = answers.Outcome
pub type Comparison = answers.Comparison
pub type Change = changes.Change
pub type Plan = plan.Plan
pub type Step = plan.Step
pub type Input = plan.Input
pub type Source = plan.Source
pub type Operator = rules.Operator
pub type Method = methods.Method
pub type Trace = trace.Trace
pub type Entry = trace.Entry
pub type ComparisonTrace = trace.ComparisonTrace
pub type ComparisonEntry = trace.ComparisonEntry
pub type Sighting = trace.Sighting
pub type Shortfall = trace.Shortfall

// Only claims use these.
pub type Value = meaning.Value
pub type Named = terms.Named

// The list called `name` was refused, because the entry at `position`, counting from 0, is the
// first that is smaller than the one before it.
pub data Unsorted { name: Text, position: Size }

Unsorted is Shown {
  fn text(self) -> Text {
    "{@name} isn't sorted: the entry at position {@position} is misplaced"
  }
}

// A batch was refused, because only a single list can be added to.
pub data NotASingleList {}

NotASingleList is Shown {
  fn text(self) -> Text { "a batch can't be added to a combination of lists" }
}

pub spec fn is_first_misplaced(ids: [Id], position: Int) -> Bool {
  0 < position < ids.size
    and ids[position] < ids[position - 1]
    and model.is_ascending(ids[..position])
}

// A sorted list, or a combination of them. Nothing is merged until it's evaluated. Copies share
// their lists, so one list can be in any number of expressions.
pub type Expression { terms: Deque<Term> }
  claim meaning.is_expression(@terms.items())

// The result and the excess that two-pointer merges would give, if they were done as written.
pub spec fn Expression.value(self, repeats: Repeats) -> Value {
  meaning.value(@terms.items(), repeats)
}

// Each use of a list, from left to right.
pub spec fn Expression.lists(self) -> [Named] { meaning.lists(@terms.items()) }

// This expression's value is that of one more two-pointer merge, and it uses the lists of both
// sides.
pub spec fn Expression.combines(
  self,
  operator: Operator,
  left: Expression,
  right: Expression,
) -> Bool {
  identical(@lists(), left.lists() + right.lists()) and every repeats: Repeats {
    @value(repeats) == meaning.of_merge(
      rules.Rule { operator, repeats },
      left.value(repeats),
      right.value(repeats),
    )
  }
}

// Checks that `ids` is in ascending order, with repeats allowed. This is the only time that it's
// checked, however many requests use it.
pub fn list(name: Str, take ids: List<Id>) -> Expression fails Unsorted {
  claim succeeds == (old ids).is_sorted()
  claim if fails Unsorted { position, .. } { is_first_misplaced(old ids, position) }

  claim if fails Unsorted { name: refused, .. } { refused == name }
  claim if succeeds {
    every repeats: Repeats { result.value(repeats) == meaning.of_list(repeats, old ids) }
  }

  claim if succeeds {
    result.lists() is [only] and only.name == name and only.ids == old ids
  }

  claim terminates
  claim never panics

  if sortedness.first_misplaced(ids) is some(position) { fail Unsorted { name, position } }

  var terms = Deque<Term>()
  terms.push_back(:list(Frozen.of(Named { name, ids })))
  Expression { terms }
}

// Puts `batch` after the last entry of a single list, if the longer list is then sorted. A refusal
// changes nothing, and its position is one in the longer list. Other expressions that share the
// list keep it as it was, which costs one copy of it.
pub fn Expression.add_batch(edit self, batch: [Id]) fails Unsorted | NotASingleList {
  spec lists = (old self).lists()
  spec longer = lists[0].ids + batch

  claim (fails NotASingleList {}) == (lists.size > 1)
  claim succeeds == (lists.size == 1 and model.is_ascending(longer))
  claim if fails Unsorted { name, position } {
    name == lists[0].name and is_first_misplaced(longer, position)
  }

  claim if fails { identical(self, old self) }
  claim if succeeds {
    every repeats: Repeats { @value(repeats) == meaning.of_list(repeats, longer) }
  }

  claim if succeeds {
    @lists() is [only] and only.name == lists[0].name and only.ids == longer
  }

  claim terminates
  claim never panics

  proof meaning.single_or_combined(@terms.items())

  // A combination ends with its operator.
  :list(given) = edit @terms[@terms.size - 1] else fail NotASingleList {}
  if sortedness.first_misplaced_after(given.ids, batch) is some(position) {
    fail Unsorted { name: given.name, position }
  }

  // Even an edit that adds nothing would copy a shared list.
  if not batch.is_empty() { given.edit_value(named => named.ids.extend(batch)) }
}

// Adds the counts. With repeats as one entry, it's the same as `union`.
pub fn Expression.plus(take self, take other: Expression) -> Expression {
  claim result.combines(:sum, old self, old other)
  claim terminates
  claim never panics

  combine(:sum, self, other)
}

// Subtracts the counts, stopping at zero. What couldn't be subtracted goes in the outcome's
// `excess`. With repeats as one entry, it removes whatever `other` has, and there's no excess.
pub fn Expression.minus(take self, take other: Expression) -> Expression {
  claim result.combines(:difference, old self, old other)
  claim terminates
  claim never panics

  combine(:difference, self, other)
}

// Keeps the larger count of each identifier.
pub fn Expression.union(take self, take other: Expression) -> Expression {
  claim result.combines(:union, old self, old other)
  claim terminates
  claim never panics

  combine(:union, self, other)
}

// Keeps the smaller count of each identifier.
pub fn Expression.intersection(take self, take other: Expression) -> Expression {
  claim result.combines(:intersection, old self, old other)
  claim terminates
  claim never panics

  combine(:intersection, self, other)
}

// Returns the resulting list, any excess, and the plan that was used.
pub fn Expression.evaluate(self, repeats: Repeats) -> Outcome {
  claim result.ids == @value(repeats).ids and result.excess == @value(repeats).excess
  claim terminates
  claim never panics except [rules.too_many_entries]

  @evaluate_in_slices(repeats, usual_slice_size)
}

// Returns how each identifier's count differs in `after`. With repeats as one entry, an identifier
// that appeared changes by 1, and one that went by -1.
pub fn Expression.changes_to(self, after: Expression, repeats: Repeats) -> Comparison {
  claim result.compares(@value(repeats), after.value(repeats))
  claim terminates
  claim never panics except [rules.too_many_entries]

  @changes_in_slices(after, repeats, usual_slice_size)
}

// Returns what becomes of each of `parcels`: its count in the result and in the excess, which uses
// of a list hold it, and which subtractions ran short of it. `parcels` has to be sorted, as an
// outcome's excess is, and may have repeats.
pub fn Expression.trace(self, parcels: [Id], repeats: Repeats) -> Trace fails Unsorted {
  claim succeeds == parcels.is_sorted()
  claim if fails Unsorted { name, position } {
    name == "parcels" and is_first_misplaced(parcels, position)
  }

  claim if succeeds { result.entries.map(entry => entry.id) == parcels.deduped() }
  claim if succeeds {
    every entry in result.entries { entry.is_of(@value(repeats), @lists(), 0) }
  }

  claim terminates
  claim never panics except [rules.too_many_entries]

  Trace { entries: tracer.entries(@terms, 0, distinct_parcels(parcels), repeats) }
}

// Traces `parcels` through `changes_to`. Uses are numbered through this expression, and on through
// `after`.
pub fn Expression.trace_changes_to(
  self,
  after: Expression,
  parcels: [Id],
  repeats: Repeats,
) -> ComparisonTrace fails Unsorted {
  claim succeeds == parcels.is_sorted()
  claim if fails Unsorted { name, position } {
    name == "parcels" and is_first_misplaced(parcels, position)
  }

  claim if succeeds { result.entries.map(entry => entry.id) == parcels.deduped() }
  claim if succeeds {
    every entry in result.entries {
      entry.is_of(@value(repeats), after.value(repeats), @lists() + after.lists())
    }
  }

  claim terminates
  claim never panics except [rules.too_many_entries]

  ComparisonTrace {
    entries: tracer.compared_entries(@terms, after.terms, distinct_parcels(parcels), repeats),
  }
}

// These two let tests slice short lists.
internal fn Expression.evaluate_in_slices(self, repeats: Repeats, size: SliceSize) -> Outcome {
  claim result.ids == @value(repeats).ids and result.excess == @value(repeats).excess

  answers.evaluate(@terms, repeats, size)
}

internal fn Expression.changes_in_slices(
  self,
  after: Expression,
  repeats: Repeats,
  size: SliceSize,
) -> Comparison {
  claim result.compares(@value(repeats), after.value(repeats))

  answers.compare(@terms, after.terms, repeats, size)
}

fn distinct_parcels(parcels: [Id]) -> List<Id> fails Unsorted {
  claim succeeds == parcels.is_sorted()
  claim if fails Unsorted { name, position } {
    name == "parcels" and is_first_misplaced(parcels, position)
  }

  claim if succeeds { result == parcels.deduped() and runs.is_rising(result) }

  if sortedness.first_misplaced(parcels) is some(position) {
    fail Unsorted { name: "parcels", position }
  }

  var distinct = copy parcels
  distinct.dedup()
  distinct
}

fn combine(operator: Operator, take left: Expression, take right: Expression) -> Expression {
  spec all = (old left.terms).items() + (old right.terms).items()

  proved require operator is not :comparison
  claim result.combines(operator, old left, old right)
  claim terminates
  claim never panics

  // Only the shorter side's terms move, so a long expression is quick to build from either end.
  var terms = take left.terms, after = take right.terms
  if terms.size >= after.size {
    while after.pop_front() is some(term) { terms.push_back(term) }
  } else {
    while terms.pop_back() is some(term) {
      invariant identical(terms.items() + after.items(), all)

      after.push_front(term)
    }

    terms = after
  }

  terms.push_back(:operator(operator))
  proof meaning.lists_join((old left.terms).items(), (old right.terms).items())
  proof meaning.expressions_combine(
    operator,
    (old left.terms).items(),
    (old right.terms).items(),
    terms.items(),
  )
  Expression { terms }
}

internal proof fn value_is_sorted(expression: Expression, repeats: Repeats) {
  spec value = expression.value(repeats)

  claim value.is_sorted()
  claim if repeats is :once {
    value.excess == [] and every x: Id { value.ids.count_of(x) <= 1 }
  }

  meaning.values_are_sorted(expression.terms.items(), repeats)
}
