import random
import ../planning/running { usual_slice_size }
import ../reconcile { Expression, Id, Method, Repeats }
import ./plans
import ./requests
import ./samples

fn of_size(name: Str, size: Size) -> Expression { reconcile.list(name, samples.numbers(0, size)) }

// The merges of a request's plan, without their methods and results.
fn order_of(request: Expression, repeats: Repeats = :counts) -> List<Text> {
  request.evaluate(repeats).plan.steps
    .map(step => "{step.left} {step.operator.symbol} {step.right}")
}

test "any request gives what two-pointer merges give, and so does following its plan" (
  seed: u64,
  repeats: Repeats,
) {
  var rng = random.new(seed)
  lists = samples.overlapping(edit rng, 5, 200)
  request = requests.drawn_request(edit rng, lists, repeats, 2 + rng.below(9))
  outcome = request.expression.evaluate(repeats)
  expect outcome.ids == request.ids and outcome.excess == request.excess
  plans.check_outcome(outcome, lists, request.given, repeats, usual_slice_size)
}

test "slicing changes no answer, and a sliced plan has whole sizes and its busiest methods" (
  seed: u64,
  repeats: Repeats,
) {
  var rng = random.new(seed)
  lists = samples.overlapping(edit rng, 5, 200)
  request = requests.drawn_request(edit rng, lists, repeats, 1 + rng.below(10))
  slice_size = 1 + rng.below(1 << rng.below(10))
  outcome = request.expression.evaluate_in_slices(repeats, slice_size)
  expect outcome.ids == request.ids and outcome.excess == request.excess
  plans.check_outcome(outcome, lists, request.given, repeats, slice_size)

  before = reconcile.list("0", lists[0])
  comparison = before.changes_in_slices(request.expression, repeats, slice_size)
  expect comparison.changes == before.changes_to(request.expression, repeats).changes
  expect comparison.excess == request.excess
  plans.check_comparison(comparison, lists, [Size(0)].list() + request.given, repeats, slice_size)
}

test "a sum of many uneven lists is their entries in order, as the answer or as an operand" (
  seed: u64,
) {
  var rng = random.new(seed)
  lists = samples.overlapping(edit rng, 2 + rng.below(30), 100)
  var sum = reconcile.list("0", lists[0])
  for k in 1..lists.size { sum = sum.plus(reconcile.list("{k}", lists[k])) }

  all = lists.flatten().sorted()
  given = List<Size>.filled_by(lists.size, list => list)
  slice_size = 1 << (4 + rng.below(8))
  outcome = sum.evaluate_in_slices(:counts, slice_size)
  expect outcome.ids == all
  plans.check_outcome(outcome, lists, given, :counts, slice_size)

  rest = sum.minus(reconcile.list("0", lists[0])).evaluate_in_slices(:counts, slice_size)
  expect rest.ids == lists[1..].flatten().sorted() and rest.excess == []
  plans.check_outcome(rest, lists, given + [0], :counts, slice_size)
}

test "a sliced step names the method that took most of its entries" {
  // The lists are equally long, but they only overlap at their ends.
  later = reconcile.list("later", samples.numbers(900, 1900))
  request = of_size("earlier", 1000).intersection(later)
  expect request.evaluate(:counts).plan.steps[0].method is :network
  expect request.evaluate_in_slices(:counts, 100).plan.steps[0].method is :skipping
}

test "a step's method counts all its slices, whichever come first or last" {
  // Both lists have the middle stretch, and only one has the two ends.
  (ends, method) = each((100, Method.network), (2000, Method.skipping))
  middle = reconcile.list("middle", samples.numbers(ends, ends + 1000))
  request = of_size("all", 1000 + 2 * ends).intersection(middle)
  expect request.evaluate_in_slices(:counts, each(20, 100)).plan.steps[0].method == method
}

test "a long run is counted by searches, though its lists' sizes would suit a network" {
  (fewer, more) =
    (reconcile.list("a", List.filled(900, Id(7))), reconcile.list("b", List.filled(1000, Id(7))))
  outcome = fewer.minus(more).evaluate_in_slices(:counts, 100)
  expect outcome.excess == List.filled(100, Id(7))
  expect "{outcome.plan}" == "#0 = a (900) - b (1000) by skipping search: size 0, excess 100"
}

test "no parcel vanishes or appears in a chain of subtractions" (seed: u64) {
  var rng = random.new(seed)
  lists = samples.overlapping(edit rng, 4, 200)
  var request = reconcile.list("deposited", lists[0])
  for ids in lists[1..] { request = request.minus(reconcile.list("removed", ids)) }

  outcome = request.evaluate(:counts)
  expect (lists[0] + outcome.excess).sorted() == (lists[1..].flatten() + outcome.ids).sorted()
  expect not Set.of(outcome.ids).has_any(Set.of(outcome.excess))
}

test "the changes between any two requests are the differences of their counts" (
  seed: u64,
  repeats: Repeats,
) {
  var rng = random.new(seed)
  lists = samples.overlapping(edit rng, 4, 200)
  before = requests.drawn_request(edit rng, lists, repeats, 1 + rng.below(3))
  after = requests.drawn_request(edit rng, lists, repeats, 1 + rng.below(3))

  var counts = Map<Id, Int>()
  for id in after.ids { counts.get_or_insert(id, 0) += 1 }
  for id in before.ids { counts.get_or_insert(id, 0) -= 1 }
  expected = counts.map((id, amount) => (id, amount)).filter(pair => pair.1 != 0).sorted()

  comparison = before.expression.changes_to(after.expression, repeats)
  expect comparison.changes.map(change => (change.id, change.amount)) == expected
  expect comparison.excess == (before.excess + after.excess).sorted()
  plans.check_comparison(comparison, lists, before.given + after.given, repeats, usual_slice_size)
}

test "a sum merges its two shortest lists first" {
  request = of_size("a", 900).plus(of_size("b", 30)).plus(of_size("c", 40).plus(of_size("d", 20)))
  expect order_of(request) == ["d (20) + b (30)", "c (40) + #0 (50)", "#1 (90) + a (900)"]
}

test "an intersection starts from its shortest list" {
  request = of_size("a", 900).intersection(of_size("b", 800)).intersection(of_size("c", 3))
  expect order_of(request) == ["c (3) & b (800)", "#0 (3) & a (900)"]
}

test "short lists are pooled before they're subtracted from a long one" {
  request = of_size("a", 900).minus(of_size("b", 20)).minus(of_size("c", 10))
  expect order_of(request) == ["c (10) + b (20)", "a (900) - #0 (30)"]
}

test "a list that may take most of the base is subtracted by itself, and first" {
  request = of_size("a", 900).minus(of_size("b", 40)).minus(of_size("c", 800))
  expect order_of(request, :once) == ["a (900) - c (800)", "#0 (100) - b (40)"]
}

test "long lists aren't pooled to be subtracted from a short one" {
  request = of_size("a", 5).minus(of_size("b", 800).plus(of_size("c", 900)))
  expect order_of(request, :once) == ["a (5) - c (900)", "#0 (0) - b (800)"]
}

test "a short list narrows a difference first, unless that would lose its excess" {
  (difference, recalled) = (of_size("a", 900).minus(of_size("b", 800)), of_size("c", 5))
  expect order_of(difference.intersection(recalled), :once)
    == ["c (5) & a (900)", "#0 (5) - b (800)"]
  expect order_of(recalled.intersection(difference), :once)
    == ["c (5) & a (900)", "#0 (5) - b (800)"]
  expect order_of(difference.intersection(recalled)) == ["a (900) - b (800)", "c (5) & #0 (100)"]
}

test "the excesses of several subtractions are added up in the plan" {
  request = of_size("a", 5).minus(of_size("b", 8)).minus(of_size("c", 9))
  expect request.evaluate(:counts).excess == [0, 1, 2, 3, 4, 5, 5, 6, 6, 7, 7, 8]
  expect order_of(request)
    == ["a (5) - c (9)", "#0 (0) - b (8)", "excess of #0 (4) + excess of #1 (8)"]
}
