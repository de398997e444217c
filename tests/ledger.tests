import random
import ../reconcile { Id, Outcome, Repeats }
import ./samples

test "order matters in a ledger" {
  (day, two) = (reconcile.list("day", [1]), reconcile.list("two", [2]))
  out_first = day.minus(two).plus(two).evaluate(:counts)
  expect out_first.ids == [1, 2] and out_first.excess == [2]

  in_first = day.plus(two).minus(two).evaluate(:counts)
  expect in_first.ids == [1] and in_first.excess == []
}

test "splitting the day never changes a ledger's answer" (seed: u64, repeats: Repeats) {
  (day, pairs) = drawn_ledger(seed)
  expect is_same(split(day, pairs).evaluate(repeats), running(day, pairs).evaluate(repeats))
}

test "with counts, sums can go first unless a parcel comes in after running short" (seed: u64) {
  (day, pairs) = drawn_ledger(seed)
  is_late = (List.filled_by(pairs.size, k => k)).any(k => {
    short = running(day, pairs[..k]).evaluate(:counts).excess
    pairs[k].0.evaluate(:counts).ids.any(id => short.has(id))
  })

  if not is_late {
    expect is_same(sums_first(day, pairs).evaluate(:counts), running(day, pairs).evaluate(:counts))
  }
}

test "with repeats as one entry, sums can go first unless a parcel comes in after going out" (
  seed: u64,
) {
  (day, pairs) = drawn_ledger(seed)
  var gone = Set<Id>()
  for (came_in, went_out) in pairs {
    if came_in.evaluate(:once).ids.any(id => gone.has(id)) { return }
    gone.extend(went_out.evaluate(:once).ids)
  }

  expect is_same(sums_first(day, pairs).evaluate(:once), running(day, pairs).evaluate(:once))
}

fn is_same(a: Outcome, b: Outcome) -> Bool { a.ids == b.ids and a.excess == b.excess }

// With so few identifiers, parcels often come and go more than once.
fn drawn_ledger(seed: u64) -> (Expression, List<(Expression, Expression)>) {
  var rng = random.new(seed)
  day = few(edit rng, 10)
  (day, List.filled_by(1 + rng.below(4), _ => (few(edit rng, 2), few(edit rng, 3))))
}

fn few(edit rng: random.Rng, max_size: Size) -> Expression {
  reconcile.list("few", samples.drawn(edit rng, rng.below(1 + max_size), 0, 6))
}
