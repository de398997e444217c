// Checks README.md's figures for an answer's room, on large requests whose parcels fall anywhere.

import random
import tasks
import ../../reconcile { Change, Expression, Id, Operator, Repeats }
import ../mismatch { Mismatch }
import ../requests
import ../samples { numbers }
import ./limits { compare_under, evaluate_under, expect_outcome, mib }

const times_the_answer = 7
const fixed_bytes = 10_000_000
const bytes_per_use = 6000

const stretches = 4
const stretch_size = 3_000_000

pub data TooMuchRoom { seed: u64, what: Text, answer_bytes: Size }

pub fn check() {
  check_answers_at_one_end()
  for seed in 0..20 { check_few_lists(u64(seed)) }
  for seed in 0..3 { check_many_lists(u64(seed)) }
}

// The first slices of these requests are nothing like the rest.
fn check_answers_at_one_end() {
  all = reconcile.list("all", numbers(0, 50_000_000))
  for (start, memory) in [(1_000_000, 64 * mib), (2_000_000, 128 * mib)] {
    later = reconcile.list("later", numbers(start, 50_000_000))
    first = numbers(0, start)
    (left, short) = ((copy all).minus(later), later.minus(copy all))
    expect_outcome("all less later", evaluate_under(memory, left, :counts), first, [])
    expect_outcome("later less all", evaluate_under(memory, short, :counts), [], first)

    comparison = compare_under(2 * memory, all, later)
    if comparison.changes != first.map(id => Change { id, amount: -1 }) {
      fail Mismatch { what: "the changes from all to later" }
    }
  }

  rest = all.minus(reconcile.list("earlier", numbers(0, 49_000_000)))
  last = numbers(49_000_000, 50_000_000)
  expect_outcome("all less earlier", evaluate_under(64 * mib, rest, :counts), last, [])
}

fn check_few_lists(seed: u64) {
  var rng = random.new(seed)
  lists = drawn_lists(edit rng, 3)
  for size in 1..=4 {
    before = drawn_chain(edit rng, lists, 1 + rng.below(2))
    check_requests(seed, before, drawn_chain(edit rng, lists, size), size + 2)
  }
}

// Each bank's two lists nearly cancel, and leave a few entries, or an excess, in many slices.
fn check_many_lists(seed: u64) {
  var rng = random.new(seed)
  (banks, size, outer) = (1000, 10_000, [Operator.sum, :union][rng.below(2)])
  var sides = [reconcile.list("before", []), reconcile.list("after", [])]
  for k, all in samples.interleaved(banks, size, banks) {
    most = all.filter(_ => rng.below(100) > 0)
    (left, right) = if rng.below(2) == 0 { (all, most) } else { (most, all) }
    part = reconcile.list("left", left).minus(reconcile.list("right", right))
    edit side = sides[k % 2]
    side = requests.apply(outer, side, part)
  }

  check_requests(seed, sides[0], sides[1], 2 * banks + 2)
}

fn check_requests(seed: u64, before: Expression, after: Expression, use_count: Size) {
  for repeats in Repeats.all {
    check_room(seed, "an outcome with {repeats.name}", use_count, () => {
      outcome = after.evaluate(repeats)
      8 * (outcome.ids.size + outcome.excess.size)
    })

    check_room(seed, "changes with {repeats.name}", use_count, () => {
      comparison = before.changes_to(after, repeats)
      16 * comparison.changes.size + 8 * comparison.excess.size
    })
  }
}

// `answer` does a request of at most `use_count` lists, and returns its answer's size in bytes.
fn check_room(seed: u64, what: Str, use_count: Size, answer: fn() -> Size) {
  answer_bytes = answer()
  memory = times_the_answer * answer_bytes + fixed_bytes + bytes_per_use * use_count
  _ = tasks.isolated(limits: tasks.Limits { memory }, () => answer()) catch tasks.StopReport(_) {
    fail TooMuchRoom { seed, what, answer_bytes }
  }
}

fn drawn_chain(edit rng: random.Rng, lists: [Expression], size: Size) -> Expression {
  var request = copy lists[rng.below(lists.size)]
  for _ in 1..size {
    (operator, list) = (requests.any_operator(edit rng), lists[rng.below(lists.size)])
    request = if rng.below(2) == 0 {
      requests.apply(operator, request, list)
    } else {
      requests.apply(operator, list, request)
    }
  }

  request
}

// The lists are the same over most stretches, so that differences fall in the few others. A stretch
// has different parcels, or short runs of repeats, or long ones, or is all one run.
fn drawn_lists(edit rng: random.Rng, count: Size) -> List<Expression> {
  var lists = List.filled(count, List<Id>())
  for stretch in 0..stretches {
    size = stretch_size >> [0, 0, 2, 3][rng.below(4)]
    run = [1, 1, 1, 3, 1000, 100_000, size][rng.below(7)]
    is_shared = rng.below(3) > 0
    for edit ids in lists {
      quarters = if is_shared { 4 } else { rng.below(5) }
      for i in 0..size {
        if i % 4 < quarters { ids.push(Id(stretch * stretch_size + i / run)) }
      }
    }
  }

  List.filled_by(count, list => reconcile.list("{list}", lists[list].take()))
}
