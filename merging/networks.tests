import random
import ./rules { Operator, Repeats }
import ../tests/plain
import ../tests/samples

fn expect_plain_results(left: [Id], right: [Id]) {
  for operator in Operator.all {
    for repeats in Repeats.all {
      expect merge(Rule { operator, repeats }, left, right)
        == plain.merge(operator, repeats, left, right)
    }
  }
}

test "the networks agree with a two-pointer merge" (seed: u64) {
  var rng = random.new(seed)
  lists = samples.overlapping(edit rng, 2, 300)
  expect_plain_results(lists[0], lists[1])
}

test "runs of any length pair off, on either side of a row's edge" {
  for lead in [0, 1, 7, 8] {
    for left_run in 0..=18 {
      for right_run in 0..=18 {
        left = List.filled_by(lead, i => Id(i))
          + List.filled(left_run, Id(50))
          + List.filled(17, Id.max_value())
        right = List.filled(right_run, Id(50)) + List.filled_by(17, i => Id(60 + i))
        expect_plain_results(left, right)
      }
    }
  }
}

test "related lists agree with a two-pointer merge, in either order" (seed: u64) {
  var rng = random.new(seed)
  lists = samples.related(edit rng, 2, 1000)
  expect_plain_results(lists[0], lists[1])
  expect_plain_results(lists[1], lists[0])
}

test "a near copy may differ anywhere, whether the entry there is a repeat or not" {
  ids = List.filled_by(100, i => Id(10 * (i - i / 3)))
  for at in 0..ids.size {
    var other = copy ids
    other.remove(at)
    expect_plain_results(ids, other)

    other.push(ids[at] + 1)
    other.remove(at / 2)
    expect_plain_results(ids, other.sorted())
  }
}

test "a near copy may start with a stray, and then miss the other list's first entry" {
  ids = List.filled_by(100, i => Id(10 + i))
  expect_plain_results(ids, [Id(5)].list() + ids[1..].list())
}
