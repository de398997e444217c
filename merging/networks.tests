import random
import ./rules { Operator, Repeats }
import ../tests/plain
import ../tests/samples

fn expect_plain_results(left: [Id], right: [Id]) {
  for operator in Operator.all {
    for repeats in Repeats.all {
      expect merge(Rule { operator, repeats }, left, right)
        == plain.merge(operator, repeats, left, right)
    }
  }
}

test "the networks agree with a two-pointer merge" (seed: u64) {
  var rng = random.new(seed)
  lists = samples.overlapping(edit rng, 2, 300)
  expect_plain_results(lists[0], lists[1])
}

test "runs of any length pair off, on either side of a row's edge" {
  for lead in [0, 1, 7, 8] {
    for left_run in 0..=18 {
      for right_run in 0..=18 {
        left = List.filled_by(lead, i => Id(i))
          + List.filled(left_run, Id(50))
          + List.filled(17, Id.max_value())
        right = List.filled(right_run, Id(50)) + List.filled_by(17, i => Id(60 + i))
        expect_plain_results(left, right)
      }
    }
  }
}
