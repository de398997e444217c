import random
import ./rules { Operator }
import ../tests/plain
import ../tests/samples

fn skipped(operator: Operator, repeats: Repeats, left: [Id], right: [Id]) -> Merged {
  merge(Rule { operator, repeats }, left, right)
}

test skipped {
  :sum, :counts, [1, 1, 2, 4], [1, 3, 4, 4]         => Merged { ids: [1, 1, 1, 2, 3, 4, 4, 4], excess: [] }
  :union, :counts, [1, 1, 2, 4], [1, 3, 4, 4]       => Merged { ids: [1, 1, 2, 3, 4, 4], excess: [] }
  :intersection, :counts, [1, 1, 1, 2], [1, 1, 3]   => Merged { ids: [1, 1], excess: [] }
  :difference, :counts, [1, 1, 2, 4], [1, 3, 4, 4]  => Merged { ids: [1, 2], excess: [3, 4] }
  :sum, :once, [1, 1, 2, 4], [1, 3, 4, 4]           => Merged { ids: [1, 2, 3, 4], excess: [] }
  :union, :once, [1, 1, 2, 4], [1, 3, 4, 4]         => Merged { ids: [1, 2, 3, 4], excess: [] }
  :intersection, :once, [1, 1, 1, 2], [1, 1, 3]     => Merged { ids: [1], excess: [] }
  :difference, :once, [1, 1, 2, 2, 4], [1, 3, 4, 4] => Merged { ids: [2], excess: [] }
}

test "skipping searches agree with a two-pointer merge" (seed: u64) {
  var rng = random.new(seed)
  lists = samples.overlapping(edit rng, 2, 300)
  for operator in Operator.all {
    for repeats in Repeats.all {
      expect skipped(operator, repeats, lists[0], lists[1])
        == plain.merge(operator, repeats, lists[0], lists[1])
    }
  }
}

test "a search lands on any entry of a long list, looking at few of them" {
  ids = List.filled_by(2000, i => Id(i))
  for bound in 1..=2000 {
    var looks = 0
    end = skip_from(ids, 0, id => {
      looks += 1
      id < bound
    })

    expect end == bound and looks <= 12 + window
  }
}
