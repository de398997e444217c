// Checks that lists and batches are refused at their first misplaced entry, and only then.

import random
import ../../reconcile { Expression, Id, Unsorted }
import ../mismatch { Mismatch }
import ../samples { numbers }

pub fn check() {
  for seed in 0..20_000 { check_order(u64(seed), 100) }
  for seed in 0..200 { check_order(u64(seed), 1_000_000) }
  check_long_batches(1_000_000)
}

// Misplaces entries ever earlier in a list, often at the edge of a stretch that one core checks.
fn check_order(seed: u64, max_size: Size) {
  var rng = random.new(seed)
  size = 2 + rng.below(max_size)
  first = [1, (Id(1) << 63) - Id(size / 4), Id.max_value() - Id(size)][rng.below(3)]
  var ids = List.filled_by(size, i => first + Id(i / 2)), position = size
  if refusal_of(ids) is not none { fail Mismatch { what: "sorted list {seed} of size {size}" } }

  while position > 1 {
    anywhere = 1 + rng.below(position - 1)
    near_an_edge = ((anywhere >> 16) << 16) + rng.below(3)
    position = if rng.below(2) == 0 and 0 < near_an_edge < position {
      near_an_edge
    } else {
      anywhere
    }

    ids[position] = [ids[position - 1] - 1, 0][rng.below(2)]
    if refusal_of(ids) != position {
      fail Mismatch { what: "position {position} in unsorted list {seed} of size {size}" }
    }
  }
}

fn refusal_of(ids: [Id]) -> Size? {
  _ = reconcile.list("scan", ids) catch Unsorted { position, .. } { return position }
  none
}

// A batch of this size has its order checked on several cores.
fn check_long_batches(size: Size) {
  var list = reconcile.list("scan", numbers(1, 1 + size))
  for misplaced in [0, 1, (1 << 16) + 1, size - 1] {
    var batch = numbers(1 + size, 1 + 2 * size)
    batch[misplaced] = 0
    if refusal_of_batch(edit list, batch) != size + misplaced {
      fail Mismatch { what: "position {misplaced} in a long batch" }
    }
  }

  list.add_batch(numbers(1 + size, 1 + 2 * size))
  if list.evaluate(:counts).ids != numbers(1, 1 + 2 * size) {
    fail Mismatch { what: "a long batch" }
  }
}

fn refusal_of_batch(edit list: Expression, batch: [Id]) -> Size? {
  list.add_batch(batch) catch Unsorted { position, .. } { return position }
  none
}
