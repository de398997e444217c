// Checks traces against those that two-pointer merges give, and on very long requests.

import random
import ../../reconcile { Operator, Repeats }
import ../mismatch { Mismatch }
import ../requests
import ../samples { Kind, numbers }
import ../traces

pub fn check() {
  for seed in 0..10_000 { check_traces(u64(seed), 400) }
  for seed in 0..200 { check_traces(u64(seed), 5000) }
  for seed in 0..4 { check_traces(u64(seed), 1_000_000) }
  check_trace_of_banks()
  check_long_traces(200_000)
}

fn check_traces(seed: u64, max_size: Size) {
  var rng = random.new(seed)
  lists = samples.of_kind(Kind.all[Int(seed % 2)], edit rng, 4, max_size)
  for repeats in Repeats.all {
    before = requests.drawn_request(edit rng, lists, repeats, 1 + rng.below(3))
    after = requests.drawn_request(edit rng, lists, repeats, 1 + rng.below(8))
    for parcels in [traces.drawn_parcels(edit rng, lists, max_size), after.excess] {
      if after.expression.trace(parcels, repeats)
          != traces.of_request(after, lists, parcels, repeats) {
        fail Mismatch { what: "trace {seed} of size {max_size}, with {repeats.name}" }
      }

      compared = before.expression.trace_changes_to(after.expression, parcels, repeats)
      if compared != traces.of_comparison(before, after, lists, parcels, repeats) {
        fail Mismatch { what: "compared trace {seed} of size {max_size}, with {repeats.name}" }
      }
    }
  }
}

fn check_trace_of_banks() {
  banks = requests.banks(2000, 5000, 2000)
  var sum = copy banks[0]
  for bank in banks[1..] { sum = sum.plus(bank) }

  trace = sum.minus(reconcile.list("late", [4001, 4001])).trace([4001], :counts)
  expected = """
    4001: count 0, excess 1
      use 1, bank: 1 at position 2
      use 2000, late: 2 at position 0
      subtracting uses 2000 to 2000: had 1, needed 2
    """
  if "{trace}" != expected { fail Mismatch { what: "the trace of 2,000 banks: {trace}" } }
}

// Each list has a parcel of its own, and all are traced. That would take many minutes if any
// operator took a step for each parcel so far, from whichever end the request is built.
fn check_long_traces(size: Size) {
  all = numbers(0, size)
  for operator in [Operator.sum, :union, :intersection, :difference] {
    var from_left = reconcile.list("all", all), from_right = copy from_left
    for id in all {
      parcel = reconcile.list("parcel", [id, id])
      from_left = requests.apply(operator, from_left, parcel)
      from_right = requests.apply(operator, parcel, from_right)
    }

    (left, right) = (from_left.evaluate(:counts), from_right.evaluate(:counts))
    entries = from_left.trace_changes_to(from_right, all, :counts).entries
    for i, entry in entries {
      id = all[i]
      is_right = entry.before == traces.count_in(left.ids, id)
        and entry.after == traces.count_in(right.ids, id)
        and entry.excess == traces.count_in(left.excess, id) + traces.count_in(right.excess, id)
        and entry.sightings.map(sighting => sighting.use) == [0, 1 + i, 2 * size - i, 2 * size + 1]
      if not is_right { fail Mismatch { what: "a long {operator.name}: {entry}" } }
    }

    if entries.size != size {
      fail Mismatch { what: "the entries of a long {operator.name}" }
    }
  }
}
