// Times a whole locker network's reconciliation of 10 million parcels, ten times over.
//
// It uses the package as any caller would. The digest covers every answer but the plans, so two
// builds can be compared by it.

import random
import reconcile { Comparison, Expression, Id, Outcome, Repeats }

const parcel_count = 10_000_000
const bank_count = 2000
const rounds = 10

data Bank { deposited: List<Id>, collected: List<Id>, returned: List<Id>, scan: List<Id> }

data Network {
  banks: List<Bank>,
  collected: List<Id>,
  returned: List<Id>,
  scan: List<Id>,
  recalled: List<Id>,
}

// Adds up the time that each part of the load takes, and a digest of its answers.
type Meter { times: Map<Text, Duration> = Map(), since: MonotonicTime, digest: u64 = 0 }

fn main() {
  network = made_up_network()
  var meter = Meter { since: Clock.monotonic() }
  for _ in 0..rounds { reconcile_network(network, edit meter) }

  var total = 0s
  for part, time in meter.times {
    Console.print("{part.pad_end(24)} {time.ms()} ms")
    total += time
  }

  Console.print("{"total".pad_end(24)} {total.ms()} ms")
  Console.print("digest {meter.digest.hex(16)}")
}

fn reconcile_network(network: Network, edit meter: Meter) {
  deposited = sum_of_banks(network.banks, edit meter)
  collected = reconcile.list("collected", network.collected)
  returned = reconcile.list("returned", network.returned)
  scan = reconcile.list("scan", network.scan)
  recalled = reconcile.list("recalled", network.recalled)
  meter.charge("copy and hand in")

  expected = deposited.minus(collected).minus(returned)
  to_recall = expected.intersection(recalled)
  seen = deposited.union(collected).union(scan)
  for repeats in Repeats.all {
    meter.outcome("difference", expected.evaluate(repeats))
    meter.comparison("changes", expected.changes_to(scan, repeats))
    meter.outcome("recall", to_recall.evaluate(repeats))
    meter.outcome("union", seen.evaluate(repeats))
  }

  for bank in network.banks { reconcile_bank(bank, edit meter) }
}

fn sum_of_banks(banks: [Bank], edit meter: Meter) -> Expression {
  var sum = reconcile.list("bank 0", banks[0].deposited)
  for number in 1..banks.size {
    sum = sum.plus(reconcile.list("bank {number}", banks[number].deposited))
  }

  meter.charge("copy and hand in")
  var outcome = sum.evaluate(:counts)
  meter.charge("sum of the banks")
  meter.add(outcome.ids)
  reconcile.list("deposited", take outcome.ids)
}

fn reconcile_bank(bank: Bank, edit meter: Meter) {
  expected = reconcile.list("deposited", bank.deposited)
    .minus(reconcile.list("collected", bank.collected))
    .minus(reconcile.list("returned", bank.returned))
  scan = reconcile.list("scan", bank.scan)
  meter.charge("copy and hand in")

  for repeats in Repeats.all {
    meter.outcome("each bank's difference", expected.evaluate(repeats))
    meter.comparison("each bank's changes", expected.changes_to(scan, repeats))
  }
}

fn Meter.charge(edit self, part: Str) {
  now = Clock.monotonic()
  @times.get_or_insert(part, 0s) += now - @since
  @since = now
}

fn Meter.outcome(edit self, part: Str, outcome: Outcome) {
  @charge(part)
  @add(outcome.ids)
  @add(outcome.excess)
}

fn Meter.comparison(edit self, part: Str, comparison: Comparison) {
  @charge(part)
  @add(comparison.changes.map(change => change.id *% u64.wrap(change.amount)))
  @add(comparison.excess)
}

// The time that this takes isn't charged to any part.
simd fn Meter.add(edit self, ids: [Id]) {
  var sum: u64 = 0
  for i, id in ids { sum +%= id ^ u64(i) }
  @digest = @digest.rotate_left(7) +% sum
  @since = Clock.monotonic()
}

fn made_up_network() -> Network {
  var rng = random.new(1)

  // The busiest banks take about a hundred times as many parcels as the quietest.
  weights = List.filled_by(bank_count, _ => (1 + rng.below(10)) * (10 + rng.below(91)))
  total_weight = weights.sum()
  banks = weights.map(weight => made_up_bank(edit rng, parcel_count * weight / total_weight))
  Network {
    collected: sorted(banks.flat_map(bank => bank.collected)),
    returned: sorted(banks.flat_map(bank => bank.returned)),
    scan: sorted(banks.flat_map(bank => bank.scan)),
    recalled: sorted(List.filled_by(1000, _ => any_of(edit rng, banks[rng.below(bank_count)]))),
    banks,
  }
}

fn made_up_bank(edit rng: random.Rng, size: Size) -> Bank {
  var deposited = List<Id>(), collected = List<Id>(), returned = List<Id>(), scan = List<Id>()
  var id = any_parcel(edit rng)
  for _ in 0..size {
    if rng.below(100) > 0 { id = any_parcel(edit rng) }
    deposited.push(id)
    if rng.below(parcel_count) < 5000 { collected.push(any_parcel(edit rng)) }

    // The scan misses one parcel in 200, and sees as many that aren't there.
    match rng.below(2000) {
      0..=1699 => collected.push(id)
      1700..=1799 => returned.push(id)
      1800 => {}
      1801 => scan.extend([id, any_parcel(edit rng)])
      else => scan.push(id)
    }
  }

  Bank {
    deposited: sorted(deposited),
    collected: sorted(collected),
    returned: sorted(returned),
    scan: sorted(scan),
  }
}

fn any_parcel(edit rng: random.Rng) -> Id { Id(10.pow(17) + rng.below(9 * 10.pow(17))) }

fn any_of(edit rng: random.Rng, bank: Bank) -> Id { bank.deposited[rng.below(bank.deposited.size)] }

fn sorted(take ids: List<Id>) -> List<Id> {
  var out = ids
  out.sort()
  out.shrink_to_fit()
  out
}
