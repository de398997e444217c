// Times traces against evaluating, through 2,000 lists with 10 million entries in all.

import random
import reconcile { Expression, Id }
import ../tests/samples { drawn }

const bank_count = 2000
const bank_size = 5000
const rounds = 5

fn main() {
  for banks_each in [1, 20, 200, 1000] {
    // Each parcel is in about `banks_each` of the lists.
    var rng = random.new(1)
    span = bank_count * bank_size / banks_each
    banks =
      List.filled_by(bank_count, _ => reconcile.list("bank", drawn(edit rng, bank_size, 0, span)))
    var sum = copy banks[0], rest = reconcile.list("deposited", drawn(edit rng, bank_size, 0, span))
    var both = copy banks[0]
    for bank in banks[1..] {
      sum = sum.plus(bank)
      rest = rest.minus(bank)
      both = both.intersection(bank)
    }

    (few, many) = (drawn(edit rng, 10, 0, span), drawn(edit rng, 10_000, 0, span))
    Console.print("each parcel in about {banks_each} of the lists")
    report("sum", sum, few, many)
    report("difference", rest, few, many)
    report("intersection", both, few, many)
  }
}

fn report(name: Str, request: Expression, few: [Id], many: [Id]) {
  evaluating = best_time(() => request.evaluate(:counts).plan.steps.size)
  tracing_few = best_time(() => request.trace(few, :counts).entries.size)
  tracing_many = best_time(() => request.trace(many, :counts).entries.size)
  Console.print(
    "  {name.pad_end(12)} evaluate {evaluating}, trace 10 {tracing_few}, trace 10,000 {tracing_many}"
  )
}

// `work` returns a size from its answer, so that the compiler can't drop it.
fn best_time<E>(work: fn() -> Size fails E) -> Duration fails E {
  var best = 1h
  for _ in 0..rounds {
    start = Clock.monotonic()
    if work() == 0 { panic("an answer was empty") }
    best = min(best, Clock.monotonic() - start)
  }

  best
}
