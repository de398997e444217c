// Times whole requests on a locker network's lists, beside two-pointer merges in the written order.

import random
import extra/timing
import ../reconcile { Id, Operator, Repeats }
import ../tests/plain
import ../tests/requests
import ../tests/samples

data Named { name: Text, ids: List<Id> }

fn main() {
  for parcel_count in [100_000, 10_000_000] {
    var rng = random.new(1)
    ids = samples.drawn(edit rng, parcel_count, 0, 100 * parcel_count)
    deposited = Named { name: "deposited", ids }
    collected = Named { name: "collected", ids: ids.filter(_ => rng.below(100) < 80) }
    returned = Named { name: "returned", ids: ids.filter(_ => rng.below(100) < 5) }
    recalled = Named { name: "recalled", ids: ids.filter(_ => rng.below(10_000) == 0) }

    Console.print("{parcel_count.with_commas()} parcels deposited, in milliseconds:")
    compare(:sum, [deposited, collected])
    compare(:union, [collected, returned, recalled])
    compare(:difference, [deposited, collected, returned])
    compare(:intersection, [deposited, collected, recalled])
  }
}

// Times the request that has `operator` between each of the lists and the next.
fn compare(operator: Operator, lists: [Named]) {
  var request = reconcile.list(lists[0].name, lists[0].ids)
  for next in lists[1..] {
    request = requests.apply(operator, request, reconcile.list(next.name, next.ids))
  }

  planned = milliseconds(repeats => request.evaluate(repeats).ids)
  written = milliseconds(repeats => {
    var ids = plain.merge(operator, repeats, lists[0].ids, lists[1].ids).ids
    for next in lists[2..] { ids = plain.merge(operator, repeats, ids, next.ids).ids }
    ids
  })

  title = lists.map(list => list.name).join(" {operator.symbol} ")
  Console.print("  {title.pad_end(34)} {planned.pad_start(8)}, two pointers {written.pad_start(8)}")
}

fn milliseconds(work: fn(Repeats) -> List<Id>) -> Text {
  inputs = timing.inputs([Repeats.counts])
  report = timing.run(
    timing.Options { time_per_case: 1s, rounds: 11 },
    (edit bench) => bench.time("work", inputs, work),
  )
  (report.cases[0].median() / 1_000_000.0).to_fixed(3)
}
