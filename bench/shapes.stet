// Times requests that are unlike those of bench/network.stet, so that tuning for one load doesn't
// cost the others unnoticed.

import random
import reconcile { Expression, Id, Repeats }
import extra/timing
import ../tests/requests
import ../tests/samples
import ./columns { print_row }

fn main() {
  var rng = random.new(1)
  print_row("Microseconds, as counts/once", ["+", "|", "&", "-", "changes"])
  time_pair("5 and 3", [1, 2, 2, 3, 4], [1, 2, 9])
  for size in [100, 10_000, 1_000_000] {
    ids = samples.drawn(edit rng, size, 0, 4 * size)
    time_pair("{size} at random", ids, samples.drawn(edit rng, size, 0, 4 * size))
  }

  time_many(
    "1000 of 1000 at random",
    List.filled_by(1000, _ => samples.drawn(edit rng, 1000, 0, 1 << 22)),
  )
  time_many(
    "1000 of 1000, apart",
    List.filled_by(1000, k => samples.drawn(edit rng, 1000, Id(k) << 54, 1 << 22)),
  )
  time_many("20000 of 1", List.filled_by(20_000, _ => samples.drawn(edit rng, 1, 0, 1 << 22)))

  for size in [10_000, 1_000_000] {
    ids = samples.drawn(edit rng, size, 0, 1 << 62)
    for percent in [99, 60, 20, 2] {
      time_pair("{size} and {percent}% of it", ids, ids.filter(_ => rng.below(100) < percent))
    }

    time_pair("{size} with a gap", ids, ids[..size / 2].list() + ids[size * 3 / 4..].list())
    time_pair("{size} in 20 runs", samples.drawn(edit rng, size, 0, 20), ids.map(id => id >> 58))
  }
}

fn time_pair(title: Str, left: [Id], right: [Id]) {
  (a, b) = (reconcile.list("a", left), reconcile.list("b", right))
  var cells = [reconcile.Operator.sum, :union, :intersection, :difference].map(operator => {
    request = requests.apply(operator, copy a, copy b)
    microseconds(repeats => request.evaluate(repeats).ids.size)
  })

  cells.push(microseconds(repeats => a.changes_to(b, repeats).changes.size))
  print_row(title, cells)
}

fn time_many(title: Str, lists: [List<Id>]) {
  print_row(title, [reconcile.Operator.sum, :union, :intersection, :difference].map(operator => {
    var request = reconcile.list("first", lists[0])
    for ids in lists[1..] {
      request = requests.apply(operator, request, reconcile.list("next", ids))
    }

    microseconds(repeats => request.evaluate(repeats).ids.size)
  }))
}

fn microseconds(work: fn(Repeats) -> Size) -> Text {
  report = timing.run(timing.Options { time_per_case: 40ms, rounds: 7 }, (edit bench) => {
    bench.time("counts", timing.inputs([Repeats.counts]), work)
    bench.time("once", timing.inputs([Repeats.once]), work)
  })

  report.cases
    .map(case => {
      time = case.median() / 1000.0
      time.to_fixed(if time < 10.0 { 2 } else { 0 })
    })
    .join("/")
}
