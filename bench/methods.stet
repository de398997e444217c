// Times the networks, the skipping searches and a two-pointer merge, as one list gets shorter. The
// threshold `far_shorter` in merging/skipping.stet comes from this.

import random
import extra/timing
import ../merging/model { is_ascending }
import ../merging/networks
import ../merging/rules { Id, Merged, Operator, Repeats, Rule }
import ../merging/skipping
import ../tests/plain
import ../tests/samples
import ./columns { print_row }

const long_size = 100_000

// There are several pairs, so that the processor can't learn one's branches.
const pair_count = 4

type Pair { long: List<Id>, short: List<Id> }
  claim is_ascending(@long) and is_ascending(@short)

fn main() {
  var rng = random.new(1)
  Console.print(
    "Microseconds to merge {long_size} entries with a list that is `ratio` times shorter"
  )
  print_row("", ["ratio", "plain", "network", "skipping"])
  for ratio in [1, 4, 8, 16, 32, 64, 1024] {
    pairs = timing.inputs(List.filled_by(pair_count, _ => Pair {
      long: samples.drawn(edit rng, long_size, 0, 4 * long_size),
      short: samples.drawn(edit rng, long_size / ratio, 0, 4 * long_size),
    }))

    for repeats in Repeats.all {
      for operator in Operator.all {
        rule = Rule { operator, repeats }
        report = timing.run(timing.Options { time_per_case: 60ms, rounds: 10 }, (edit bench) => {
          bench.time("plain", pairs, pair => plain.merge(operator, repeats, pair.long, pair.short))
          bench.time("network", pairs, pair => networks.merge(rule, pair.long, pair.short))
          bench.time("skipping", pairs, pair => skipping.merge(rule, pair.long, pair.short))
        })

        times = report.cases.map(case => (case.median() / 1000.0).to_fixed(1))
        print_row("{operator.name}, {repeats.name}", ["{ratio}"].list() + times)
      }
    }
  }
}
