#!/bin/sh
# Adds the package to a new program, and proves that program, as a caller would. A proof that passes
# here in the package can still fail there. With nothing cached, this takes a few minutes.
set -e
package=$(cd "$(dirname "$0")/.." && pwd)
out=$(mktemp -d)
trap 'rm -r "$out"' EXIT

stet new "$out/caller" tool empty
cd "$out/caller"
stet add "$package" lockers/reconcile
rm -f src/main.tests
cat > src/main.stet <<'END'
import lockers/reconcile

fn main() {
  (a, b) = (reconcile.list("a", [1, 2, 2]), reconcile.list("b", [2, 3]))
  Console.print("{a.minus(b).union(a).evaluate(:counts).ids}")
  Console.print("{a.plus(b).changes_to(a.intersection(b), :once).changes.size}")
  Console.print("{a.minus(b).trace([3], :counts).entries.map(entry => entry.excess)}")
  Console.print("{a.trace_changes_to(b, [2], :counts).entries.map(entry => entry.change)}")

  var longer = copy a
  longer.add_batch([2, 4])
  Console.print("{longer.minus(a).evaluate(:counts).ids}")
}
END

stet prove --thorough
[ "$(stet run)" = "[1, 2, 2]
2
[1]
[-1]
[2, 4]" ]
