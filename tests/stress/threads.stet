// Checks that several callers can use copies of one list at the same time.

import parallel
import random
import ../../reconcile { Id }
import ../mismatch { Mismatch }
import ../requests
import ../samples { numbers }
import ../traces

pub fn check() {
  check_callers_at_once(8, 500_000)
  check_batches_at_once(8, 500_000)
}

// Several threads evaluate copies of one request, which share its lists.
fn check_callers_at_once(callers: Size, max_size: Size) {
  var rng = random.new(1)
  lists = samples.related(edit rng, 4, max_size)
  request = requests.drawn_request(edit rng, lists, :counts, 8)
  nothing = reconcile.list("nothing", [])
  outcomes = parallel.filled_by(callers, _ => request.expression.plus(nothing).evaluate(:counts))
  if outcomes.any(outcome => outcome.ids != request.ids or outcome.excess != request.excess) {
    fail Mismatch { what: "{callers} callers at once" }
  }

  plan = request.expression.plus(nothing).evaluate(:counts).plan
  if outcomes.any(outcome => outcome.plan != plan) {
    fail Mismatch { what: "the plans of {callers} callers at once" }
  }

  parcels = traces.drawn_parcels(edit rng, lists, max_size)
  expected = traces.of_request(request, lists, parcels, :counts)
  traced = parallel.filled_by(callers, _ => request.expression.trace(parcels, :counts))
  if traced.any(trace => trace != expected) {
    fail Mismatch { what: "the traces of {callers} callers at once" }
  }
}

// Several threads add their own batches to copies of one list, which has room for them all.
fn check_batches_at_once(callers: Size, size: Size) {
  var list = reconcile.list("scan", numbers(0, size - 1))
  list.add_batch(numbers(size - 1, size))
  results = parallel.filled_by(callers, caller => {
    var own = copy list
    for batch in batches_of(caller, size).chunks(10) { own.add_batch(batch) }
    own.evaluate(:counts).ids
  })

  for caller, ids in results {
    if ids != numbers(0, size) + batches_of(caller, size) {
      fail Mismatch { what: "the batches of caller {caller} of {callers} at once" }
    }
  }

  if list.evaluate(:counts).ids != numbers(0, size) {
    fail Mismatch { what: "the list that {callers} callers added to copies of" }
  }
}

// No two callers add the same parcels to a list of `size`.
fn batches_of(caller: Size, size: Size) -> List<Id> {
  first = (1 + caller) * size
  numbers(first, first + 1000)
}
