// Runs a request under a limit on its memory, in bytes, and checks its answer.

import tasks
import ../../reconcile { Comparison, Expression, Id, Outcome, Repeats }
import ../mismatch { Mismatch }

pub const mib = 1 << 20

pub fn evaluate_under(memory: Size, request: Expression, repeats: Repeats) -> Outcome {
  tasks.isolated(limits: tasks.Limits { memory }, () => request.evaluate(repeats))
}

pub fn compare_under(memory: Size, before: Expression, after: Expression) -> Comparison {
  tasks.isolated(limits: tasks.Limits { memory }, () => before.changes_to(after, :counts))
}

pub fn expect_outcome(what: Str, outcome: Outcome, ids: [Id], excess: [Id]) {
  if outcome.ids != ids or outcome.excess != excess { fail Mismatch { what } }
}
