// README.md's three ways to write a ledger. Each of `pairs` is what came in, and then what went
// out.

import ../reconcile { Expression }

pub fn running(day: Expression, pairs: [(Expression, Expression)]) -> Expression {
  var ledger = copy day
  for (came_in, went_out) in pairs { ledger = ledger.plus(came_in).minus(went_out) }
  ledger
}

pub fn sums_first(day: Expression, pairs: [(Expression, Expression)]) -> Expression {
  var ledger = copy day
  for (came_in, _) in pairs { ledger = ledger.plus(came_in) }
  for (_, went_out) in pairs { ledger = ledger.minus(went_out) }
  ledger
}

// Only the day's entries that could go out are taken through the ledger.
pub fn split(day: Expression, pairs: [(Expression, Expression)]) -> Expression {
  var all_out = reconcile.list("nothing", [])
  for (_, went_out) in pairs { all_out = all_out.plus(went_out) }

  touched = day.intersection(all_out)
  day.minus(touched).plus(running(touched, pairs))
}
