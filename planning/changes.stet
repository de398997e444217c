// Turns the two lists that a comparison makes into a change for each identifier.

import ../merging/model { is_ascending, within }
import ../merging/room
import ../merging/rules { Id }

// The count of `id` went up by `amount`, or down if that's negative. It's never 0.
pub data Change { id: Id, amount: Int }

// Each identifier is listed at most once, in order, and only if its count changed.
pub spec fn are_in_order(changes: [Change]) -> Bool {
  every j in 0..changes.size {
    changes[j].amount != 0 and every i in 0..j { changes[i].id < changes[j].id }
  }
}

// The amount that's listed for an identifier, or else 0.
pub spec fn amount_of(changes: [Change], id: Id) -> Int {
  changes.sum(change => if change.id == id { change.amount } else { 0 })
}

// The changes say just what the two lists do, which have a repeat for each count.
pub spec fn are_changes(changes: [Change], gains: [Id], losses: [Id]) -> Bool {
  are_in_order(changes) and changes.size <= gains.size + losses.size and every x: Id {
    amount_of(changes, x) == gains.count_of(x) - losses.count_of(x)
  }
}

pub fn tally(gains: [Id], losses: [Id]) -> List<Change> {
  proved require is_ascending(gains), is_ascending(losses)
  proved require every x: Id { gains.count_of(x) == 0 or losses.count_of(x) == 0 }

  claim are_changes(result, gains, losses)

  var changes = List<Change>(), i: Size = 0, j: Size = 0
  reserved = gains.size + losses.size
  changes.reserve_exact(reserved)

  // Gains and losses tend to alternate at random, so this chooses between them without a branch.
  while i < gains.size and j < losses.size {
    invariant is_tally(changes, gains, i, losses, j)

    gained = Int(gains[i] < losses[j])
    add(edit changes, min(gains[i], losses[j]), 2 * gained - 1)
    i += gained
    j += 1 - gained
  }

  for k, id in gains[i..] {
    invariant is_tally(changes, gains, i + k, losses, j)

    add(edit changes, id, 1)
  }

  for k, id in losses[j..] {
    invariant is_tally(changes, gains, gains.size, losses, j + k)

    add(edit changes, id, -1)
  }

  // Repeats leave room unused, and these may be one piece among many.
  room.trim(edit changes, reserved, :round)
  changes
}

inline fn add(edit changes: List<Change>, id: Id, amount: Int) {
  proved require are_in_order(changes), amount == 1 or amount == -1
  proved require if changes.last() is some(last) { last.amount.abs() <= rules.most_entries }
  proved require if changes.last() is some(last) {
    last.id < id or (last.id == id and (last.amount > 0) == (amount > 0))
  }

  claim are_in_order(changes)
    and changes.last() is some(last)
    and last.id == id
    and (last.amount > 0) == (amount > 0)
  claim every x: Id {
    amount_of(changes, x) == amount_of(old changes, x) + if x == id { amount } else { 0 }
  }

  claim changes.size <= old changes.size + 1
  claim changes[changes.size - 1].amount.abs() <= 1 + ((old changes).last()?.amount else 0).abs()

  if edit changes.last() is some(last) and last.id == id {
    last.amount += amount
  } else {
    changes.push(Change { id, amount })
  }
}

// The changes are those of the first `i` gains and `j` losses, and the rest can be added after
// them.
spec fn is_tally(changes: [Change], gains: [Id], i: Int, losses: [Id], j: Int) -> Bool {
  0 <= i <= gains.size
    and 0 <= j <= losses.size
    and are_in_order(changes)
    and changes.size <= i + j
    and (every x: Id {
      amount_of(changes, x) == gains[..i].count_of(x) - losses[..j].count_of(x)
    })
    and if changes.last() is some(last) {
      (if last.amount > 0 { gains.count_of(last.id) } else { losses.count_of(last.id) }) > 0
        and last.amount.abs() <= i + j
        and (i == gains.size or last.id <= gains[i])
        and (j == losses.size or last.id <= losses[j])
    }
}

proof fn amounts_are_listed(changes: [Change]) {
  require are_in_order(changes)
  decreases changes.size

  claim every change in changes { amount_of(changes, change.id) == change.amount }
  claim every x: Id {
    amount_of(changes, x) == 0 or any change in changes { change.id == x }
  }

  if changes.size > 0 { amounts_are_listed(changes[..changes.size - 1]) }
}

// The changes below `start`, and then those from there up to `end`, are those below `end`.
pub proof fn slices_join(
  low: [Change],
  high: [Change],
  gains: [Id],
  losses: [Id],
  start: Int,
  end: Int,
) {
  require is_ascending(gains), is_ascending(losses), 0 <= start <= end
  require are_changes(low, within(gains, 0, start), within(losses, 0, start))
  require are_changes(high, within(gains, start, end), within(losses, start, end))

  claim are_changes(low + high, within(gains, 0, end), within(losses, 0, end))

  amounts_are_listed(low)
  amounts_are_listed(high)
  model.counts_within(gains, 0, start)
  model.counts_within(losses, 0, start)
  model.counts_within(gains, start, end)
  model.counts_within(losses, start, end)
  prove every change in low { change.id < start }
  prove every change in high { change.id >= start }
}
