// Turns the two lists that a comparison makes into a change for each identifier.

import ../merging/rules { Id }

// The count of `id` went up by `amount`, or down if that's negative. It's never 0.
pub data Change { id: Id, amount: Int }

// Both lists are sorted, with a repeat for each count, and no identifier is in both.
pub fn tally(gains: [Id], losses: [Id]) -> List<Change> {
  var changes = List<Change>(), i: Size = 0, j: Size = 0
  changes.reserve_exact(gains.size + losses.size)

  // Gains and losses tend to alternate at random, so this chooses between them without a branch.
  while i < gains.size and j < losses.size {
    gained = Int(gains[i] < losses[j])
    add(edit changes, min(gains[i], losses[j]), 2 * gained - 1)
    i += gained
    j += 1 - gained
  }

  for id in gains[i..] { add(edit changes, id, 1) }
  for id in losses[j..] { add(edit changes, id, -1) }

  // Long runs leave most of the room unused.
  if 4 * changes.size < gains.size + losses.size { changes.shrink_to_fit() }
  changes
}

inline fn add(edit changes: List<Change>, id: Id, amount: Int) {
  if edit changes.last() is some(last) and last.id == id {
    last.amount += amount
  } else {
    changes.push(Change { id, amount })
  }
}
