// The rule on room: how much a list may reserve beyond its entries. Unused room is never touched,
// but it counts against a caller's memory limit.
//
// A list is first given room for the most that it could hold, and whoever reserved that then calls
// `trim`. A large answer is made in pieces, one for each slice, which are gathered into a list that
// grows by `next_size`. It takes most room just as that list moves:
//
//     the new list                    4 times the entries so far
//     the old list                    1, since they no longer fit in it
//     the pieces that are waiting     2
//
// Those are README.md's 7 times. The work on the slice in hand is in its further 10 MB.

import ./rules { Id, Operator }

// Who a list is kept for, and how many times its entries it may have room for. A piece of an answer
// gets less, since a whole round's pieces wait together.
pub table Keeper | most_times: Int {
  caller         | 4
  round          | 2
}

// Frees the unused part of what was `reserved` for a list, if that's more than it may keep. It
// costs a copy of the list.
pub inline fn trim<T: Plain>(edit items: List<T>, reserved: Int, keeper: Keeper) {
  if keeper.most_times * items.size < reserved { items.shrink_to_fit() }
}

// The same for the result of merging two lists of these sizes.
pub inline fn trim_merged(
  edit ids: List<Id>,
  operator: Operator,
  left_size: Size,
  right_size: Size,
  keeper: Keeper,
) {
  require left_size + right_size <= rules.most_entries

  // A merge reserves the most that it could keep. But a near copy's result grows by doubling, and
  // may pass that, so one that's kept for long is weighed against both lists.
  reserved = match keeper {
    :round => rules.most_kept(operator, left_size, right_size)
    :caller => left_size + right_size
  }

  trim(edit ids, reserved, keeper)
}

// How far gathering has got: `size` entries came from the first `done` of `total` slices, and the
// whole answer has at most `most`.
pub data Progress { size: Size, done: Size, total: Size, most: Size }
  where 0 < done <= total and 0 < size <= most

// The room for a gathered list that has to move. If it `had_room`, the last guess was too low.
pub fn next_size(progress: Progress, had_room: Bool) -> Int {
  claim progress.size <= result <= Keeper.caller.most_times * progress.size

  Progress { size, done, total, most } = progress

  // A guess may be too low again, so the list at least doubles.
  least = if had_room and done < total { min(2 * size, most) } else { size }
  step_towards(max(guess(progress), least), size)
}

// The final size if the slices to come are like those so far, with a quarter more for them.
fn guess(progress: Progress) -> Int {
  Progress { size, done, total, most } = progress
  to_come = i128(size.ceil_div(done)) * (total - done)
  Int(min(size + to_come + to_come / 4, i128(most)))
}

// The first slices may be nothing like the rest, so a list only grows fourfold at a time. Those
// steps are counted back from the `goal`, so that the last moves just a quarter of it.
fn step_towards(goal: Int, size: Size) -> Int {
  require 0 < size <= goal

  times = Keeper.caller.most_times
  var step = goal
  while step > times * size {
    decreases step

    step = step.ceil_div(times)
  }

  step
}
