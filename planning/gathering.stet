// Joins the pieces of a result, whose size isn't known until the last one has been made.

import parallel
import ../merging/rules { Id }

// Pieces wait until they have this many entries, so most results are allocated once, at their size.
const most_waiting = 1 << 18

pub type Gathering {
  // The first `joined` entries are the result so far, and the rest are room for more.
  ids: List<Id> = [],
  joined: Size = 0,
  waiting: List<List<Id>> = [],
  pub readonly size: Size = 0,
}

pub fn Gathering.new() -> Gathering { Gathering {} }

pub fn Gathering.add(edit self, take piece: List<Id>) {
  if piece.is_empty() { return }
  @size += piece.size
  @waiting.push(piece)
}

// Joins the pieces if many are waiting, so that a large result is never held twice over. They came
// from the first `done` of `total` slices.
pub fn Gathering.catch_up(edit self, done: Size, total: Size) {
  require 0 < done <= total

  if @size - @joined < most_waiting { return }

  // A large list's unused room takes no memory, but growing it would be slow.
  to_come = @size.ceil_div(done) * (total - done)
  @join_waiting(@size + to_come + to_come / 2)
}

pub fn Gathering.finish(take self) -> List<Id> {
  var gathering = self
  gathering.join_waiting(gathering.size)

  var ids = take gathering.ids
  is_roomy = ids.size > 4 * gathering.size
  ids.truncate(gathering.size)
  if is_roomy { ids.shrink_to_fit() }
  ids
}

// If the pieces don't fit, the list grows to `room` entries.
fn Gathering.join_waiting(edit self, room: Size) {
  if @ids.size < @size {
    // Unlike `grow_to`, this leaves a large list's pages for the threads to touch first.
    var larger = List.filled(room, Id(0))
    larger[..@joined].copy_from(@ids[..@joined])
    @ids = larger
  }

  pieces = @waiting.take()
  var bounds: List<Int> = [@joined]
  for piece in pieces {
    @joined += piece.size
    bounds.push(@joined)
  }

  parallel.parts(edit @ids, bounds, (k, edit place) => place.copy_from(pieces[k]))
}
