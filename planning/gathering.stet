// Joins the pieces of a result, whose size isn't known until the last one has been made.

import parallel
import ../merging/rules { Id }
import ../merging/spare_room

// Pieces wait until they have this many entries, so most results are allocated once, at their size.
const most_waiting = 1 << 18

pub type Gathering {
  // The first `joined` entries are the result so far, and the rest are room for more.
  ids: List<Id> = [],
  joined: Size = 0,
  waiting: List<List<Id>> = [],
  pub readonly size: Size = 0,
}
  claim @joined <= @ids.size and @size == @joined + in_order(@waiting).size
  // Whatever pieces are still to come, it never has room for more than four times its entries.
  claim @ids.size <= 4 * @size

// All the pieces that have been added, end to end.
pub spec fn Gathering.entries(self) -> [Id] { @ids[..@joined] + in_order(@waiting) }

// The room that it has beyond what its own entries justify.
pub spec fn Gathering.guessed_room(self) -> Int { max(@ids.size - 4 * @size, 0) }

spec fn in_order(pieces: [List<Id>]) -> [Id] { pieces.flat_map(piece => piece) }

pub fn Gathering.new() -> Gathering {
  claim result.entries() == [] and result.guessed_room() == 0

  Gathering {}
}

pub fn Gathering.add(edit self, take piece: List<Id>) {
  proved require @entries().size + piece.size <= rules.most_entries
  claim @entries() == (old self).entries() + old piece
  claim @guessed_room() <= (old self).guessed_room()

  if piece.is_empty() { return }
  @size += piece.size
  @waiting.push(piece)
}

// Joins the pieces if many are waiting, so that a large result is never held twice over. They came
// from the first `done` of `total` slices. It takes room for at most `most_guessed` more entries,
// or else for three times what it has.
pub fn Gathering.catch_up(edit self, done: Size, total: Size, most_guessed: Size) {
  require 0 < done <= total

  claim @entries() == (old self).entries()
  claim @ids.size <= max(old @ids.size, max(4 * @size, @size + most_guessed))
  claim @guessed_room() <= max((old self).guessed_room(), most_guessed)

  if @size - @joined < most_waiting { return }

  // A large list's unused room takes no memory, but growing it would be slow. The first slices may
  // be nothing like the rest, though, and the system refuses to reserve far more than it has.
  to_come = i128(@size.ceil_div(done)) * (total - done)
  @join_waiting(@size + Int(min(to_come + to_come / 2, i128(max(3 * @size, most_guessed)))))
}

pub fn Gathering.finish(take self) -> List<Id> {
  claim result == (old self).entries()

  var gathering = self
  gathering.join_waiting(gathering.size)

  var ids = take gathering.ids
  reserved = ids.size
  ids.truncate(gathering.size)
  spare_room.give_back(edit ids, reserved)
  ids
}

// If the pieces don't fit, the list grows to `room` entries.
fn Gathering.join_waiting(edit self, room: Int) {
  require @size <= room
  proved require room <= 4 * @size

  claim @entries() == (old self).entries() and @joined == @size
  claim @ids.size <= max(old @ids.size, room)

  if @ids.size < @size {
    // Unlike `grow_to`, this leaves a large list's pages for the threads to touch first.
    var larger = List.filled(room, Id(0))
    larger[..@joined].copy_from(@ids[..@joined])
    @ids = larger
  }

  pieces = @waiting.take()
  var bounds: List<Int> = [@joined]
  spec joined = @ids[..@joined]
  for k, piece in pieces {
    invariant bounds.size == k + 1 and @joined == bounds[k]
    invariant every n in 0..k + 1 { bounds[n] == joined.size + in_order(pieces[..n]).size }

    @joined += piece.size
    bounds.push(@joined)
  }

  // Each piece's place starts where the one before it ends.
  prove every k in 1..bounds.size { 0 <= bounds[k - 1] <= bounds[k] <= @size } by {
    next_piece(pieces, k - 1)
  }

  parallel.parts(edit @ids, bounds, (k, edit place) => {
    // The places so far hold their pieces, end to end.
    invariant @ids[..bounds[k]] == joined + in_order(pieces[..k])

    place.copy_from(pieces[k])
  })
}

proof fn next_piece(pieces: [List<Id>], k: Int) {
  require 0 <= k < pieces.size

  claim in_order(pieces[..k + 1]) == in_order(pieces[..k]) + pieces[k]
  claim in_order(pieces[..k + 1]).size <= in_order(pieces).size
}
