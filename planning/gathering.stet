// Joins the pieces of a result, whose size isn't known until the last one has been made.

import parallel
import ../merging/room { Progress }
import ../merging/rules

// Pieces wait until they have this many entries, so most results are allocated once, at their size.
const most_waiting = 1 << 18

// A shorter piece joins the one before it, since a list of its own would take several times its
// size.
const least_piece = 32

// The cores share the moving of a list, in stretches of this many entries.
const stretch_size = 1 << 18

pub type Gathering<T: Plain + Equal> {
  // What unused room holds. It's never touched if this is all zeros.
  blank: T,
  // The first `joined` entries are the result so far, and the rest are room for more.
  items: List<T> = [],
  joined: Size = 0,
  waiting: List<List<T>> = [],
  pub readonly size: Size = 0,
}
  claim @joined <= @items.size and @size == @joined + in_order(@waiting).size
  // Whatever pieces are still to come, it never has room for more than four times its entries.
  claim @items.size <= 4 * @size

// All the pieces that have been added, end to end.
pub spec fn Gathering.entries(self) -> [T] { @items[..@joined] + in_order(@waiting) }

spec fn in_order<T: Exact>(pieces: [List<T>]) -> [T] { pieces.flat_map(piece => piece) }

pub fn Gathering.new(blank: T) -> Gathering<T> {
  claim result.entries() == []

  Gathering { blank }
}

pub fn Gathering.add(edit self, take piece: List<T>) {
  proved require @entries().size + piece.size <= rules.most_entries
  claim @entries() == (old self).entries() + old piece

  if piece.is_empty() { return }
  @size += piece.size
  if piece.size < least_piece and edit @waiting.last() is some(last) {
    last.extend(piece)
  } else {
    @waiting.push(piece)
  }
}

// Joins the pieces if many are waiting, so that a large result is never held twice over. They came
// from the first `done` of `total` slices, and the whole result has at most `most` entries.
pub fn Gathering.catch_up(edit self, done: Size, total: Size, most: Size) {
  require 0 < done <= total
  proved require @size <= most

  claim @entries() == (old self).entries()

  if @size - @joined < most_waiting { return }
  @join_waiting(room.next_size(Progress { size: @size, done, total, most }, had_room: @joined > 0))
}

// The list needs no trimming, since it never has more room than a caller may keep.
pub fn Gathering.finish(take self) -> List<T> {
  claim result == (old self).entries()

  var gathering = self
  gathering.join_waiting(gathering.size)

  var items = take gathering.items
  items.truncate(gathering.size)
  items
}

// If the pieces don't fit, the list grows to `new_size`.
fn Gathering.join_waiting(edit self, new_size: Int) {
  require @size <= new_size
  proved require new_size <= 4 * @size

  claim @entries() == (old self).entries() and @joined == @size

  if @items.size < @size { @items = with_room(@items[..@joined], new_size, @blank) }

  pieces = @waiting.take()
  var bounds: List<Int> = [@joined]
  spec joined = @items[..@joined]
  for k, piece in pieces {
    invariant bounds.size == k + 1 and @joined == bounds[k]
    invariant every n in 0..k + 1 { bounds[n] == joined.size + in_order(pieces[..n]).size }

    @joined += piece.size
    bounds.push(@joined)
  }

  // Each piece's place starts where the one before it ends.
  prove every k in 1..bounds.size { 0 <= bounds[k - 1] <= bounds[k] <= @size } by {
    next_piece(pieces, k - 1)
  }

  parallel.parts(edit @items, bounds, (k, edit place) => {
    // The places so far hold their pieces, end to end.
    invariant @items[..bounds[k]] == joined + in_order(pieces[..k])

    place.copy_from(pieces[k])
  })
}

// Returns a list of `size` entries, which starts with `items`.
fn with_room<T: Plain + Equal>(items: [T], size: Int, blank: T) -> List<T> {
  require items.size <= size

  claim result.size == size and result[..items.size] == items

  // Unlike `grow_to`, this leaves a large list's pages for the threads to touch first.
  var larger = List.filled(size, blank)
  bounds =
    List.filled_by(items.size.ceil_div(stretch_size) + 1, k => min(k * stretch_size, items.size))
  parallel.parts(edit larger, bounds, (k, edit place) => {
    invariant larger[..bounds[k]] == items[..bounds[k]]

    place.copy_from(items[bounds[k]..bounds[k + 1]])
  })

  larger
}

proof fn next_piece<T: Exact + Equal>(pieces: [List<T>], k: Int) {
  require 0 <= k < pieces.size

  claim in_order(pieces[..k + 1]) == in_order(pieces[..k]) + pieces[k]
  claim in_order(pieces[..k + 1]).size <= in_order(pieces).size
}
