// A list is given room for the most that it could hold, which a caller shouldn't have to keep.

// Frees what's unused, if the list fills less than a quarter of its `room`.
pub inline fn give_back<T: Plain>(edit items: List<T>, room: Int) {
  if 4 * items.size < room { items.shrink_to_fit() }
}

// The same, if it fills less than half. This is for a slice's piece of an answer, since a whole
// round's pieces wait to be gathered.
pub inline fn give_back_half<T: Plain>(edit items: List<T>, room: Int) {
  if 2 * items.size < room { items.shrink_to_fit() }
}
