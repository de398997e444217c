// Cuts a request's lists into slices, each of which has one range of identifiers from every list.
// No identifier is in two slices, so each can be worked out by itself.

import parallel
import ../merging/cuts { are_starts, bound, starts_in }
import ../merging/model { are_ascending, is_ascending, within }
import ../merging/rules { Id }

// With more samples the slices are more even, but take longer to choose.
const samples_per_slice = 16

pub type SliceSize = Size where it > 0

pub type Slices {
  pub readonly count: Size,
  pub readonly lists: [[Id]],
  // For each list, where each slice starts, and then the list's size.
  starts: List<List<Size>>,
  pub readonly bounds: [Id],
}
  claim @count == @bounds.size + 1 and is_ascending(@bounds) and are_ascending(@lists)
  claim @starts.size == @lists.size and model.total_size(@lists) <= rules.most_entries
  claim every list in 0..@lists.size { are_starts(@starts[list], @lists[list], @bounds) }

// Cuts the lists before each of `bounds`.
pub fn Slices.new(lists: [[Id]], bounds: [Id]) -> Slices {
  proved require are_ascending(lists), model.total_size(lists) <= rules.most_entries
  proved require is_ascending(bounds)

  claim result.lists == lists and result.bounds == bounds

  Slices {
    count: bounds.size + 1,
    lists,
    // With `parallel.map` here, the proof isn't found again in a program that imports the package.
    starts: parallel.filled_by(lists.size, list => starts_in(lists[list], bounds)),
    bounds,
  }
}

// Each list's part of a slice.
pub fn Slices.parts(self, slice: Int) -> List<[Id]> {
  spec start = bound(@bounds, slice)
  spec end = bound(@bounds, slice + 1)

  require 0 <= slice < @count

  claim result.size == @lists.size
  claim every list in 0..result.size { result[list] == within(@lists[list], start, end) }

  var parts = List<[Id]>()
  parts.reserve_exact(@lists.size)
  for list, starts in @starts { parts.push(@lists[list][starts[slice]..starts[slice + 1]]) }

  parts
}

// The slice's identifier, if it has room for only one.
pub fn Slices.only_id(self, slice: Int) -> Id? {
  require 0 <= slice < @count

  claim if result is some(id) {
    (bound(@bounds, slice), bound(@bounds, slice + 1)) == (Int(id), id + 1)
  }

  first = @bounds.get(slice - 1) else 0
  is_only = if @bounds.get(slice) is some(next) {
    next - first == 1
  } else {
    first == Id.max_value()
  }

  if is_only { first } else { none }
}

// How many entries come before each slice, and then how many there are in all.
pub fn Slices.sizes_before(self) -> List<Int> {
  claim result.size == @count + 1
  claim every slice in 0..result.size {
    result[slice] == model.size_below(@lists, bound(@bounds, slice))
  }

  var sizes = List.filled(@count + 1, 0)
  for list, starts in @starts {
    invariant every k in 0..sizes.size {
      sizes[k] == model.size_below(@lists[..list], bound(@bounds, k))
    }

    for slice, start in starts {
      proof model.sizes_so_far(@lists, list, bound(@bounds, slice))
      sizes[slice] += start
    }
  }

  sizes
}

// The first identifier of each slice after the first, in order, for slices of about `slice_size`
// entries in all. A run of repeats can't be cut, so one that spans a slice gets one to itself.
pub fn even_bounds(lists: [[Id]], slice_size: SliceSize) -> List<Id> {
  proved require model.total_size(lists) <= rules.most_entries
  claim is_ascending(result)

  // This takes one sample from each stride of the lists, as if they were laid end to end.
  stride = slice_size.ceil_div(samples_per_slice)
  var samples = List<Id>(), passed = 0, position = sample_position(0, stride)
  for list, ids in lists {
    invariant passed == model.total_size(lists[..list])
    invariant samples.size * stride <= position
      and 0 <= passed <= position < (samples.size + 1) * stride

    proof model.sizes_so_far(lists, list, 0)
    while position - passed < ids.size {
      invariant samples.size * stride <= position
        and passed <= position < (samples.size + 1) * stride
      decreases passed + ids.size - position

      samples.push(ids[position - passed])
      position = sample_position(samples.size, stride)
    }

    passed += ids.size
  }

  samples.sort()
  count = passed.ceil_div(slice_size)
  var bounds = List<Id>()
  for slice in 1..count {
    // There are samples, and `slice` is below `count`, so this picks one of them.
    prove slice * samples.size / count < samples.size
    id = samples[Int(i128(slice) * samples.size / count)]
    match bounds.last() {
      some(last) if last >= id => if last == id and id < Id.max_value() { bounds.push(id + 1) }
      else => bounds.push(id)
    }
  }

  bounds
}

// A sample's place in its stride varies, or lists of equal sizes could all be sampled at one end.
fn sample_position(sample: Size, stride: SliceSize) -> Int {
  proved require sample * stride <= 2 * rules.most_entries
  claim sample * stride <= result < (sample + 1) * stride

  scrambled = u64(sample) *% 0x9E37_79B9_7F4A_7C15
  sample * stride + Int(scrambled.mul_high(u64(stride)))
}
