// Cuts a request's lists into slices, each of which has one range of identifiers from every list.
// No identifier is in two slices, so each can be worked out by itself.

import parallel
import ../merging/rules { Id }

// With more samples the slices are more even, but take longer to choose.
const samples_per_slice = 16

pub type SliceSize = Size where it > 0

pub type Slices {
  pub readonly count: Size,
  lists: [[Id]],
  // For each list, where each slice starts, and then the list's size.
  starts: List<List<Size>>,
}

// Makes slices of about `slice_size` entries in all. Repeats can make one much larger.
pub fn Slices.new(lists: [[Id]], slice_size: SliceSize) -> Slices {
  bounds = even_bounds(lists, slice_size)
  Slices {
    count: bounds.size + 1,
    lists,
    starts: parallel.map(lists, ids => starts_in(ids, bounds)),
  }
}

// Each list's part of a slice.
pub fn Slices.parts(self, slice: Int) -> List<[Id]> {
  var parts = List<[Id]>()
  parts.reserve_exact(@lists.size)
  for list, starts in @starts { parts.push(@lists[list][starts[slice]..starts[slice + 1]]) }
  parts
}

// How many entries come before each slice, and then how many there are in all.
pub fn Slices.sizes_before(self) -> List<Int> {
  var sizes = List.filled(@count + 1, 0)
  for starts in @starts {
    for slice, start in starts { sizes[slice] += start }
  }

  sizes
}

// The first identifier of each slice after the first, in order.
fn even_bounds(lists: [[Id]], slice_size: SliceSize) -> List<Id> {
  // This takes one sample from each stride of the lists, as if they were laid end to end.
  stride = slice_size.ceil_div(samples_per_slice)
  var samples = List<Id>(), passed = 0
  for ids in lists {
    while sample_position(samples.size, stride) - passed < ids.size {
      samples.push(ids[sample_position(samples.size, stride) - passed])
    }

    passed += ids.size
  }

  samples.sort()
  count = passed.ceil_div(slice_size)
  var bounds = List<Id>()
  for slice in 1..count { bounds.push(samples[slice * samples.size / count]) }
  bounds.dedup()
  bounds
}

// A sample's place in its stride varies, or lists of equal sizes could all be sampled at one end.
fn sample_position(sample: Size, stride: Size) -> Int {
  scrambled = u64(sample) *% 0x9E37_79B9_7F4A_7C15
  sample * stride + Int(scrambled.mul_high(u64(stride)))
}

// Does a binary search for every bound, a level at a time, so that their cache misses overlap.
fn starts_in(ids: [Id], bounds: [Id]) -> List<Size> {
  var starts = List<Size>.filled(bounds.size + 2, 0), span = ids.size
  while span > 0 {
    half = (span + 1) / 2
    for k, bound in bounds {
      starts[k + 1] += half * Int(ids[starts[k + 1] + half - 1] < bound)
    }

    span -= half
  }

  starts[bounds.size + 1] = ids.size
  starts
}
