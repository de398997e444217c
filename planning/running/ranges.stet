// How claims speak of one slice of a request. None of it is built.

import ../../merging/cuts { bound }
import ../../merging/model
import ../../merging/rules { Id }

// The identifiers of a slice.
pub spec data Range { start: Int, end: Int }

pub spec fn Range.of(self, ids: [Id]) -> [Id] { model.within(ids, @start, @end) }

pub spec fn everything() -> Range { Range { start: 0, end: 1 << 64 } }

pub spec fn range_of(bounds: [Id], slice: Int) -> Range {
  Range { start: bound(bounds, slice), end: bound(bounds, slice + 1) }
}
