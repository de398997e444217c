// Combines sorted lists of identifiers, such as parcel numbers.

pub module

import ./merging/order
import ./merging/rules

pub type Id = rules.Id

// The list called `name` was refused, because the entry at `position`, counting from 0, is the
// first that is smaller than the one before it.
pub data Unsorted { name: Text, position: Size }

Unsorted is Shown {
  fn text(self) -> Text {
    "{@name} isn't sorted: the entry at position {@position} is misplaced"
  }
}

// A list that is known to be sorted.
pub type Expression { name: Text, ids: Frozen<List<Id>> }

// Checks that `ids` is in ascending order, with repeats allowed. This is the only time that it's
// checked, however many requests use it.
pub fn list(name: Str, take ids: List<Id>) -> Expression fails Unsorted {
  claim succeeds == (old ids).is_sorted()
  claim if fails Unsorted { position, .. } {
    0 < position < (old ids).size
      and (old ids)[position] < (old ids)[position - 1]
      and (old ids)[..position].is_sorted()
  }

  if order.first_misplaced(ids) is some(position) { fail Unsorted { name, position } }
  Expression { name, ids: Frozen.of(ids) }
}
