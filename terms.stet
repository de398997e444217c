// How a request is written down, for planning it, tracing it and saying what it means.

import ./merging/rules { Id, Operator }

pub data Named { name: Text, ids: List<Id> }

// A request is a sequence of these in postfix order, so that no depth of nesting needs recursion.
pub type Term = list(Frozen<Named>) | operator(Operator)
