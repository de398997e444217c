// The record of what became of some parcels in a request, or in a comparison of two.

import ../merging/rules { Id }

// An entry for each different parcel that was asked about, in ascending order.
pub data Trace { entries: List<Entry> }

pub data Entry {
  id: Id,
  // How many times the parcel is in the request's result, and in its excess.
  count: Size,
  excess: Int,
  // In order of use.
  sightings: List<Sighting>,
  // In order of their first uses.
  shortfalls: List<Shortfall>,
}

// The same for a comparison, whose uses are numbered through "before" and on through "after".
pub data ComparisonTrace { entries: List<ComparisonEntry> }

pub data ComparisonEntry {
  id: Id,
  before: Size,
  after: Size,
  // This is `after - before`, and may be 0.
  change: Int,
  // What the subtractions inside either side couldn't take away.
  excess: Int,
  sightings: List<Sighting>,
  shortfalls: List<Shortfall>,
}

// A use of a list that holds the parcel `count` times, from `position` on. Uses are numbered from
// 0, left to right as the request is written.
pub data Sighting { use: Size, name: Text, count: Size, position: Size }

// A subtraction that couldn't take away all that it was asked to. What was subtracted is made of
// the uses from `first_use` to `last_use`, both included.
pub data Shortfall { first_use: Size, last_use: Size, had: Size, needed: Size }

// All that the subtractions couldn't take away.
pub spec fn missing(shortfalls: [Shortfall]) -> Int {
  shortfalls.sum(shortfall => shortfall.needed - shortfall.had)
}

// Each one really ran short, and together they make up the excess.
pub spec fn add_up_to(shortfalls: [Shortfall], excess: Int) -> Bool {
  missing(shortfalls) == excess
    and every shortfall in shortfalls { shortfall.had < shortfall.needed }
}

Trace is Shown {
  fn text(self) -> Text { listed(@entries) }
}

ComparisonTrace is Shown {
  fn text(self) -> Text { listed(@entries) }
}

Entry is Shown {
  fn text(self) -> Text {
    "{@id}: count {@count}, excess {@excess}{details(@sightings, @shortfalls)}"
  }
}

ComparisonEntry is Shown {
  fn text(self) -> Text {
    counts = "before {@before}, after {@after}, change {@change}, excess {@excess}"
    "{@id}: {counts}{details(@sightings, @shortfalls)}"
  }
}

Sighting is Shown {
  fn text(self) -> Text { "use {@use}, {@name}: {@count} at position {@position}" }
}

Shortfall is Shown {
  fn text(self) -> Text {
    "subtracting uses {@first_use} to {@last_use}: had {@had}, needed {@needed}"
  }
}

fn listed<T: Shown>(entries: [T]) -> Text {
  if entries.is_empty() { return "nothing to trace" }
  entries.map(entry => "{entry}").join("\n")
}

// The lines below an entry's first.
fn details(sightings: [Sighting], shortfalls: [Shortfall]) -> Text {
  var lines = ""
  for sighting in sightings { lines.add("\n  {sighting}") }
  for shortfall in shortfalls { lines.add("\n  {shortfall}") }
  lines
}
