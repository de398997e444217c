// The record of what became of some parcels in a request, or in a comparison of two.

import ../merging/rules { Id }
import ../planning/meaning { Value }
import ../terms { Named }
import ./runs

// An entry for each different parcel that was asked about, in ascending order.
pub data Trace { entries: List<Entry> }

pub data Entry {
  id: Id,
  // How many times the parcel is in the request's result, and in its excess.
  count: Size,
  excess: Int,
  // In order of use.
  sightings: List<Sighting>,
  // In order of their first uses.
  shortfalls: List<Shortfall>,
}

// The same for a comparison, whose uses are numbered through "before" and on through "after".
pub data ComparisonTrace { entries: List<ComparisonEntry> }

pub data ComparisonEntry {
  id: Id,
  before: Size,
  after: Size,
  // This is `after - before`, and may be 0.
  change: Int,
  // What the subtractions inside either side couldn't take away.
  excess: Int,
  sightings: List<Sighting>,
  shortfalls: List<Shortfall>,
}

// A use of a list that holds the parcel `count` times, from `position` on. Uses are numbered from
// 0, left to right as the request is written.
pub data Sighting { use: Size, name: Text, count: Size, position: Size }

// A subtraction that couldn't take away all that it was asked to. What was subtracted is made of
// the uses from `first_use` to `last_use`, both included.
pub data Shortfall { first_use: Size, last_use: Size, had: Size, needed: Size }

// The entry is true of a request that has this value, and whose uses from `first_use` on are
// `lists`.
pub spec fn Entry.is_of(self, value: Value, lists: [Named], first_use: Int) -> Bool {
  @count == value.ids.count_of(@id)
    and @excess == value.excess.count_of(@id)
    and are_sightings(@sightings, @id, lists, first_use)
    and add_up_to(@shortfalls, @excess)
}

// The entry is true of a comparison of these values, whose uses are `lists`.
pub spec fn ComparisonEntry.is_of(self, before: Value, after: Value, lists: [Named]) -> Bool {
  @before == before.ids.count_of(@id)
    and @after == after.ids.count_of(@id)
    and @change == @after - @before
    and @excess == before.excess.count_of(@id) + after.excess.count_of(@id)
    and are_sightings(@sightings, @id, lists, 0)
    and add_up_to(@shortfalls, @excess)
}

// The sightings are true and in order. Each use that holds `id` has one, and no other does.
pub spec fn are_sightings(sightings: [Sighting], id: Id, lists: [Named], first_use: Int) -> Bool {
  (every sighting in sightings { sighting.is_true(id, lists, first_use) })
    and (every j in 1..sightings.size { sightings[j - 1].use < sightings[j].use })
    and every use in first_use..first_use + lists.size {
      sightings.count(sighting => sighting.use == use)
        == Int(lists[use - first_use].ids.count_of(id) > 0)
    }
}

pub spec fn Sighting.is_true(self, id: Id, lists: [Named], first_use: Int) -> Bool {
  first_use <= @use < first_use + lists.size
    and @name == lists[@use - first_use].name
    and runs.holds(lists[@use - first_use].ids, id, @count, @position)
}

// All that the subtractions couldn't take away.
pub spec fn missing(shortfalls: [Shortfall]) -> Int {
  shortfalls.sum(shortfall => shortfall.needed - shortfall.had)
}

// Each one really ran short, and together they make up the excess.
pub spec fn add_up_to(shortfalls: [Shortfall], excess: Int) -> Bool {
  missing(shortfalls) == excess
    and every shortfall in shortfalls { shortfall.had < shortfall.needed }
}

Trace is Shown {
  fn text(self) -> Text { listed(@entries) }
}

ComparisonTrace is Shown {
  fn text(self) -> Text { listed(@entries) }
}

Entry is Shown {
  fn text(self) -> Text {
    "{@id}: count {@count}, excess {@excess}{details(@sightings, @shortfalls)}"
  }
}

ComparisonEntry is Shown {
  fn text(self) -> Text {
    counts = "before {@before}, after {@after}, change {@change}, excess {@excess}"
    "{@id}: {counts}{details(@sightings, @shortfalls)}"
  }
}

Sighting is Shown {
  fn text(self) -> Text { "use {@use}, {@name}: {@count} at position {@position}" }
}

Shortfall is Shown {
  fn text(self) -> Text {
    "subtracting uses {@first_use} to {@last_use}: had {@had}, needed {@needed}"
  }
}

fn listed<T: Shown>(entries: [T]) -> Text {
  if entries.is_empty() { return "nothing to trace" }
  entries.map(entry => "{entry}").join("\n")
}

// The lines below an entry's first.
fn details(sightings: [Sighting], shortfalls: [Shortfall]) -> Text {
  var lines = ""
  for sighting in sightings { lines.add("\n  {sighting}") }
  for shortfall in shortfalls { lines.add("\n  {shortfall}") }
  lines
}
