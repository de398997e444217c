// What each operator means, for one identifier that is `left` times in one list and `right` times
// in the other.

import ./model

pub type Id = u64

// Whether an identifier that is listed three times stands for three things, or for one.
pub type Repeats = counts | once

// A comparison is a subtraction whose result is the gains, and whose excess is the losses.
pub table Operator | symbol: Str {
  sum              | "+"
  union            | "|"
  intersection     | "&"
  difference       | "-"
  comparison       | "vs"
}

// A request's lists can have this many entries in all, which is the most that a Size holds.
pub const most_entries = 1 << 56

// No list in Stet has more items than this. It's no limit of the package's own: a `require` names
// it to tell the prover that a number is a list's size at most, so that a few of them add up to a
// Size.
pub const longest_list = 1 << 48

// Only a request that uses a huge list many millions of times could have more.
pub fn too_many_entries(lists: ProofOnly<List<List<Id>>>, more: ProofOnly<List<Id>>) -> never {
  // The public calls' claims let this panic off, so it mustn't be reached any sooner.
  proved require model.total_size(lists) + more.size > 1 << 56

  panic("a request's lists have more than 2^56 entries in all")
}

// The most entries that could come of two lists.
pub fn most_kept(operator: Operator, left_size: Size, right_size: Size) -> Size {
  require left_size + right_size <= most_entries

  match operator {
    :sum | :union => left_size + right_size
    :intersection => min(left_size, right_size)
    :difference | :comparison => left_size
  }
}

pub data Rule { operator: Operator, repeats: Repeats }

// How many times the identifier is in the result.
pub fn Rule.kept(self, left: Size, right: Size) -> Int {
  claim result == model.kept_count(self, left, right)
  claim result >= 0
  claim if @repeats is :once { result <= 1 }

  (a, b) = (@repeats.weight(left), @repeats.weight(right))
  match @operator {
    :sum => if @repeats is :once { max(a, b) } else { a + b }
    :union => max(a, b)
    :intersection => min(a, b)
    :difference | :comparison => max(a - b, 0)
  }
}

// How many times the identifier is in the excess.
pub fn Rule.excess(self, left: Size, right: Size) -> Int {
  claim result == model.excess_count(self, left, right)

  // In a subtraction the books balance, and nothing is both left over and in excess.
  claim result >= 0 and min(@kept(left, right), result) == 0
  claim match (@operator, @repeats) {
    (:difference | :comparison, :counts) => @kept(left, right) - result == left - right
    (:comparison, :once) => @kept(left, right) - result == Int(left > 0) - Int(right > 0)
    else => result == 0
  }

  if @has_excess() { max(@repeats.weight(right) - @repeats.weight(left), 0) } else { 0 }
}

pub fn Rule.has_excess(self) -> Bool {
  @operator is :comparison or (@operator is :difference and @repeats is :counts)
}

fn Repeats.weight(self, count: Size) -> Size {
  match self {
    :counts => count
    :once => min(count, 1)
  }
}

// What comes of merging two lists. Both fields are sorted.
pub data Merged { ids: List<Id> = [], excess: List<Id> = [] }

// An empty result with room for the most that `rule` could keep. An excess is usually small, so
// that grows as it's needed.
pub fn Merged.with_room(rule: Rule, left_size: Size, right_size: Size) -> Merged {
  require left_size + right_size <= most_entries

  var merged = Merged {}
  merged.ids.reserve_exact(most_kept(rule.operator, left_size, right_size))
  merged
}
