// Chooses how to merge two lists, from their sizes.

import ./networks
import ./rules { Id, Merged, Rule }
import ./skipping

pub table Method | description: Str {
  network        | "merging network"
  skipping       | "skipping search"
}

// Skipping wins once one list is about this many times as long as the other. The break-even point
// that bench/methods.stet finds is between 8 and 64, by operator and by processor.
const far_shorter = 16

pub fn choose(left_size: Size, right_size: Size) -> Method {
  is_lopsided = min(left_size, right_size) * far_shorter <= max(left_size, right_size)
  if is_lopsided { :skipping } else { :network }
}

// Both lists have to be sorted. This isn't a method, since the package's users have Method, and
// could then call it on lists that haven't been checked.
pub fn merge(method: Method, rule: Rule, left: [Id], right: [Id]) -> Merged {
  match method {
    :network => networks.merge(rule, left, right)
    :skipping => skipping.merge(rule, left, right)
  }
}
