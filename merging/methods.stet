// Chooses how to merge two lists, from their sizes.

import ./model { is_ascending, is_merge }
import ./networks
import ./rows { lanes }
import ./rules { Id, Merged, Rule }
import ./skipping

pub table Method | description: Str {
  network        | "merging network"
  skipping       | "skipping search"
}

pub fn choose(left_size: Size, right_size: Size) -> Method {
  // A network's step needs a row of each list, and the entry after it.
  is_too_short = min(left_size, right_size) <= lanes
  if is_too_short or skipping.is_worthwhile(left_size, right_size) { :skipping } else { :network }
}

// This isn't a method, since the package's users have Method, and could then call it on lists that
// haven't been checked.
pub fn merge(method: Method, rule: Rule, left: [Id], right: [Id]) -> Merged {
  proved require is_ascending(left), is_ascending(right)
  claim is_merge(result, rule, left, right)

  // The method that a plan names is the one that's given the two lists.
  claim if method is :network { networks.merge(rule, left, right) called }
  claim if method is :skipping {
    skipping.merge(rule, left, right) called and networks.merge never called
  }

  match method {
    :network => networks.merge(rule, left, right)
    :skipping => skipping.merge(rule, left, right)
  }
}
