// Merges two sorted lists a block at a time, with comparison networks in place of branches.

part proofs/networks

import ./adding
import ./all_pairs
import ./lockstep
import ./model { is_ascending, is_merge }
import ./rows { lanes }
import ./rules { Id, Merged, Repeats, Rule }
import ./skipping
import ./spreading

// One of the networks has been set to work. The searches alone don't count.
pub spec fn have_run() -> Bool {
  adding.add called
    or all_pairs.fill called
    or lockstep.take_turns called
    or spreading.take_turns called
}

pub fn merge(rule: Rule, left: [Id], right: [Id]) -> Merged {
  proved require is_ascending(left), is_ascending(right)
  claim is_merge(result, rule, left, right)
  claim if left.size > lanes and right.size > lanes { have_run() }

  is_left_long = left.size >= right.size
  (long, short) = if is_left_long { (left, right) } else { (right, left) }
  proof {
    same_merges(rule, left, right)
    same_merges(rule, right, left)
  }

  match rule.operator {
    :union => if unite_by_strands(rule, long, short) is some(merged) { return merged }
    :difference | :comparison => {
      var compared = compare_near_copies(rule.repeats, long, short)
      if edit compared is some(merged) {
        if not is_left_long { swap(edit merged.ids, edit merged.excess) }
        return Merged {
          ids: merged.ids.take(),
          excess: if rule.has_excess() { merged.excess.take() } else { [] },
        }
      }
    }
    :sum | :intersection => {}
  }

  merge_by_blocks(rule, left, right)
}

fn compare_near_copies(repeats: Repeats, long: [Id], short: [Id]) -> Merged? {
  proved require is_ascending(long), is_ascending(short), long.size >= short.size
  claim if result is some(merged) {
    is_merge(merged, Rule { operator: :comparison, repeats }, long, short)
  }

  lockstep.compare(repeats, long, short, merge_rest)
}

fn unite_by_strands(rule: Rule, long: [Id], short: [Id]) -> Merged? {
  proved require is_ascending(long),
    is_ascending(short),
    long.size >= short.size,
    rule.operator is :union
  claim if result is some(merged) { is_merge(merged, rule, long, short) }

  if compare_near_copies(rule.repeats, long, short) is some(compared) {
    proof union_adds_unpaired(Rule { operator: :comparison, repeats: rule.repeats }, long, short)
    return add_unpaired(rule.repeats, long, compared.excess)
  }

  spreading.unite(rule.repeats, long, short, merge_rest)
}

// Adds the result of what a strand left, which is usually a few entries.
fn merge_rest(rule: Rule, left: [Id], right: [Id], edit merged: Merged) {
  proved require is_ascending(left), is_ascending(right)
  claim model.adds_merge(old merged, merged, rule, left, right)

  if min(left.size, right.size) < 4 * lanes or skipping.is_worthwhile(left.size, right.size) {
    return skipping.merge_into(rule, left, right, edit merged)
  }

  rest = merge_by_blocks(rule, left, right)
  merged.ids.extend(rest.ids)
  merged.excess.extend(rest.excess)
}

fn merge_by_blocks(rule: Rule, left: [Id], right: [Id]) -> Merged {
  proved require is_ascending(left), is_ascending(right)
  claim is_merge(result, rule, left, right)

  proof same_merges(rule, left, right)
  match (rule.operator, rule.repeats) {
    (:sum, _) | (:union, :once) => add(rule.repeats, left, right)
    (:union, :counts) => {
      (long, short) = if left.size >= right.size { (left, right) } else { (right, left) }
      proof union_adds_unpaired(Rule { operator: :difference, repeats: :counts }, long, short)
      add_unpaired(:counts, long, all_pairs.unpaired_in(short, long))
    }
    (:intersection | :difference | :comparison, _) => all_pairs.cancel(rule, left, right)
  }
}

fn add(repeats: Repeats, left: [Id], right: [Id]) -> Merged {
  proved require is_ascending(left), is_ascending(right)
  claim is_merge(result, Rule { operator: :sum, repeats }, left, right)

  var ids = List.filled(left.size + right.size, Id(0))
  adding.add(adding.two_lists, [left, right], edit ids)
  proof {
    model.weighed_counts(repeats, ids)
    model.is_the_merge(Rule { operator: :sum, repeats }, left, right, model.weighed(repeats, ids))
  }

  if repeats is :once { rows.keep_distinct(edit ids) }
  Merged { ids }
}

// A union is the longer list, plus the entries of the shorter that don't pair off.
fn add_unpaired(repeats: Repeats, long: [Id], unpaired: [Id]) -> Merged {
  proved require is_ascending(long), is_ascending(unpaired)
  claim is_merge(result, Rule { operator: :sum, repeats }, long, unpaired)

  if skipping.is_worthwhile(long.size, unpaired.size) or looks_like_runs(unpaired) {
    skipping.merge(Rule { operator: :sum, repeats }, long, unpaired)
  } else {
    add(repeats, long, unpaired)
  }
}

// Whether a sample suggests that the list is made of long runs, which searches skip over.
fn looks_like_runs(ids: [Id]) -> Bool {
  [1, 2, 3].all(quarter => {
    at = quarter * ids.size / 4
    at + 4 * lanes < ids.size and ids[at] == ids[at + 4 * lanes]
  })
}
