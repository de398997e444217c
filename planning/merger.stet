// Lists the merges that a request needs. None is done until all are listed.

part proofs/merger

import ../merging/model { is_ascending }
import ../merging/rules { Id, Operator, Repeats, Rule }

// A given list by its position, or the result of a job by the job's.
pub type Place = given(Size) | result_of(Size)

// A sorted list that has at most `size` entries. That's exact for given lists, and sums of their
// counts. Proofs can read the list as `ids`, before it has been made.
pub data Operand { place: Place, size: Size, is_exact: Bool, ids: ProofOnly<List<Id>> }

// One merge. Each result goes to just one later job, apart from the last, which is the answer.
pub data Job { operator: Operator, left: Operand, right: Operand, is_exact: Bool }

// The most entries that the job's result could have.
pub fn Job.most_kept(self) -> Size {
  require @left.size + @right.size <= rules.most_entries

  rules.most_kept(@operator, @left.size, @right.size)
}

pub type Merger {
  pub readonly repeats: Repeats,
  pub readonly lists: List<[Id]> = [],
  pub readonly jobs: List<Job> = [],
  // The lists' sizes, added up.
  pub readonly entries: Size = 0,
  // The operands that no job has used yet.
  pub readonly free: ProofOnly<List<Operand>> = proof_only([]),
}
  claim model.are_ascending(@lists) and are_jobs(@repeats, @lists, @jobs)
  claim are_free(@repeats, @lists, @jobs, @free)
  claim nothing_is_lost(@lists, @jobs, @free)
  claim @free.sum(operand => operand.size) <= @entries == model.total_size(@lists)
  claim given_to(@jobs) + @free.sum(operand => operand.given_size()) == @entries

pub fn Merger.new(repeats: Repeats) -> Merger {
  claim result.repeats == repeats
    and result.lists == []
    and result.jobs.size == 0
    and result.free.size == 0

  Merger { repeats }
}

pub fn Merger.give(edit self, ids: [Id]) -> Operand {
  from ids

  proved require is_ascending(ids)

  claim result.ids == ids and @lists == old @lists + [ids]
  claim @repeats == old @repeats
    and identical(@jobs, old @jobs)
    and identical(@free, old @free + [result])

  operand = Operand {
    place: :given(@lists.size),
    size: ids.size,
    is_exact: true,
    ids: proof_only(ids),
  }

  @entries =
    Size.of(@entries + ids.size) else rules.too_many_entries(proof_only(@lists), proof_only(ids))
  @lists.push(ids)
  @free = proof_only(@free + [operand])
  operand
}

pub fn Merger.merge(edit self, operator: Operator, left: Operand, right: Operand) -> Operand {
  spec rule = Rule { operator, repeats: old @repeats }

  proved require @has_free([left, right])

  claim result.ids == model.kept(rule, left.ids, right.ids)
    and @replaces(old self, [left, right], [result])
  claim every x: Id {
    result.count(rule.repeats, x)
      == model.kept_count(rule, left.ids.count_of(x), right.ids.count_of(x))
  }

  claim every x: Id {
    @excess_count(x)
      == (old self).excess_count(x)
        + model.excess_count(rule, left.ids.count_of(x), right.ids.count_of(x))
  }

  claim @jobs.size == old @jobs.size + 1 and identical(@jobs[..old @jobs.size], old @jobs)
  claim @jobs.last() is some(job)
    and job.operator == operator
    and identical((job.left, job.right), (left, right))

  is_exact = operator is :sum and @repeats is :counts and left.is_exact and right.is_exact
  job = Job { operator, left, right, is_exact }
  proof both_are_counted(@free, left, right)
  size = job.most_kept()
  made = Operand {
    place: :result_of(@jobs.size),
    size,
    is_exact,
    ids: proof_only(job.ids(@repeats)),
  }

  proof merges(@repeats, @lists, @jobs, @free, job, made)
  @jobs.push(job)
  @free = proof_only(without(without(@free, left), right) + [made])
  made
}

// Merges lists into one, by an operator for which their order doesn't matter.
pub fn Merger.merge_all(edit self, operator: Operator, take operands: List<Operand>) -> Operand {
  require operands.size > 0

  spec rule = Rule { operator, repeats: old @repeats }

  proved require is_pooling(operator), @has_free(operands)

  claim @replaces(old self, old operands, [result]) and @has_excess_of(old self)
  claim every x: Id {
    result.count(rule.repeats, x) == pooled(rule, old operands, x)
  }

  if operands is [a, b] {
    prove identical(operands, [a] + [b])
    proof pools_join(rule, [a], [b])
    return if is_shorter(b, a) { @merge(operator, b, a) } else { @merge(operator, a, b) }
  }

  @merge_shortest(operator, operands, (_, _) => true)[0]
}

// Keeps merging the two shortest lists, while it `is_worthwhile` for their sizes, and returns the
// lists that are left. As in a Huffman code, a sum then moves each entry the fewest times. An
// intersection starts from its shortest list, and only gets shorter.
pub fn Merger.merge_shortest(
  edit self,
  operator: Operator,
  take operands: List<Operand>,
  is_worthwhile: fn(Size, Size) -> Bool,
) -> List<Operand> {
  spec rule = Rule { operator, repeats: old @repeats }

  proved require is_pooling(operator), @has_free(operands), operands.size > 0

  claim @replaces(old self, old operands, result) and @has_excess_of(old self)
  claim result.size > 0 and every x: Id { pooled(rule, result, x) == pooled(rule, old operands, x) }
  claim result.size == 1 or any a: Size {
    any b: Size { not is_worthwhile(a, b) }
  }

  var waiting = Heap.of(operands, is_shorter)
  proof pools_in_any_order(rule, waiting.items(), old operands)
  spec var before = waiting.items()
  while waiting.pop(is_shorter) is some(shortest) {
    invariant identical(before, waiting.items()) and before.size > 0
    invariant @replaces(old self, old operands, before) and @has_excess_of(old self)
    invariant every x: Id { pooled(rule, before, x) == pooled(rule, old operands, x) }
    decreases waiting.size

    spec others = waiting.items()
    proof pools_in_any_order(rule, others + [shortest], before)
    if not (waiting.peek() is some(next) and is_worthwhile(shortest.size, next.size)) {
      var left = waiting.into_list()
      left.push(shortest)
      return left
    }

    second = waiting.pop(is_shorter) else never
    spec rest = waiting.items()
    proof pools_in_any_order(rule, rest + [second], others)
    merged = @merge(operator, shortest, second)
    waiting.push(merged, is_shorter)
    proof {
      pools_in_any_order(rule, waiting.items(), rest + [merged])
      pools_join(rule, others, [shortest])
      pools_join(rule, rest, [second])
      pools_join(rule, rest, [merged])
    }

    spec before = waiting.items()
  }

  []
}

fn is_shorter(a: Operand, b: Operand) -> Bool { a.size < b.size }
