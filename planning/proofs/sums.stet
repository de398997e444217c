// Why a tree's leaves add up to its root, and no other job needs what it skips or uses up.

part of sums

// The job that reads a job's result, or else the number of jobs.
pub spec fn reader(jobs: [Job], doers: [Int], job: Int) -> Int {
  doers.get(user(jobs, job)) else jobs.size
}

pub spec fn Roles.suit(self, repeats: Repeats, lists: [[Id]], jobs: [Job]) -> Bool {
  @are_consistent(jobs, 0, -1) and @have_trees(repeats, lists, jobs)
}

// The roots are from `first` on, and each branch is done with its user. The tree of `growing` is
// being found.
spec fn Roles.are_consistent(self, jobs: [Job], first: Int, growing: Int) -> Bool {
  @of_jobs.size == jobs.size and @doers.size == jobs.size and every k in 0..jobs.size {
    doer = @doers[k]
    match @of_jobs[k] {
      :alone => doer == k
      :root(_) => doer == k and k >= first and fits_a_tree(jobs[k])
      :branch => fits_a_tree(jobs[k])
        and max(k + 1, first) <= doer < jobs.size
        and doer == reader(jobs, @doers, k)
        and (doer == growing or @of_jobs[doer] is :root(_))
    }
  }
}

spec fn Roles.have_trees(self, repeats: Repeats, lists: [[Id]], jobs: [Job]) -> Bool {
  every k, role in @of_jobs {
    if role is :root(tree) { tree.adds_up(repeats, lists, jobs, @doers, k) }
  }
}

spec fn Roles.only_adds_branches(self, before: Roles, root: Int) -> Bool {
  @of_jobs.size == before.of_jobs.size == @doers.size == before.doers.size
    and every k in 0..@of_jobs.size {
      (identical(@of_jobs[k], before.of_jobs[k]) and @doers[k] == before.doers[k])
        or (k < root and before.of_jobs[k] is :alone and @of_jobs[k] is :branch)
    }
}

spec fn is_under(
  operand: Operand,
  repeats: Repeats,
  lists: [[Id]],
  jobs: [Job],
  doers: [Int],
  root: Int,
) -> Bool {
  is_known(operand, repeats, lists, jobs, root)
    and if operand.place is :result_of(job) { reader(jobs, doers, job) == root }
}

spec fn is_leaf(
  operand: Operand,
  repeats: Repeats,
  lists: [[Id]],
  jobs: [Job],
  doers: [Int],
  root: Int,
) -> Bool {
  is_under(operand, repeats, lists, jobs, doers, root)
    and if operand.place is :result_of(job) { not fits_a_tree(jobs[job]) }
}

pub spec fn Tree.adds_up(
  self,
  repeats: Repeats,
  lists: [[Id]],
  jobs: [Job],
  doers: [Int],
  root: Int,
) -> Bool {
  0 <= root < jobs.size
    and adding.is_tree(@nodes, @leaves.size)
    and (every leaf in @leaves { is_leaf(leaf, repeats, lists, jobs, doers, root) })
    and have_entries([], @leaves, jobs[root].ids(repeats))
}

// Between them, the operands have just the entries of `sum`.
spec fn have_entries(waiting: [(Operand, Bool)], leaves: [Operand], sum: [Id]) -> Bool {
  every x: Id {
    sum.count_of(x)
      == waiting.sum(entry => entry.0.ids.count_of(x)) + leaves.sum(leaf => leaf.ids.count_of(x))
  }
}

// How many lists and jobs an operand comes from, among the first `count` jobs.
spec fn node_count(operand: Operand, jobs: [Job], count: Int) -> Int {
  decreases max(count, 0)
  claim result >= 1

  if operand.place is :result_of(job) and job < min(count, jobs.size) {
    1 + node_count(jobs[job].left, jobs, job) + node_count(jobs[job].right, jobs, job)
  } else {
    1
  }
}

proof fn splits_in_two(merger: Merger, position: Int) {
  require 0 <= position < merger.jobs.size, merger.jobs[position].is_exact

  spec jobs = merger.jobs
  spec job = merger.jobs[position]

  claim every x: Id {
    job.ids(merger.repeats).count_of(x) == job.left.ids.count_of(x) + job.right.ids.count_of(x)
  }

  claim node_count(job.left, jobs, position) == node_count(job.left, jobs, jobs.size)
  claim node_count(job.right, jobs, position) == node_count(job.right, jobs, jobs.size)

  model.sum_has_all(job.left.ids, job.right.ids)
}

proof fn node_goes_first(
  node: Node,
  nodes: [Node],
  waiting: [(Operand, Bool)],
  left: Operand,
  right: Operand,
) {
  spec is_odd = node.is_at_odd_depth
  spec before = if node.is_list {
    waiting
  } else {
    waiting + [(left, not is_odd)] + [(right, not is_odd)]
  }

  require adding.can_finish(nodes.reversed(), waiting.map(entry => entry.1) + [is_odd])

  claim adding.can_finish((nodes + [node]).reversed(), before.map(entry => entry.1))

  prove (nodes + [node]).reversed() == [node] + nodes.reversed()
}
