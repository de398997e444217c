// Finds the jobs that can be done together, as one tree of sums.

part proofs/sums

import ../merging/adding { Node }
import ../merging/methods
import ../merging/model
import ../merging/rules { Id, Repeats }
import ../merging/skipping
import ./merger { Job, Merger, Operand, are_jobs, is_known, user, users_are_later }

// A job is done alone, or as a branch of a later job's tree, or with a tree of its own.
pub type Role = alone | branch | root(Tree)

pub data Tree { nodes: List<Node>, leaves: List<Operand> }

// Each job's role. For proofs, `doers` says which job does each: a branch's root, or else itself.
pub data Roles { of_jobs: List<Role>, doers: ProofOnly<List<Int>> }

pub fn roles(merger: Merger) -> Roles {
  claim result.suit(merger.repeats, merger.lists, merger.jobs)

  jobs = merger.jobs
  proof users_are_later(merger.repeats, merger.lists, jobs)
  var found = Roles {
    of_jobs: List.filled(jobs.size, Role.alone),
    doers: proof_only(range_list(0, jobs.size)),
  }

  for job in reverse 0..jobs.size {
    invariant found.are_consistent(jobs, job, -1)
      and found.have_trees(merger.repeats, merger.lists, jobs)

    if found.of_jobs[job] is :alone and starts_a_tree(jobs[job]) {
      tree = tree_from(merger, job, edit found)
      found.of_jobs[job] = :root(tree)
    }
  }

  found
}

fn starts_a_tree(job: Job) -> Bool {
  job.is_exact and methods.choose(job.left.size, job.right.size) is :network
}

// A tree pads its lists, so no branch is too short for its network.
fn fits_a_tree(job: Job) -> Bool {
  job.is_exact and not skipping.is_worthwhile(job.left.size, job.right.size)
}

// Marks the tree's branches in `found`.
fn tree_from(merger: Merger, root: Size, edit found: Roles) -> Tree {
  proved require root < merger.jobs.size, fits_a_tree(merger.jobs[root])
  proved require found.are_consistent(merger.jobs, root + 1, -1), found.of_jobs[root] is :alone

  claim found.are_consistent(merger.jobs, root, root) and found.only_adds_branches(old found, root)
  claim result.adds_up(merger.repeats, merger.lists, merger.jobs, found.doers, root)

  jobs = merger.jobs
  proof users_are_later(merger.repeats, merger.lists, jobs)

  // This visits the nodes in the reverse of postfix order.
  var nodes: List<Node> = [Node { is_list: false, is_at_odd_depth: false }]
  var leaves = List<Operand>()
  var waiting: List<(Operand, Bool)> = [(jobs[root].left, true), (jobs[root].right, true)]
  proof {
    splits_in_two(merger, root)
    prove adding.can_finish(nodes.reversed(), [true, true]) by {
      unfold adding.can_finish(nodes.reversed(), [true, true]) 2
    }

    prove waiting.map(entry => entry.1) == [true, true]
  }

  while waiting.pop() is some((operand, is_at_odd_depth)) {
    invariant found.are_consistent(jobs, root, root) and found.only_adds_branches(old found, root)
    invariant every entry in waiting {
      is_under(entry.0, merger.repeats, merger.lists, jobs, found.doers, root)
    }

    invariant every leaf in leaves {
      is_leaf(leaf, merger.repeats, merger.lists, jobs, found.doers, root)
    }

    invariant adding.can_finish(nodes.reversed(), waiting.map(entry => entry.1))
    invariant nodes.size > 0
      and not nodes[0].is_list
      and nodes.count(node => node.is_list) == leaves.size
    invariant have_entries(waiting, leaves, jobs[root].ids(merger.repeats))
    decreases waiting.sum(entry => node_count(entry.0, jobs, jobs.size))

    if operand.place is :result_of(job) and fits_a_tree(jobs[job]) {
      proof {
        splits_in_two(merger, job)
        node_goes_first(
          Node { is_list: false, is_at_odd_depth },
          nodes,
          waiting,
          jobs[job].left,
          jobs[job].right,
        )
      }

      found.of_jobs[job] = :branch
      found.doers = proof_only(found.doers.with_item_at(job, root))
      nodes.push(Node { is_list: false, is_at_odd_depth })
      waiting.push((jobs[job].left, not is_at_odd_depth))
      waiting.push((jobs[job].right, not is_at_odd_depth))
    } else {
      proof node_goes_first(
        Node { is_list: true, is_at_odd_depth },
        nodes,
        waiting,
        operand,
        operand,
      )
      nodes.push(Node { is_list: true, is_at_odd_depth })
      leaves.push(operand)
    }
  }

  prove waiting.map(entry => entry.1) == []
  nodes.reverse()
  leaves.reverse()
  Tree { nodes, leaves }
}
