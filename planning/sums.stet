// Finds the jobs that can be done together, as one tree of sums.

import ../merging/adding { Node }
import ./merger { Job, Operand }

// A job is done alone, or as a branch of a later job's tree, or with a tree of its own.
pub type Role = alone | branch | root(Tree)

pub data Tree { nodes: List<Node>, leaves: List<Operand> }

// A sum of fewer entries than this is over before a tree could be set up.
const least_tree = 16

pub fn roles(jobs: [Job]) -> List<Role> {
  var found = List.filled(jobs.size, Role.alone)
  for job in reverse 0..jobs.size {
    is_tiny = jobs[job].left.size + jobs[job].right.size < least_tree
    if found[job] is :alone and fits_a_tree(jobs[job]) and not is_tiny {
      tree = tree_from(jobs, job, edit found)
      found[job] = :root(tree)
    }
  }

  found
}

fn fits_a_tree(job: Job) -> Bool { job.planned_method() is some(:network) }

// Marks the tree's branches in `found`.
fn tree_from(jobs: [Job], root: Int, edit found: [Role]) -> Tree {
  // This visits the nodes in the reverse of postfix order.
  var nodes: List<Node> = [Node { is_list: false, is_at_odd_depth: false }]
  var leaves = List<Operand>()
  var waiting: List<(Operand, Bool)> = [(jobs[root].left, true), (jobs[root].right, true)]
  while waiting.pop() is some((operand, is_at_odd_depth)) {
    if operand.place is :result_of(job) and fits_a_tree(jobs[job]) {
      found[job] = :branch
      nodes.push(Node { is_list: false, is_at_odd_depth })
      waiting.push((jobs[job].left, not is_at_odd_depth))
      waiting.push((jobs[job].right, not is_at_odd_depth))
    } else {
      nodes.push(Node { is_list: true, is_at_odd_depth })
      leaves.push(operand)
    }
  }

  nodes.reverse()
  leaves.reverse()
  Tree { nodes, leaves }
}
