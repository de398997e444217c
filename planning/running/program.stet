// Does a request's jobs on one slice of its lists.

part proofs/program

import ../../merging/adding
import ../../merging/methods { Method }
import ../../merging/model
import ../../merging/networks
import ../../merging/rules { Id, Merged, Repeats, Rule }
import ../merger { Job, Merger, Operand, are_jobs, user, users_are_later }
import ../ordering { Order }
import ../sums { Roles, Tree }
import ./ranges { Range, everything }
import ./reports { Report, lead, of_sum }

// A request's jobs, ready to be run on any slice of the `given` lists.
pub type Program {
  pub readonly repeats: Repeats,
  pub readonly jobs: [Job],
  pub readonly roles: Roles,
  pub readonly order: Order,
  pub readonly given: ProofOnly<List<List<Id>>>,
}
  claim @jobs.size > 0 and model.are_ascending(@given) and are_jobs(@repeats, @given, @jobs)
  claim @roles.suit(@repeats, @given, @jobs) and @order.suits(@jobs)

pub inline fn Program.new(merger: Merger) -> Program {
  require merger.jobs.size > 0
  proved require merger.free.size == 1

  claim result.repeats == merger.repeats
    and identical(result.jobs, merger.jobs)
    and result.given == merger.lists

  Program {
    repeats: merger.repeats,
    jobs: merger.jobs,
    roles: sums.roles(merger),
    order: ordering.depth_first(merger),
    given: proof_only(merger.lists),
  }
}

// Does the jobs of the first `turns` turns. `lists` has the slice's part of each given list.
pub fn Program.do_turns(self, lists: [[Id]], turns: Size, range: ProofOnly<Range>) -> List<Report> {
  require turns <= @order.jobs.size
  proved require @has_parts(lists, range)

  claim @are_ready(result, range, turns, turns)

  var reports = List.filled_by(@jobs.size, _ => Report {})
  for turn, position in @order.jobs[..turns] {
    invariant @are_ready(reports, range, turn, turn)

    proof {
      job_within(self, position, range)
      inputs_are_earlier(self, position)
    }

    job = @jobs[position]
    report = match @roles.of_jobs[position] {
      :alone => @merge_alone(proof_only(position), job, lists, edit reports, range)
      :branch => of_sum(size_of(job, lists, reports), :network)
      :root(tree) => {
        var ids = List.filled(size_of(job, lists, reports), Id(0))
        @add_tree(proof_only(position), tree, lists, reports, edit ids, range)
        for leaf in tree.leaves {
          invariant @are_ready(reports, range, turn, turn + 1)

          release(leaf, edit reports)
        }

        of_sum(ids.size, :network, ids)
      }
    }

    reports[position] = report
  }

  reports
}

// Does the job that's the root of `tree`.
pub fn Program.add_tree(
  self,
  position: ProofOnly<Size>,
  tree: Tree,
  lists: [[Id]],
  reports: [Report],
  edit out: [Id],
  range: ProofOnly<Range>,
) {
  spec turn = @order.turns[position]
  spec sum = range.of(@jobs[position].ids(@repeats))

  proved require position < @jobs.size, identical(@roles.of_jobs[position], :root(tree))
  proved require @has_parts(lists, range),
    @are_ready(reports, range, turn, turn),
    out.size == sum.size

  claim out == sum

  proof inputs_are_earlier(self, position)
  leaves = tree.leaves.map(leaf => ids_of(leaf, lists, reports))
  proof leaves_add_up(self, position, tree, leaves, range)
  adding.add(tree.nodes, leaves, edit out)
  proof model.same_counts_are_equal(out, sum)
}

// Does a job that's in no tree.
fn Program.merge_alone(
  self,
  position: ProofOnly<Size>,
  job: Job,
  lists: [[Id]],
  edit reports: [Report],
  range: ProofOnly<Range>,
) -> Report {
  spec turn = @order.turns[position]

  proved require position < @jobs.size,
    identical(job, @jobs[position]),
    @roles.of_jobs[position] is :alone
  proved require @has_parts(lists, range), @are_ready(reports, range, turn, turn)

  claim result.is_of(job, @repeats, range)
  claim result.ids == range.of(job.ids(@repeats))
    and result.excess == range.of(job.excess(@repeats))
  claim @are_ready(reports, range, turn, turn + 1)

  // The report counts all the entries for the method that was used.
  claim any methods.merge(used, _, a, b) returned _ {
    result.network_lead == if used is :network { a.size + b.size } else { -a.size - b.size }
  }

  // They're counted for a network if one really ran, and only then.
  claim (result.network_lead > 0) == networks.have_run()

  // in_place.stet reports this without looking.
  claim if job.is_exact { networks.merge never called }

  proof {
    job_within(self, position, range)
    users_are_later(@repeats, @given, @jobs)
  }

  (left, right) = (ids_of(job.left, lists, reports), ids_of(job.right, lists, reports))
  prove left == range.of(job.left.ids) and right == range.of(job.right.ids)

  // If a network suited a sum of given lists, it would be in a tree.
  method: Method = if job.is_exact { :skipping } else { methods.choose(left.size, right.size) }
  network_lead = lead(left.size + right.size, method)
  Merged { ids, excess } =
    methods.merge(method, Rule { operator: job.operator, repeats: @repeats }, left, right)
  release(job.left, edit reports)
  release(job.right, edit reports)
  (size, excess_size) = (ids.size, excess.size)
  Report { ids, size, excess, excess_size, network_lead }
}

// The sizes of a job's two lists in a slice, once the jobs before it have their reports.
pub fn Program.input_sizes(self, position: Size, lists: [[Id]], reports: [Report]) -> (Size, Size) {
  proved require position < @jobs.size, position <= reports.size, lists.size == @given.size

  job = @jobs[position]
  (size_at(job.left, lists, reports), size_at(job.right, lists, reports))
}

// The size of a sum.
inline fn size_of(job: Job, lists: [[Id]], reports: [Report]) -> Size {
  size_at(job.left, lists, reports) + size_at(job.right, lists, reports)
}

inline fn size_at(operand: Operand, lists: [[Id]], reports: [Report]) -> Size {
  match operand.place {
    :given(list) => lists[list].size
    :result_of(job) => reports[job].size
  }
}

inline fn ids_of(operand: Operand, lists: [[Id]], reports: [Report]) -> [Id] {
  match operand.place {
    :given(list) => lists[list]
    :result_of(job) => reports[job].ids
  }
}

inline fn release(operand: Operand, edit reports: [Report]) {
  if operand.place is :result_of(job) { reports[job].ids = [] }
}
