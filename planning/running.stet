// Does a request's merges, and reports on each.
//
// A large request is cut into slices, and all its jobs are done on one slice before the next. So
// what one job makes is still in the cache for the job that uses it, and cores can share the
// slices.

part proofs/running

import parallel
import ../merging/adding
import ../merging/methods { Method }
import ../merging/model
import ../merging/networks
import ../merging/rules { Id, Merged, Repeats, Rule }
import ../merging/spare_room
import ./gathering { Gathering }
import ./load
import ./merger {
  Job, Merger, Operand, are_jobs, has_entries_below, has_every_entry, is_one_sum, user,
  users_are_later,
}
import ./ordering { Order }
import ./slicing { SliceSize, Slices, bound }
import ./sums { Roles, Tree }

// A slice of this many entries, and what's made from it, fit in a core's own cache.
pub const usual_slice_size = 1 << 17

// A request with many lists gets larger slices, since each merge has a fixed cost too.
const lists_per_usual_slice = 1024

// This many slices' results are held before they're gathered.
const slices_per_round = 32

pub data Report {
  // Once a later job has used these, only their `size` is left.
  ids: List<Id>,
  size: Size,
  excess: List<Id>,
  // How many more of the two lists' entries went through a network than through skipping searches.
  network_lead: Int,
}

// Each slice chooses by its own sizes, so this is the method that took most of the entries.
pub fn Report.method(self) -> Method {
  if @network_lead > 0 { :network } else { :skipping }
}

// Each job's report has the size and the excess of its two-pointer merge, and the last its result.
pub spec fn are_reports(reports: [Report], repeats: Repeats, jobs: [Job]) -> Bool {
  reports.size == jobs.size > 0
    and reports[jobs.size - 1].ids == jobs[jobs.size - 1].ids(repeats)
    and every j, job in jobs {
      reports[j].size == job.ids(repeats).size and reports[j].excess == job.excess(repeats)
    }
}

// A job's reports on the slices so far.
type Total { size: Size = 0, excess: Gathering, network_lead: Int = 0 }

// A request's jobs, ready to be run on any slice of the `given` lists.
type Program {
  repeats: Repeats,
  jobs: [Job],
  roles: Roles,
  order: Order,
  given: ProofOnly<List<List<Id>>>,
}
  claim @jobs.size > 0 and model.are_ascending(@given) and are_jobs(@repeats, @given, @jobs)
  claim @roles.suit(@repeats, @given, @jobs) and @order.suits(@jobs)

pub fn run(merger: Merger, slice_size: SliceSize) -> List<Report> {
  require merger.jobs.size > 0
  proved require merger.free.size == 1

  claim are_reports(result, merger.repeats, merger.jobs)

  program = Program {
    repeats: merger.repeats,
    jobs: merger.jobs,
    roles: sums.roles(merger),
    order: ordering.depth_first(merger),
    given: proof_only(merger.lists),
  }

  scaled_size = max(i128(slice_size), i128(slice_size) * merger.lists.size / lists_per_usual_slice)
  if merger.entries <= scaled_size {
    proof all_is_within(program)
    return program.run_slice(merger.lists, proof_only(everything()))
  }

  bounds = load.of(merger).bounds(Int(scaled_size))
  match program.roles.of_jobs[program.jobs.size - 1] {
    :root(tree) => {
      proof is_one_sum(merger)
      program.add_slices(tree, Slices(merger.lists, bounds))
    }
    :alone | :branch => program.gather_slices(merger.lists, bounds)
  }
}

// If the last job has a tree, the whole request is a sum. Then every size and method is known, and
// each slice can write straight to its place in the answer.
fn Program.add_slices(self, tree: Tree, slices: Slices) -> List<Report> {
  spec last = @jobs.size - 1
  spec sum = @jobs[last].ids(@repeats)

  proved require slices.lists == @given, identical(@roles.of_jobs[last], :root(tree))
  proved require every job in @jobs { job.is_exact }, has_every_entry(sum, @given)

  claim are_reports(result, @repeats, @jobs)

  bounds = slices.sizes_before()
  proof bounds_are_positions(self, slices, bounds)
  var ids = List.filled(bounds[slices.count], Id(0))
  parallel.parts(edit ids, bounds, (slice, edit place) => {
    invariant ids[..bounds[slice]] == sum[..bounds[slice]]

    @add_slice(tree, slices, slice, edit place)
  })

  var reports = List<Report>()
  reports.reserve_exact(@jobs.size)
  for position, job in @jobs {
    invariant reports.size == position
    invariant every j in 0..position {
      reports[j].size == @jobs[j].ids(@repeats).size and reports[j].excess == []
    }

    proof model.sum_has_all(job.left.ids, job.right.ids)
    method: Method = if @roles.of_jobs[position] is :alone { :skipping } else { :network }
    reports.push(sum_report(job.left.size + job.right.size, method, []))
  }

  reports[reports.size - 1].ids = ids
  reports
}

fn Program.add_slice(self, tree: Tree, slices: Slices, slice: Int, edit out: [Id]) {
  spec last = @jobs.size - 1
  spec range = range_of(slices.bounds, slice)

  require 0 <= slice < slices.count
  proved require slices.lists == @given, identical(@roles.of_jobs[last], :root(tree))
  proved require out.size == range.of(@jobs[last].ids(@repeats)).size

  claim out == range.of(@jobs[last].ids(@repeats))

  lists = slices.parts(slice)
  reports = @run_jobs(lists, @order.jobs.size - 1, proof_only(range))
  @add(proof_only(last), tree, lists, reports, edit out, proof_only(range))
}

fn Program.gather_slices(self, lists: [[Id]], bounds: [Id]) -> List<Report> {
  proved require lists == @given, model.total_size(lists) <= rules.most_entries
  proved require model.is_ascending(bounds)

  claim are_reports(result, @repeats, @jobs)

  proof all_is_within(self)
  var answer = Gathering(), totals = @jobs.map(_ => Total { excess: Gathering() })
  count = bounds.size + 1
  for first in 0..count by slices_per_round {
    invariant @has_gathered(answer, totals, bound(bounds, first))

    end = min(first + slices_per_round, count)
    for k, reports in take @run_round(lists, bounds, first, end) {
      invariant @has_gathered(answer, totals, bound(bounds, first + k))

      @gather(reports, edit answer, edit totals, proof_only(range_of(bounds, first + k)))
    }

    answer.catch_up(end, count, @jobs[@jobs.size - 1].most_kept())
    for job, edit total in totals {
      invariant @has_gathered(answer, totals, bound(bounds, end))

      total.excess.catch_up(end, count, @jobs[job].right.size)
    }
  }

  var reports = List<Report>()
  for job, total in take totals {
    invariant reports.size == job
      and every k in 0..job { reports[k].is_of(@jobs[k], @repeats, everything()) }

    Total { size, excess, network_lead } = take total
    reports.push(Report { ids: [], size, excess: excess.finish(), network_lead })
  }

  reports[reports.size - 1].ids = answer.finish()
  reports
}

// Adds a slice's reports to those of the slices before it.
fn Program.gather(
  self,
  take reports: List<Report>,
  edit answer: Gathering,
  edit totals: [Total],
  range: ProofOnly<Range>,
) {
  proved require @has_run(reports, range), @has_gathered(answer, totals, range.start)

  claim @has_gathered(answer, totals, range.end)
  claim every job in 0..totals.size {
    totals[job].network_lead == (old totals)[job].network_lead + (old reports)[job].network_lead
  }

  proof slice_follows(self, range)
  var slice = reports
  answer.add(slice[slice.size - 1].ids.take())
  spec ran = slice
  for job, edit report in slice {
    invariant every k in job..slice.size {
      identical(slice[k], ran[k]) and identical(totals[k], (old totals)[k])
    }

    invariant every k in 0..job {
      totals[k].is_of(@jobs[k], @repeats, range.end)
        and totals[k].network_lead == (old totals)[k].network_lead + ran[k].network_lead
    }

    totals[job].size += report.size
    totals[job].excess.add(report.excess.take())
    totals[job].network_lead += report.network_lead
  }
}

// Returns the reports on the slices from `first` up to `end`.
fn Program.run_round(
  self,
  lists: [[Id]],
  bounds: [Id],
  first: Size,
  end: Size,
) -> List<List<Report>> {
  require first < end <= bounds.size + 1

  proved require lists == @given, model.total_size(lists) <= rules.most_entries
  proved require model.is_ascending(bounds)

  claim result.size == end - first
  claim every k, reports in result { @has_run(reports, range_of(bounds, first + k)) }

  // The lists are only cut at this round's bounds, since all the cuts in all the uses of a long
  // list could take gigabytes. All that earlier rounds did is then one slice, which is left alone.
  earlier = min(first, 1)
  slices = Slices(lists, bounds[first - earlier..min(end, bounds.size)])
  parallel.filled_by(end - first, k => @run_one_of(slices, earlier + k))
}

fn Program.run_one_of(self, slices: Slices, slice: Int) -> List<Report> {
  spec range = range_of(slices.bounds, slice)

  require 0 <= slice < slices.count
  proved require slices.lists == @given

  claim @has_run(result, range)

  lists = slices.parts(slice)
  if slices.only_id(slice) is some(id) { return @count_repeats(id, lists, proof_only(range)) }

  var reports = @run_slice(lists, proof_only(range))

  // A whole round's results wait to be gathered, and their unused room would add up.
  job = @jobs[@jobs.size - 1]
  room = rules.most_kept(
    job.operator,
    size_at(job.left, lists, reports),
    size_at(job.right, lists, reports),
  )
  edit ids = reports[reports.size - 1].ids
  if 2 * ids.size < room { ids.shrink_to_fit() }
  reports
}

// Does a slice whose entries are all `id`. They may be millions, and a merge would take room for
// them all, but the searches that cut the slice have already counted them.
fn Program.count_repeats(self, id: Id, lists: [[Id]], range: ProofOnly<Range>) -> List<Report> {
  proved require @has_parts(lists, range), (range.start, range.end) == (Int(id), id + 1)
  claim @has_run(result, range)

  var reports = List<Report>()
  for job in @jobs {
    rule = Rule { operator: job.operator, repeats: @repeats }
    (left, right) = (size_at(job.left, lists, reports), size_at(job.right, lists, reports))
    reports.push(Report {
      ids: [],
      size: rule.kept(left, right),
      excess: List.filled(rule.excess(left, right), id),
      network_lead: lead(left + right, :skipping),
    })
  }

  edit last = reports[reports.size - 1]
  last.ids = List.filled(last.size, id)
  reports
}

// `lists` has the slice's part of each of the merger's lists.
fn Program.run_slice(self, lists: [[Id]], range: ProofOnly<Range>) -> List<Report> {
  proved require @has_parts(lists, range)
  claim @has_run(result, range)

  var reports = @run_jobs(lists, @order.jobs.size, range)

  // Otherwise a caller who keeps the few entries left of two long lists keeps all that room too.
  edit last = reports[reports.size - 1]
  spare_room.give_back(edit last.ids, last.network_lead.abs())
  reports
}

// Does the jobs of the first `turns` turns. The other jobs' reports are blank.
fn Program.run_jobs(self, lists: [[Id]], turns: Size, range: ProofOnly<Range>) -> List<Report> {
  require turns <= @order.jobs.size
  proved require @has_parts(lists, range)

  claim @are_ready(result, range, turns, turns)

  var reports =
    List.filled_by(@jobs.size, _ => Report { ids: [], size: 0, excess: [], network_lead: 0 })
  for turn, position in @order.jobs[..turns] {
    invariant @are_ready(reports, range, turn, turn)

    proof {
      job_within(self, position, range)
      inputs_are_earlier(self, position)
    }

    job = @jobs[position]
    report = match @roles.of_jobs[position] {
      :alone => @merge(proof_only(position), job, lists, edit reports, range)
      :branch => sum_report(size_of(job, lists, reports), :network, [])
      :root(tree) => {
        var ids = List.filled(size_of(job, lists, reports), Id(0))
        @add(proof_only(position), tree, lists, reports, edit ids, range)
        for leaf in tree.leaves {
          invariant @are_ready(reports, range, turn, turn + 1)

          release(leaf, edit reports)
        }

        sum_report(ids.size, :network, ids)
      }
    }

    reports[position] = report
  }

  reports
}

// Does the job that's the root of `tree`.
fn Program.add(
  self,
  position: ProofOnly<Size>,
  tree: Tree,
  lists: [[Id]],
  reports: [Report],
  edit out: [Id],
  range: ProofOnly<Range>,
) {
  spec turn = @order.turns[position]
  spec sum = range.of(@jobs[position].ids(@repeats))

  proved require position < @jobs.size, identical(@roles.of_jobs[position], :root(tree))
  proved require @has_parts(lists, range),
    @are_ready(reports, range, turn, turn),
    out.size == sum.size

  claim out == sum

  proof inputs_are_earlier(self, position)
  leaves = tree.leaves.map(leaf => ids_of(leaf, lists, reports))
  proof leaves_add_up(self, position, tree, leaves, range)
  adding.add(tree.nodes, leaves, edit out)
  proof model.same_counts_are_equal(out, sum)
}

fn Program.merge(
  self,
  position: ProofOnly<Size>,
  job: Job,
  lists: [[Id]],
  edit reports: [Report],
  range: ProofOnly<Range>,
) -> Report {
  spec turn = @order.turns[position]

  proved require position < @jobs.size,
    identical(job, @jobs[position]),
    @roles.of_jobs[position] is :alone
  proved require @has_parts(lists, range), @are_ready(reports, range, turn, turn)

  claim result.is_of(job, @repeats, range) and result.ids == range.of(job.ids(@repeats))
  claim @are_ready(reports, range, turn, turn + 1)

  // The report counts all the entries for the method that was used.
  claim any methods.merge(used, _, a, b) returned _ {
    result.network_lead == if used is :network { a.size + b.size } else { -a.size - b.size }
  }

  // They're counted for a network if one really ran, and only then.
  claim (result.network_lead > 0) == networks.have_run()

  // `add_slices` reports this without looking.
  claim if job.is_exact { networks.merge never called }

  proof {
    job_within(self, position, range)
    users_are_later(@repeats, @given, @jobs)
  }

  (left, right) = (ids_of(job.left, lists, reports), ids_of(job.right, lists, reports))
  prove left == range.of(job.left.ids) and right == range.of(job.right.ids)

  // If a network suited a sum of given lists, it would be in a tree.
  method: Method = if job.is_exact { :skipping } else { methods.choose(left.size, right.size) }
  network_lead = lead(left.size + right.size, method)
  Merged { ids, excess } =
    methods.merge(method, Rule { operator: job.operator, repeats: @repeats }, left, right)
  release(job.left, edit reports)
  release(job.right, edit reports)
  size = ids.size
  Report { ids, size, excess, network_lead }
}

fn sum_report(size: Size, method: Method, take ids: List<Id>) -> Report {
  Report { ids, size, excess: [], network_lead: lead(size, method) }
}

fn lead(entries: Size, method: Method) -> Int {
  if method is :network { entries } else { -entries }
}

// The size of a sum.
inline fn size_of(job: Job, lists: [[Id]], reports: [Report]) -> Size {
  size_at(job.left, lists, reports) + size_at(job.right, lists, reports)
}

inline fn size_at(operand: Operand, lists: [[Id]], reports: [Report]) -> Size {
  match operand.place {
    :given(list) => lists[list].size
    :result_of(job) => reports[job].size
  }
}

inline fn ids_of(operand: Operand, lists: [[Id]], reports: [Report]) -> [Id] {
  match operand.place {
    :given(list) => lists[list]
    :result_of(job) => reports[job].ids
  }
}

inline fn release(operand: Operand, edit reports: [Report]) {
  if operand.place is :result_of(job) { reports[job].ids = [] }
}
