// Does a request's merges, and reports on each.
//
// A large request is cut into slices, and all its jobs are done on one slice before the next. So
// what one job makes is still in the cache for the job that uses it, and cores can share the
// slices.

part proofs/running

import parallel
import ../merging/adding
import ../merging/cuts { bound }
import ../merging/methods { Method }
import ../merging/model
import ../merging/networks
import ../merging/room { Keeper }
import ../merging/rules { Id, Merged, Repeats, Rule }
import ./changes { Change }
import ./gathering { Gathering }
import ./load
import ./merger {
  Job, Merger, Operand, are_jobs, has_entries_below, has_every_entry, is_one_sum, user,
  users_are_later,
}
import ./ordering { Order }
import ./slicing { SliceSize, Slices }
import ./sums { Roles, Tree }

// A slice of this many entries, and what's made from it, fit in a core's own cache.
pub const usual_slice_size = 1 << 17

// A request with many lists gets larger slices, since each merge has a fixed cost too.
const lists_per_usual_slice = 1024

// This many slices' results are held before they're gathered.
const slices_per_round = 32

// What a job did, on one slice or on several.
pub data Report {
  size: Size = 0,
  excess: List<Id> = [],
  excess_size: Size = 0,
  // How many more of the two lists' entries went through a network than through skipping searches.
  network_lead: Int = 0,
}

// Each slice chooses by its own sizes, so this is the method that took most of the entries.
pub fn Report.method(self) -> Method {
  if @network_lead > 0 { :network } else { :skipping }
}

// What's wanted of the last job. A comparison's two lists have a repeat for each count, and may be
// far longer than its changes, so each slice's are tallied and dropped.
pub type Wanted = lists | changes

// There's a report for each job.
pub data Results { reports: List<Report>, ids: List<Id> = [], changes: List<Change> = [] }

// Each job's report has the sizes and the excess of its two-pointer merge, and the last its result,
// unless the changes stand for that job's lists.
pub spec fn Results.are_of(self, repeats: Repeats, jobs: [Job], wanted: Wanted) -> Bool {
  last = jobs.size - 1
  @reports.size == jobs.size > 0
    and (every j, job in jobs {
      @reports[j].size == job.ids(repeats).size
        and @reports[j].excess_size == job.excess(repeats).size
        and ((j == last and wanted is :changes) or @reports[j].excess == job.excess(repeats))
    })
    and match wanted {
      :lists => @ids == jobs[last].ids(repeats)
      :changes => changes.are_changes(@changes, jobs[last].ids(repeats), jobs[last].excess(repeats))
    }
}

// The slices so far. Each job's excess only goes into its report at the end.
type Gathered {
  ids: Gathering<Id>,
  changes: Gathering<Change>,
  reports: List<Report>,
  excesses: List<Gathering<Id>>,
}

// The work on one slice. Each job's result is held until the job that reads it is done.
type Work { reports: List<Report>, held: List<List<Id>> }

// A request's jobs, ready to be run on any slice of the `given` lists.
type Program {
  repeats: Repeats,
  jobs: [Job],
  wanted: Wanted,
  roles: Roles,
  order: Order,
  given: ProofOnly<List<List<Id>>>,
}
  claim @jobs.size > 0 and model.are_ascending(@given) and are_jobs(@repeats, @given, @jobs)
  claim @roles.suit(@repeats, @given, @jobs) and @order.suits(@jobs)
  claim if @wanted is :changes { @jobs[@jobs.size - 1].operator is :comparison }

pub fn run(merger: Merger, wanted: Wanted, slice_size: SliceSize) -> Results {
  require merger.jobs.size > 0

  proved require merger.free.size == 1
  proved require if wanted is :changes { merger.jobs[merger.jobs.size - 1].operator is :comparison }

  claim result.are_of(merger.repeats, merger.jobs, wanted)

  program = Program {
    repeats: merger.repeats,
    jobs: merger.jobs,
    wanted,
    roles: sums.roles(merger),
    order: ordering.depth_first(merger),
    given: proof_only(merger.lists),
  }

  scaled_size = max(i128(slice_size), i128(slice_size) * merger.lists.size / lists_per_usual_slice)
  if merger.entries <= scaled_size {
    proof all_is_within(program)
    return program.run_slice(merger.lists, :caller, proof_only(everything()))
  }

  bounds = load.of(merger).bounds(Int(scaled_size))
  match program.roles.of_jobs[program.jobs.size - 1] {
    :root(tree) => {
      proof is_one_sum(merger)
      program.add_slices(tree, Slices(merger.lists, bounds))
    }
    :alone | :branch => program.gather_slices(merger.lists, bounds)
  }
}

// If the last job has a tree, the whole request is a sum. Then every size and method is known, and
// each slice can write straight to its place in the answer.
fn Program.add_slices(self, tree: Tree, slices: Slices) -> Results {
  spec last = @jobs.size - 1
  spec sum = @jobs[last].ids(@repeats)

  proved require slices.lists == @given, identical(@roles.of_jobs[last], :root(tree))
  proved require every job in @jobs { job.is_exact }, has_every_entry(sum, @given)

  claim result.are_of(@repeats, @jobs, @wanted)

  bounds = slices.sizes_before()
  proof bounds_are_positions(self, slices, bounds)
  var ids = List.filled(bounds[slices.count], Id(0))
  parallel.parts(edit ids, bounds, (slice, edit place) => {
    invariant ids[..bounds[slice]] == sum[..bounds[slice]]

    @add_slice(tree, slices, slice, edit place)
  })

  var reports = List<Report>()
  reports.reserve_exact(@jobs.size)
  for position, job in @jobs {
    invariant reports.size == position
    invariant every j in 0..position {
      reports[j].size == @jobs[j].ids(@repeats).size
        and reports[j].excess == []
        and reports[j].excess_size == 0
    }

    proof model.sum_has_all(job.left.ids, job.right.ids)
    method: Method = if @roles.of_jobs[position] is :alone { :skipping } else { :network }
    reports.push(sum_report(job.left.size + job.right.size, method))
  }

  Results { reports, ids }
}

fn Program.add_slice(self, tree: Tree, slices: Slices, slice: Int, edit out: [Id]) {
  spec last = @jobs.size - 1
  spec range = range_of(slices.bounds, slice)

  require 0 <= slice < slices.count
  proved require slices.lists == @given, identical(@roles.of_jobs[last], :root(tree))
  proved require out.size == range.of(@jobs[last].ids(@repeats)).size

  claim out == range.of(@jobs[last].ids(@repeats))

  lists = slices.parts(slice)
  work = @run_jobs(lists, @order.jobs.size - 1, proof_only(range))
  @add(proof_only(last), tree, lists, work, edit out, proof_only(range))
}

fn Program.gather_slices(self, lists: [[Id]], bounds: [Id]) -> Results {
  proved require lists == @given, model.total_size(lists) <= rules.most_entries
  proved require model.is_ascending(bounds)

  claim result.are_of(@repeats, @jobs, @wanted)

  proof all_is_within(self)
  var gathered = Gathered {
    ids: Gathering(Id(0)),
    changes: Gathering(Change { id: 0, amount: 0 }),
    reports: @jobs.map(_ => Report {}),
    excesses: @jobs.map(_ => Gathering(Id(0))),
  }

  (count, last) = (bounds.size + 1, @jobs[@jobs.size - 1])
  for first in 0..count by slices_per_round {
    invariant @has_gathered(gathered, bound(bounds, first))

    end = min(first + slices_per_round, count)
    for k, results in take @run_round(lists, bounds, first, end) {
      invariant @has_gathered(gathered, bound(bounds, first + k))

      @gather(results, edit gathered, proof_only(range_of(bounds, first + k)))
    }

    proof are_at_most(self, bound(bounds, end))
    gathered.ids.catch_up(end, count, last.most_kept())
    gathered.changes.catch_up(end, count, last.left.size + last.right.size)
    for job, edit excess in gathered.excesses {
      invariant @has_gathered(gathered, bound(bounds, end))

      excess.catch_up(end, count, @jobs[job].right.size)
    }
  }

  var reports = take gathered.reports
  for job, excess in take gathered.excesses { reports[job].excess = excess.finish() }

  Results { reports, ids: (take gathered.ids).finish(), changes: (take gathered.changes).finish() }
}

// Adds a slice's results to those of the slices before it.
fn Program.gather(self, take results: Results, edit gathered: Gathered, range: ProofOnly<Range>) {
  proved require range.start >= 0, @has_run(results, range), @has_gathered(gathered, range.start)

  claim @has_gathered(gathered, range.end)
  claim every job in 0..gathered.reports.size {
    gathered.reports[job].network_lead
      == (old gathered.reports)[job].network_lead + (old results.reports)[job].network_lead
  }

  proof {
    slice_follows(self, range)
    tallies_join(self, gathered.changes.entries(), results.changes, range)
    are_at_most(self, range.end)
  }

  gathered.ids.add(take results.ids)
  gathered.changes.add(take results.changes)
  for job, report in take results.reports {
    edit total = gathered.reports[job]
    total.size += report.size
    total.excess_size += report.excess_size
    total.network_lead += report.network_lead
    gathered.excesses[job].add(take report.excess)
  }
}

// Returns the results of the slices from `first` up to `end`.
fn Program.run_round(self, lists: [[Id]], bounds: [Id], first: Size, end: Size) -> List<Results> {
  require first < end <= bounds.size + 1

  proved require lists == @given, model.total_size(lists) <= rules.most_entries
  proved require model.is_ascending(bounds)

  claim result.size == end - first
  claim every k, results in result { @has_run(results, range_of(bounds, first + k)) }

  // The lists are only cut at this round's bounds, since all the cuts in all the uses of a long
  // list could take gigabytes. All that earlier rounds did is then one slice, which is left alone.
  earlier = min(first, 1)
  slices = Slices(lists, bounds[first - earlier..min(end, bounds.size)])
  parallel.filled_by(end - first, k => @run_one_of(slices, earlier + k))
}

fn Program.run_one_of(self, slices: Slices, slice: Int) -> Results {
  spec range = range_of(slices.bounds, slice)

  require 0 <= slice < slices.count
  proved require slices.lists == @given

  claim @has_run(result, range)

  lists = slices.parts(slice)
  if slices.only_id(slice) is some(id) { return @count_repeats(id, lists, proof_only(range)) }
  @run_slice(lists, :round, proof_only(range))
}

// Does a slice whose entries are all `id`. They may be millions, and a merge would take room for
// them all, but the searches that cut the slice have already counted them.
fn Program.count_repeats(self, id: Id, lists: [[Id]], range: ProofOnly<Range>) -> Results {
  proved require @has_parts(lists, range), (range.start, range.end) == (Int(id), id + 1)
  claim @has_run(result, range)

  var reports = List<Report>()
  for position, job in @jobs {
    invariant reports.size == position
      and every k in 0..position { @has_reported(reports[k], k, range) }

    proof job_on_one_id(self, position, id, range)
    rule = Rule { operator: job.operator, repeats: @repeats }
    (left, right) = (size_at(job.left, lists, reports), size_at(job.right, lists, reports))
    (size, excess_size) = (rule.kept(left, right), rule.excess(left, right))
    is_tallied = @wanted is :changes and position == @jobs.size - 1
    excess = if is_tallied { List<Id>() } else { List.filled(excess_size, id) }
    reports.push(Report { size, excess, excess_size, network_lead: lead(left + right, :skipping) })
  }

  proof job_on_one_id(self, @jobs.size - 1, id, range)
  (size, excess_size) = (reports[reports.size - 1].size, reports[reports.size - 1].excess_size)
  if @wanted is :lists { return Results { reports, ids: List.filled(size, id) } }

  amount = size - excess_size
  Results { reports, changes: if amount == 0 { [] } else { [Change { id, amount }] } }
}

// `lists` has the slice's part of each of the merger's lists.
fn Program.run_slice(self, lists: [[Id]], keeper: Keeper, range: ProofOnly<Range>) -> Results {
  proved require @has_parts(lists, range)
  claim @has_run(result, range)

  var work = @run_jobs(lists, @order.jobs.size, range)
  var ids = work.held[@jobs.size - 1].take(), reports = take work.reports
  if @wanted is :changes {
    proof can_tally(self, range)
    tallied = changes.tally(ids, reports[@jobs.size - 1].excess.take())
    return Results { reports, changes: tallied }
  }

  job = @jobs[@jobs.size - 1]
  (left, right) = (size_at(job.left, lists, reports), size_at(job.right, lists, reports))
  room.trim_merged(edit ids, job.operator, left, right, keeper)
  Results { reports, ids }
}

// Does the jobs of the first `turns` turns. The other jobs' reports are blank.
fn Program.run_jobs(self, lists: [[Id]], turns: Size, range: ProofOnly<Range>) -> Work {
  require turns <= @order.jobs.size
  proved require @has_parts(lists, range)

  claim @are_ready(result, range, turns, turns)

  var work = Work {
    reports: List.filled_by(@jobs.size, _ => Report {}),
    held: List.filled_by(@jobs.size, _ => List<Id>()),
  }

  for turn, position in @order.jobs[..turns] {
    invariant @are_ready(work, range, turn, turn)

    proof {
      job_within(self, position, range)
      inputs_are_earlier(self, position)
    }

    job = @jobs[position]
    match @roles.of_jobs[position] {
      :alone => @merge(position, lists, edit work, range)
      :branch => work.reports[position] = sum_report(size_of(job, lists, work.reports), :network)
      :root(tree) => {
        var ids = List.filled(size_of(job, lists, work.reports), Id(0))
        @add(proof_only(position), tree, lists, work, edit ids, range)
        for leaf in tree.leaves {
          invariant @are_ready(work, range, turn, turn + 1)

          work.release(leaf)
        }

        work.reports[position] = sum_report(ids.size, :network)
        work.held[position] = ids
      }
    }
  }

  work
}

// Does the job that's the root of `tree`.
fn Program.add(
  self,
  position: ProofOnly<Size>,
  tree: Tree,
  lists: [[Id]],
  work: Work,
  edit out: [Id],
  range: ProofOnly<Range>,
) {
  spec turn = @order.turns[position]
  spec sum = range.of(@jobs[position].ids(@repeats))

  proved require position < @jobs.size, identical(@roles.of_jobs[position], :root(tree))
  proved require @has_parts(lists, range), @are_ready(work, range, turn, turn), out.size == sum.size

  claim out == sum

  proof inputs_are_earlier(self, position)
  leaves = tree.leaves.map(leaf => work.ids_of(leaf, lists))
  proof leaves_add_up(self, position, tree, leaves, range)
  adding.add(tree.nodes, leaves, edit out)
  proof model.same_counts_are_equal(out, sum)
}

fn Program.merge(self, position: Size, lists: [[Id]], edit work: Work, range: ProofOnly<Range>) {
  spec turn = @order.turns[position]

  proved require position < @jobs.size, @roles.of_jobs[position] is :alone
  proved require @has_parts(lists, range), @are_ready(work, range, turn, turn)

  claim @are_ready(work, range, turn + 1, turn + 1)

  // The report counts all the entries for the method that was used.
  claim any methods.merge(used, _, a, b) returned _ {
    work.reports[position].network_lead
      == if used is :network { a.size + b.size } else { -a.size - b.size }
  }

  // They're counted for a network if one really ran, and only then.
  claim (work.reports[position].network_lead > 0) == networks.have_run()

  // `add_slices` reports this without looking.
  claim if @jobs[position].is_exact { networks.merge never called }

  proof {
    job_within(self, position, range)
    users_are_later(@repeats, @given, @jobs)
  }

  job = @jobs[position]
  (left, right) = (work.ids_of(job.left, lists), work.ids_of(job.right, lists))
  prove left == range.of(job.left.ids) and right == range.of(job.right.ids)

  // If a network suited a sum of given lists, it would be in a tree.
  method: Method = if job.is_exact { :skipping } else { methods.choose(left.size, right.size) }
  network_lead = lead(left.size + right.size, method)
  Merged { ids, excess } =
    methods.merge(method, Rule { operator: job.operator, repeats: @repeats }, left, right)
  work.release(job.left)
  work.release(job.right)
  excess_size = excess.size
  work.reports[position] = Report { size: ids.size, excess, excess_size, network_lead }
  work.held[position] = ids
}

fn sum_report(size: Size, method: Method) -> Report {
  Report { size, network_lead: lead(size, method) }
}

fn lead(entries: Size, method: Method) -> Int {
  if method is :network { entries } else { -entries }
}

// The size of a sum.
inline fn size_of(job: Job, lists: [[Id]], reports: [Report]) -> Size {
  size_at(job.left, lists, reports) + size_at(job.right, lists, reports)
}

inline fn size_at(operand: Operand, lists: [[Id]], reports: [Report]) -> Size {
  match operand.place {
    :given(list) => lists[list].size
    :result_of(job) => reports[job].size
  }
}

inline fn Work.ids_of(self, operand: Operand, lists: [[Id]]) -> [Id] {
  match operand.place {
    :given(list) => lists[list]
    :result_of(job) => @held[job]
  }
}

inline fn Work.release(edit self, operand: Operand) {
  if operand.place is :result_of(job) { @held[job] = [] }
}
