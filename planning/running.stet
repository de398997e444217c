// Does a request's merges, and reports on each.
//
// A large request is cut into slices, and all its jobs are done on one slice before the next. So
// what one job makes is still in the cache for the job that uses it, and cores can share the
// slices.

part proofs/running

import parallel
import ../merging/adding
import ../merging/cuts { bound }
import ../merging/methods { Method }
import ../merging/model
import ../merging/networks
import ../merging/room { Keeper }
import ../merging/rules { Id, Merged, Repeats, Rule }
import ./changes { Change }
import ./gathering { Gathering }
import ./load
import ./merger {
  Job, Merger, Operand, are_jobs, has_entries_below, has_every_entry, is_one_sum, user,
  users_are_later,
}
import ./ordering { Order }
import ./slicing { SliceSize, Slices }
import ./sums { Roles, Tree }

// A slice of this many entries, and what's made from it, fit in a core's own cache.
pub const usual_slice_size = 1 << 17

// A request with many lists gets larger slices, since each merge has a fixed cost too.
const lists_per_usual_slice = 1024

// This many slices' results are held before they're gathered.
const slices_per_round = 32

// What a job did, on one slice or on several.
pub data Report {
  size: Size = 0,
  excess: List<Id> = [],
  excess_size: Size = 0,
  // How many more of the two lists' entries went through a network than through skipping searches.
  network_lead: Int = 0,
}

// Each slice chooses by its own sizes, so this is the method that took most of the entries.
pub fn Report.method(self) -> Method {
  if @network_lead > 0 { :network } else { :skipping }
}

// The answer comes of the last job, and there's a report for each job.
pub data Results<T: Item> { answer: List<T>, reports: List<Report> }

// Each job's report has the sizes and the excess of its two-pointer merge, and the answer stands
// for the last one.
pub spec fn Results.are_of(self, repeats: Repeats, jobs: [Job]) -> Bool {
  last = jobs.size - 1
  have_sizes(@reports, repeats, jobs)
    and T.stand_for(@answer, jobs[last].ids(repeats), jobs[last].excess(repeats))
    and every j, report in @reports { report.excess == listed_excess<T>(repeats, jobs, j) }
}

pub spec fn have_sizes(reports: [Report], repeats: Repeats, jobs: [Job]) -> Bool {
  reports.size == jobs.size > 0 and every j, job in jobs {
    reports[j].size == job.ids(repeats).size and reports[j].excess_size == job.excess(repeats).size
  }
}

// What an answer is a list of.
pub trait Item: Plain + Equal {
  // What unused room holds.
  const blank: Self

  // The items are the answer, if the last job's merge has this result and excess.
  spec stand_for(items: [Self], ids: [Id], excess: [Id]) -> Bool

  // What's then left in the last job's report of that excess.
  spec excess_left(excess: [Id]) -> [Id]

  // The most items that the answer could have, if this is the last job.
  most_from(last: Job) -> Size

  // Merges a slice, for one piece of a large answer.
  merge_piece(program: Program, lists: [[Id]], range: ProofOnly<Range>) -> Results<Self>

  // The answer for a slice whose entries are all `id`, from the sizes in the last job's report.
  of_run(id: Id, edit last: Report) -> List<Self>
}

// The last job's result is the answer, and its excess is reported like any other job's.
Id is Item {
  blank = 0

  spec fn stand_for(items: [Id], ids: [Id], _excess: [Id]) -> Bool { items == ids }
  spec fn excess_left(excess: [Id]) -> [Id] { excess }

  fn most_from(last: Job) -> Size { last.most_kept() }

  fn merge_piece(program: Program, lists: [[Id]], range: ProofOnly<Range>) -> Results<Id> {
    program.list_slice(lists, :round, range)
  }

  fn of_run(id: Id, edit last: Report) -> List<Id> {
    last.excess = List.filled(last.excess_size, id)
    List.filled(last.size, id)
  }
}

// The last job's result is the gains, and its excess is the losses. Both go into the changes, so it
// leaves no excess to report.
Change is Item {
  blank = Change { id: 0, amount: 0 }

  spec fn stand_for(items: [Change], gains: [Id], losses: [Id]) -> Bool {
    changes.are_changes(items, gains, losses)
  }

  spec fn excess_left(_losses: [Id]) -> [Id] { [] }

  fn most_from(last: Job) -> Size { last.left.size + last.right.size }

  fn merge_piece(program: Program, lists: [[Id]], range: ProofOnly<Range>) -> Results<Change> {
    program.tally_slice(lists, range)
  }

  fn of_run(id: Id, edit last: Report) -> List<Change> {
    amount = last.size - last.excess_size
    if amount == 0 { [] } else { [Change { id, amount }] }
  }
}

// The slices so far. Each job's excess only goes into its report at the end.
type Gathered<T: Item> {
  answer: Gathering<T>,
  reports: List<Report>,
  excesses: List<Gathering<Id>>,
}

// The work on one slice. Each job's result is held until the job that reads it is done.
type Work { reports: List<Report>, held: List<List<Id>> }

// A request's jobs, ready to be run on any slice of the `given` lists.
pub type Program {
  repeats: Repeats,
  jobs: [Job],
  roles: Roles,
  order: Order,
  given: ProofOnly<List<List<Id>>>,
}
  claim @jobs.size > 0 and model.are_ascending(@given) and are_jobs(@repeats, @given, @jobs)
  claim @roles.suit(@repeats, @given, @jobs) and @order.suits(@jobs)

fn Program.new(merger: Merger) -> Program {
  require merger.jobs.size > 0
  proved require merger.free.size == 1

  Program {
    repeats: merger.repeats,
    jobs: merger.jobs,
    roles: sums.roles(merger),
    order: ordering.depth_first(merger),
    given: proof_only(merger.lists),
  }
}

// Does the jobs, for the last one's result.
pub fn list(merger: Merger, slice_size: SliceSize) -> Results<Id> {
  require merger.jobs.size > 0
  proved require merger.free.size == 1

  claim result.are_of(merger.repeats, merger.jobs)

  program = Program(merger)
  bounds = bounds_for(merger, slice_size) else {
    proof all_is_within(program)
    return program.list_slice(merger.lists, :caller, proof_only(everything()))
  }

  match program.roles.of_jobs[program.jobs.size - 1] {
    :root(tree) => {
      proof is_one_sum(merger)
      program.add_slices(tree, Slices(merger.lists, bounds))
    }
    :alone | :branch => program.gather_slices<Id>(merger.lists, bounds)
  }
}

// Does the jobs, for the changes that the last one finds.
pub fn compare(merger: Merger, slice_size: SliceSize) -> Results<Change> {
  require merger.jobs.size > 0
  proved require merger.free.size == 1

  claim result.are_of(merger.repeats, merger.jobs)

  program = Program(merger)
  bounds = bounds_for(merger, slice_size) else {
    proof all_is_within(program)
    return program.tally_slice(merger.lists, proof_only(everything()))
  }

  program.gather_slices<Change>(merger.lists, bounds)
}

// The identifiers at which to cut a request, or none if it's small enough to do whole.
fn bounds_for(merger: Merger, slice_size: SliceSize) -> List<Id>? {
  claim if result is some(bounds) { model.is_ascending(bounds) }

  scaled_size = max(i128(slice_size), i128(slice_size) * merger.lists.size / lists_per_usual_slice)
  if merger.entries <= scaled_size { return none }
  load.of(merger).bounds(Int(scaled_size))
}

// If the last job has a tree, the whole request is a sum. Then every size and method is known, and
// each slice can write straight to its place in the answer.
fn Program.add_slices(self, tree: Tree, slices: Slices) -> Results<Id> {
  spec last = @jobs.size - 1
  spec sum = @jobs[last].ids(@repeats)

  proved require slices.lists == @given, identical(@roles.of_jobs[last], :root(tree))
  proved require every job in @jobs { job.is_exact }, has_every_entry(sum, @given)

  claim result.are_of(@repeats, @jobs)

  bounds = slices.sizes_before()
  proof bounds_are_positions(self, slices, bounds)
  var ids = List.filled(bounds[slices.count], Id(0))
  parallel.parts(edit ids, bounds, (slice, edit place) => {
    invariant ids[..bounds[slice]] == sum[..bounds[slice]]

    @add_slice(tree, slices, slice, edit place)
  })

  var reports = List<Report>()
  reports.reserve_exact(@jobs.size)
  for position, job in @jobs {
    invariant reports.size == position
    invariant every j in 0..position {
      reports[j].size == @jobs[j].ids(@repeats).size
        and reports[j].excess == []
        and reports[j].excess_size == 0
    }

    proof model.sum_has_all(job.left.ids, job.right.ids)
    method: Method = if @roles.of_jobs[position] is :alone { :skipping } else { :network }
    reports.push(sum_report(job.left.size + job.right.size, method))
  }

  Results { answer: ids, reports }
}

fn Program.add_slice(self, tree: Tree, slices: Slices, slice: Int, edit out: [Id]) {
  spec last = @jobs.size - 1
  spec range = range_of(slices.bounds, slice)

  require 0 <= slice < slices.count
  proved require slices.lists == @given, identical(@roles.of_jobs[last], :root(tree))
  proved require out.size == range.of(@jobs[last].ids(@repeats)).size

  claim out == range.of(@jobs[last].ids(@repeats))

  lists = slices.parts(slice)
  work = @run_jobs(lists, @order.jobs.size - 1, proof_only(range))
  @add(proof_only(last), tree, lists, work, edit out, proof_only(range))
}

fn Program.gather_slices<T: Item>(self, lists: [[Id]], bounds: [Id]) -> Results<T> {
  proved require lists == @given, model.total_size(lists) <= rules.most_entries
  proved require model.is_ascending(bounds)

  claim result.are_of(@repeats, @jobs)

  proof all_is_within(self)
  var gathered = Gathered {
    answer: Gathering(T.blank),
    reports: @jobs.map(_ => Report {}),
    excesses: @jobs.map(_ => Gathering(Id(0))),
  }

  (count, last) = (bounds.size + 1, @jobs[@jobs.size - 1])
  for first in 0..count by slices_per_round {
    invariant @has_gathered(gathered, bound(bounds, first))

    end = min(first + slices_per_round, count)
    for k, results in take @run_round<T>(lists, bounds, first, end) {
      invariant @has_gathered(gathered, bound(bounds, first + k))

      @gather(results, edit gathered, proof_only(range_of(bounds, first + k)))
    }

    proof are_at_most(self, bound(bounds, end))
    gathered.answer.catch_up(end, count, T.most_from(last))
    for job, edit excess in gathered.excesses {
      invariant @has_gathered(gathered, bound(bounds, end))

      excess.catch_up(end, count, @jobs[job].right.size)
    }
  }

  var reports = take gathered.reports
  for job, excess in take gathered.excesses { reports[job].excess = excess.finish() }

  Results { answer: (take gathered.answer).finish(), reports }
}

// Adds a slice's results to those of the slices before it.
fn Program.gather<T: Item>(
  self,
  take results: Results<T>,
  edit gathered: Gathered<T>,
  range: ProofOnly<Range>,
) {
  proved require range.start >= 0, @has_run(results, range), @has_gathered(gathered, range.start)

  claim @has_gathered(gathered, range.end)
  claim every job in 0..gathered.reports.size {
    gathered.reports[job].network_lead
      == (old gathered.reports)[job].network_lead + (old results.reports)[job].network_lead
  }

  proof {
    slice_follows(self, range)
    are_at_most(self, range.end)
  }

  gathered.answer.add(take results.answer)
  for job, report in take results.reports {
    edit total = gathered.reports[job]
    total.size += report.size
    total.excess_size += report.excess_size
    total.network_lead += report.network_lead
    gathered.excesses[job].add(take report.excess)
  }
}

// Returns the results of the slices from `first` up to `end`.
fn Program.run_round<T: Item>(
  self,
  lists: [[Id]],
  bounds: [Id],
  first: Size,
  end: Size,
) -> List<Results<T>> {
  require first < end <= bounds.size + 1

  proved require lists == @given, model.total_size(lists) <= rules.most_entries
  proved require model.is_ascending(bounds)

  claim result.size == end - first
  claim every k, results in result { @has_run(results, range_of(bounds, first + k)) }

  // The lists are only cut at this round's bounds, since all the cuts in all the uses of a long
  // list could take gigabytes. All that earlier rounds did is then one slice, which is left alone.
  earlier = min(first, 1)
  slices = Slices(lists, bounds[first - earlier..min(end, bounds.size)])
  parallel.filled_by(end - first, k => @run_one_of<T>(slices, earlier + k))
}

fn Program.run_one_of<T: Item>(self, slices: Slices, slice: Int) -> Results<T> {
  spec range = range_of(slices.bounds, slice)

  require 0 <= slice < slices.count
  proved require slices.lists == @given

  claim @has_run(result, range)

  lists = slices.parts(slice)
  if slices.only_id(slice) is some(id) { return @count_repeats<T>(id, lists, proof_only(range)) }
  T.merge_piece(self, lists, proof_only(range))
}

// Does a slice whose entries are all `id`. They may be millions, and a merge would take room for
// them all, but the searches that cut the slice have already counted them.
fn Program.count_repeats<T: Item>(
  self,
  id: Id,
  lists: [[Id]],
  range: ProofOnly<Range>,
) -> Results<T> {
  proved require @has_parts(lists, range), (range.start, range.end) == (Int(id), id + 1)
  claim @has_run(result, range)

  var reports = List<Report>()
  for position, job in @jobs {
    invariant reports.size == position
      and every k in 0..position { reports[k].is_of(@jobs[k], @repeats, range) }

    proof job_on_one_id(self, position, id, range)
    rule = Rule { operator: job.operator, repeats: @repeats }
    (left, right) = (size_at(job.left, lists, reports), size_at(job.right, lists, reports))
    (size, excess_size) = (rule.kept(left, right), rule.excess(left, right))
    reports.push(Report { size, excess_size, network_lead: lead(left + right, :skipping) })
  }

  last = reports.size - 1
  for edit report in reports[..last] { report.excess = List.filled(report.excess_size, id) }
  answer = T.of_run(id, edit reports[last])
  Results { answer, reports }
}

// `lists` has the slice's part of each of the merger's lists.
fn Program.list_slice(self, lists: [[Id]], keeper: Keeper, range: ProofOnly<Range>) -> Results<Id> {
  proved require @has_parts(lists, range)
  claim @has_run(result, range)

  last = @jobs.size - 1
  var work = @run_jobs(lists, @order.jobs.size, range)
  var answer = work.held[last].take()
  job = @jobs[last]
  (left, right) = (size_at(job.left, lists, work.reports), size_at(job.right, lists, work.reports))
  room.trim_merged(edit answer, job.operator, left, right, keeper)
  Results { answer, reports: take work.reports }
}

// A comparison's two lists have a repeat for each count, and may be far longer than its changes, so
// each slice's are tallied and dropped.
fn Program.tally_slice(self, lists: [[Id]], range: ProofOnly<Range>) -> Results<Change> {
  proved require @has_parts(lists, range)
  claim @has_run(result, range)

  last = @jobs.size - 1
  var work = @run_jobs(lists, @order.jobs.size, range)
  proof can_tally(self, range)
  answer = changes.tally(work.held[last], work.reports[last].excess.take())
  Results { answer, reports: take work.reports }
}

// Does the jobs of the first `turns` turns. The other jobs' reports are blank.
fn Program.run_jobs(self, lists: [[Id]], turns: Size, range: ProofOnly<Range>) -> Work {
  require turns <= @order.jobs.size
  proved require @has_parts(lists, range)

  claim @are_ready(result, range, turns, turns)

  var work = Work {
    reports: List.filled_by(@jobs.size, _ => Report {}),
    held: List.filled_by(@jobs.size, _ => List<Id>()),
  }

  for turn, position in @order.jobs[..turns] {
    invariant @are_ready(work, range, turn, turn)

    proof {
      job_within(self, position, range)
      inputs_are_earlier(self, position)
    }

    job = @jobs[position]
    match @roles.of_jobs[position] {
      :alone => @merge(position, lists, edit work, range)
      :branch => work.reports[position] = sum_report(size_of(job, lists, work.reports), :network)
      :root(tree) => {
        var ids = List.filled(size_of(job, lists, work.reports), Id(0))
        @add(proof_only(position), tree, lists, work, edit ids, range)
        for leaf in tree.leaves {
          invariant @are_ready(work, range, turn, turn + 1)

          work.release(leaf)
        }

        work.reports[position] = sum_report(ids.size, :network)
        work.held[position] = ids
      }
    }
  }

  work
}

// Does the job that's the root of `tree`.
fn Program.add(
  self,
  position: ProofOnly<Size>,
  tree: Tree,
  lists: [[Id]],
  work: Work,
  edit out: [Id],
  range: ProofOnly<Range>,
) {
  spec turn = @order.turns[position]
  spec sum = range.of(@jobs[position].ids(@repeats))

  proved require position < @jobs.size, identical(@roles.of_jobs[position], :root(tree))
  proved require @has_parts(lists, range), @are_ready(work, range, turn, turn), out.size == sum.size

  claim out == sum

  proof inputs_are_earlier(self, position)
  leaves = tree.leaves.map(leaf => work.ids_of(leaf, lists))
  proof leaves_add_up(self, position, tree, leaves, range)
  adding.add(tree.nodes, leaves, edit out)
  proof model.same_counts_are_equal(out, sum)
}

fn Program.merge(self, position: Size, lists: [[Id]], edit work: Work, range: ProofOnly<Range>) {
  spec turn = @order.turns[position]

  proved require position < @jobs.size, @roles.of_jobs[position] is :alone
  proved require @has_parts(lists, range), @are_ready(work, range, turn, turn)

  claim @are_ready(work, range, turn + 1, turn + 1)

  // The report counts all the entries for the method that was used.
  claim any methods.merge(used, _, a, b) returned _ {
    work.reports[position].network_lead
      == if used is :network { a.size + b.size } else { -a.size - b.size }
  }

  // They're counted for a network if one really ran, and only then.
  claim (work.reports[position].network_lead > 0) == networks.have_run()

  // `add_slices` reports this without looking.
  claim if @jobs[position].is_exact { networks.merge never called }

  proof {
    job_within(self, position, range)
    users_are_later(@repeats, @given, @jobs)
  }

  job = @jobs[position]
  (left, right) = (work.ids_of(job.left, lists), work.ids_of(job.right, lists))
  prove left == range.of(job.left.ids) and right == range.of(job.right.ids)

  // If a network suited a sum of given lists, it would be in a tree.
  method: Method = if job.is_exact { :skipping } else { methods.choose(left.size, right.size) }
  network_lead = lead(left.size + right.size, method)
  Merged { ids, excess } =
    methods.merge(method, Rule { operator: job.operator, repeats: @repeats }, left, right)
  work.release(job.left)
  work.release(job.right)
  excess_size = excess.size
  work.reports[position] = Report { size: ids.size, excess, excess_size, network_lead }
  work.held[position] = ids
}

fn sum_report(size: Size, method: Method) -> Report {
  Report { size, network_lead: lead(size, method) }
}

fn lead(entries: Size, method: Method) -> Int {
  if method is :network { entries } else { -entries }
}

// The size of a sum.
inline fn size_of(job: Job, lists: [[Id]], reports: [Report]) -> Size {
  size_at(job.left, lists, reports) + size_at(job.right, lists, reports)
}

inline fn size_at(operand: Operand, lists: [[Id]], reports: [Report]) -> Size {
  match operand.place {
    :given(list) => lists[list].size
    :result_of(job) => reports[job].size
  }
}

inline fn Work.ids_of(self, operand: Operand, lists: [[Id]]) -> [Id] {
  match operand.place {
    :given(list) => lists[list]
    :result_of(job) => @held[job]
  }
}

inline fn Work.release(edit self, operand: Operand) {
  if operand.place is :result_of(job) { @held[job] = [] }
}
