// Chooses how a request's jobs are run: whole, or in slices.
//
// A large request is cut into slices, and all its jobs are done on one slice before the next. So
// what one job makes is still in the cache for the job that uses it, and cores can share the
// slices. The modules in running/ do the work.

import ../merging/model
import ../merging/rules { Id }
import ./changes { Change }
import ./load
import ./merger { Merger, is_one_sum }
import ./running/in_place
import ./running/items { Results }
import ./running/program { Program, all_is_within }
import ./running/ranges { everything }
import ./running/rounds
import ./slicing { SliceSize, Slices }

// A slice of this many entries, and what's made from it, fit in a core's own cache.
pub const usual_slice_size = 1 << 17

// A request with many lists gets larger slices, since each merge has a fixed cost too.
const lists_per_usual_slice = 1024

// Does the jobs, for the last one's result.
pub fn list(merger: Merger, slice_size: SliceSize) -> Results<Id> {
  require merger.jobs.size > 0
  proved require merger.free.size == 1

  claim result.are_of(merger.repeats, merger.jobs)

  program = Program(merger)
  bounds = bounds_for(merger, slice_size) else {
    proof all_is_within(program)
    return items.ids_of_slice(program, merger.lists, :caller, proof_only(everything()))
  }

  match program.roles.of_jobs[program.jobs.size - 1] {
    :root(tree) => {
      proof is_one_sum(merger)
      in_place.add(program, tree, Slices(merger.lists, bounds))
    }
    :alone | :branch => rounds.gather(program, merger.lists, bounds, (running, parts, range) => {
      items.ids_of_slice(running, parts, :round, range)
    })
  }
}

// Does the jobs, for the changes that the last one finds.
pub fn compare(merger: Merger, slice_size: SliceSize) -> Results<Change> {
  require merger.jobs.size > 0
  proved require merger.free.size == 1

  claim result.are_of(merger.repeats, merger.jobs)

  program = Program(merger)
  bounds = bounds_for(merger, slice_size) else {
    proof all_is_within(program)
    return items.changes_of_slice(program, merger.lists, proof_only(everything()))
  }

  rounds.gather(program, merger.lists, bounds, items.changes_of_slice)
}

// The identifiers at which to cut a request, or none if it's small enough to do whole.
fn bounds_for(merger: Merger, slice_size: SliceSize) -> List<Id>? {
  claim if result is some(bounds) { model.is_ascending(bounds) }

  scaled_size = max(i128(slice_size), i128(slice_size) * merger.lists.size / lists_per_usual_slice)
  if merger.entries <= scaled_size { return none }
  load.of(merger).bounds(Int(scaled_size))
}
