// Does a large request that's all one sum, whose last job has a tree. Every size and method is then
// known, so each slice writes straight to its place in the answer.

import parallel
import ../../merging/cuts { bound }
import ../../merging/methods { Method }
import ../../merging/model
import ../../merging/rules { Id }
import ../merger { has_every_entry }
import ../slicing { Slices }
import ../sums { Tree }
import ./items { Results }
import ./program { Program }
import ./ranges { range_of }
import ./reports { Report, of_sum }

pub fn add(program: Program, tree: Tree, slices: Slices) -> Results<Id> {
  spec last = program.jobs.size - 1
  spec sum = program.jobs[last].ids(program.repeats)

  proved require slices.lists == program.given, identical(program.roles.of_jobs[last], :root(tree))
  proved require every job in program.jobs { job.is_exact }, has_every_entry(sum, program.given)

  claim result.are_of(program.repeats, program.jobs)

  starts = slices.sizes_before()
  proof starts_are_places(program, slices, starts)
  var ids = List.filled(starts[slices.count], Id(0))
  parallel.parts(edit ids, starts, (slice, edit place) => {
    // The places so far hold the start of the sum.
    invariant ids[..starts[slice]] == sum[..starts[slice]]

    add_slice(program, tree, slices, slice, edit place)
  })

  var reports = List<Report>()
  reports.reserve_exact(program.jobs.size)
  for position, job in program.jobs {
    invariant reports.size == position
    invariant every j in 0..position {
      reports[j].size == program.jobs[j].ids(program.repeats).size
        and reports[j].excess == []
        and reports[j].excess_size == 0
    }

    proof model.sum_has_all(job.left.ids, job.right.ids)
    method: Method = if program.roles.of_jobs[position] is :alone { :skipping } else { :network }
    reports.push(of_sum(job.left.size + job.right.size, method))
  }

  Results { answer: ids, reports }
}

fn add_slice(program: Program, tree: Tree, slices: Slices, slice: Int, edit out: [Id]) {
  spec last = program.jobs.size - 1
  spec range = range_of(slices.bounds, slice)

  require 0 <= slice < slices.count
  proved require slices.lists == program.given, identical(program.roles.of_jobs[last], :root(tree))
  proved require out.size == range.of(program.jobs[last].ids(program.repeats)).size

  claim out == range.of(program.jobs[last].ids(program.repeats))

  lists = slices.parts(slice)
  reports = program.do_turns(lists, program.order.jobs.size - 1, proof_only(range))
  program.add_tree(proof_only(last), tree, lists, reports, edit out, proof_only(range))
}

// In a sum of all the lists, a slice's place is after all the entries of the slices before it.
proof fn starts_are_places(program: Program, slices: Slices, starts: [Int]) {
  spec sum = program.jobs[program.jobs.size - 1].ids(program.repeats)

  require has_every_entry(sum, slices.lists), starts.size == slices.count + 1
  require every slice in 0..starts.size {
    starts[slice] == model.size_below(slices.lists, bound(slices.bounds, slice))
  }

  claim starts[0] == 0 and starts[slices.count] == sum.size
  claim every slice in 1..starts.size {
    0 <= starts[slice - 1] <= starts[slice] <= sum.size
      and range_of(slices.bounds, slice - 1).of(sum) == sum[starts[slice - 1]..starts[slice]]
  }
}
