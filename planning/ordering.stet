// Chooses the order that the jobs are done in, so that few of their results are held at once.
//
// The planner lists all of a chain's small merges before those that use them. Here, one side of a
// job is finished before the other is begun, and the side that holds more results goes first, as in
// Sethi and Ullman's way of allocating registers. Then n jobs hold about log2(n) results.

import ./merger { Job, Merger, Operand, is_finished, user, users_are_later }

// The jobs' positions, in turn. For proofs, `turns` says when each job is done.
pub data Order { jobs: List<Size>, turns: ProofOnly<List<Int>> }

// Each job has one turn, which comes before its user's. The last job has the last.
pub spec fn Order.suits(self, jobs: [Job]) -> Bool {
  last = jobs.size - 1
  @turns.size == jobs.size > 0
    and @turns[last] == @jobs.size - 1
    and (every turn, job in @jobs { job < jobs.size and @turns[job] == turn })
    and (every job, turn in @turns { 0 <= turn < @jobs.size and @jobs[turn] == job })
    and every job in 0..last {
      user(jobs, job) < jobs.size and @turns[job] < @turns[user(jobs, job)]
    }
}

pub fn depth_first(merger: Merger) -> Order {
  require merger.jobs.size > 0
  proved require merger.free.size == 1

  claim result.suits(merger.jobs)

  jobs = merger.jobs
  proof {
    users_are_later(merger.repeats, merger.lists, jobs)
    is_finished(merger)
  }

  // Most requests are this small, and have only one order.
  if jobs.size <= 2 {
    return Order {
      jobs: List<Size>.filled_by(jobs.size, job => job),
      turns: proof_only(range_list(0, jobs.size)),
    }
  }

  held = results_held(merger)

  // This goes from the last turn to the first.
  var order = List<Size>(), waiting: List<Size> = [jobs.size - 1]
  order.reserve_exact(jobs.size)
  spec var places = range_list(0, jobs.size).map(_ => -1)
  while waiting.pop() is some(job) {
    invariant are_placed(jobs, order, places) and are_waiting(jobs, waiting, places)
    decreases places.count(place => place < 0)

    spec places = places.with_item_at(job, order.size)
    order.push(job)
    (left, right) = (jobs[job].left, jobs[job].right)
    (first, second) = if held_by(left, held) >= held_by(right, held) {
      (left, right)
    } else {
      (right, left)
    }

    if first.place is :result_of(earlier) { waiting.push(earlier) }
    if second.place is :result_of(earlier) { waiting.push(earlier) }
  }

  proof all_are_placed(jobs, places, 0)
  order.reverse()
  spec turns = places.map(place => order.size - 1 - place)
  Order { jobs: order, turns: proof_only(turns) }
}

// For each job, the most results that wait at once until it's done, counting its own.
fn results_held(merger: Merger) -> List<Size> {
  claim result.size == merger.jobs.size

  var held = List<Size>()
  held.reserve_exact(merger.jobs.size)
  for position, job in merger.jobs {
    invariant held.size == position and every count in held { count <= position }

    (left, right) = (held_by(job.left, held), held_by(job.right, held))
    held.push(if left == right { left + 1 } else { max(left, right) })
  }

  held
}

inline fn held_by(operand: Operand, held: [Size]) -> Size {
  if operand.place is :result_of(job) { held[job] } else { 0 }
}

// `places` says where each job is in `order`, or else -1. A job is only placed after its user.
spec fn are_placed(jobs: [Job], order: [Size], places: [Int]) -> Bool {
  last = jobs.size - 1
  places.size == jobs.size > 0
    and places[last] == min(order.size - 1, 0)
    and (every place, job in order { job < jobs.size and places[job] == place })
    and (every job, place in places { place < 0 or (place < order.size and order[place] == job) })
    and every job in 0..last {
      job < user(jobs, job) < jobs.size
        and (places[job] < 0 or 0 <= places[user(jobs, job)] < places[job])
    }
}

// A job is due from when its user is placed until it is.
spec fn is_due(jobs: [Job], places: [Int], job: Int) -> Bool {
  places[job] < 0 and (places.get(user(jobs, job)) else 0) >= 0
}

spec fn are_waiting(jobs: [Job], waiting: [Size], places: [Int]) -> Bool {
  (every job in waiting { job < jobs.size })
    and every job in 0..jobs.size { waiting.count_of(job) == Int(is_due(jobs, places, job)) }
}

// Each job's user is later, so by induction it has been placed, and the job would be due.
proof fn all_are_placed(jobs: [Job], places: [Int], first: Int) {
  require places.size == jobs.size, 0 <= first <= jobs.size
  require every job in 0..jobs.size { job < user(jobs, job) and not is_due(jobs, places, job) }
  decreases jobs.size - first

  claim every job in first..jobs.size { places[job] >= 0 }

  if first < jobs.size { all_are_placed(jobs, places, first + 1) }
}
