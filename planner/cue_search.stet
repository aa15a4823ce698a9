// Finds the best path for an overlay that has cues.
//
// It can only move between cues, so the search takes them in turn, however fine the clock is. The
// best path up to a cue ends with a stay, which follows the best path up to that stay's first cue.
// Each later cue adds the same to any stay in one position, so a position only needs to remember
// the best start that it has been offered.

part proofs/cue_search

import ./cue_problem { CueProblem, is_move }
import ./score { Score, pin_penalty }
import ./tariff { max_rate }
import ./total { Total, max_int }

// A position for each cue.
pub data CueRoute { positions: List<Size>, score: Score }

// It's a path with its true score, and no other path scores less.
pub spec fn is_best_route(problem: CueProblem, route: CueRoute) -> Bool {
  problem.is_path(route.positions)
    and route.score.exact() == problem.score_of(route.positions)
    and every rival: List<Size> {
      if problem.is_path(rival) { route.score.exact().is_at_most(problem.score_of(rival)) }
    }
}

// The last stay of a path, with the score of the whole path.
data Stay { position: Size, start: Size, score: Score }

// Returns the path with the lowest score. Of paths that tie, it prefers the first position and then
// the latest start for the last stay, and so on backward.
pub fn best_route(problem: CueProblem) -> CueRoute {
  proved require problem.is_steady()
  claim never panics
  claim is_best_route(problem, result)

  bests = find_bests(problem)
  positions = trace_back(bests)
  proof traced_path_is_best(problem, bests, positions, problem.count())

  // The traced path scores no more than the best, and no less.
  proof no_path_beats_best(problem, bests, positions, problem.count())

  // What bounds the traced path from below bounds every other path too.
  prove every rival: List<Size> {
    if problem.is_path(rival) {
      bests[bests.size - 1].score.exact().is_at_most(problem.score_of(rival))
    }
  } by {
    // That lemma holds of any path, and not just the traced one.
    no_path_beats_best(problem, bests, rival, problem.count())
  }

  CueRoute { positions, score: bests[bests.size - 1].score }
}

// Finds the best path up to each of the problem's times.
fn find_bests(problem: CueProblem) -> List<Stay> {
  proved require problem.is_steady()
  claim never panics
  claim result.size == problem.times.size and are_bests(problem, result)

  CueProblem { times, min_hold, totals, .. } = problem
  var bests: List<Stay> = [Stay { position: 0, start: 0, score: Score {} }]
  var starts = List.filled<Size>(totals.size, 0), next: Size = 1
  for end in 1..times.size {
    // `bests` has the best path up to each earlier cue.
    invariant bests.size == end and are_bests(problem, bests) and are_small(problem, bests)
    invariant 1 <= next <= end and (next == 1 or times[end - 1] - times[next - 1] >= min_hold)

    // Each position has the best of the starts before `next`.
    invariant are_best_starts(problem, bests, starts, next)

    // A move needs enough time both after it and before it.
    while next < end and times[end] - times[next] >= min_hold {
      if times[next] - times[0] >= min_hold { offer_start(problem, bests, next, edit starts) }
      next += 1
    }

    stay = best_stay(problem, bests, starts, end)
    proof bests_are_extended(problem, bests, starts, next, stay)
    bests.push(stay)
  }

  bests
}

// The later start wins a tie, so that an overlay doesn't move before it has to.
fn offer_start(problem: CueProblem, bests: [Stay], offered: Size, edit starts: List<Size>) {
  proved require problem.is_steady() and are_small(problem, bests)
  proved require offered < bests.size <= problem.count() and problem.can_begin(offered)
  proved require are_best_starts(problem, bests, starts, offered)
  claim never panics
  claim are_best_starts(problem, bests, starts, offered + 1)

  for position, edit start in starts {
    invariant every each in 0..starts.size {
      is_best_start(problem, bests, each, starts[each], offered + Int(each < position))
    }

    kept = score_of_stay(problem, bests, position, start, offered)
    if score_of_stay(problem, bests, position, offered, offered) <= kept { start = offered }
  }
}

fn best_stay(problem: CueProblem, bests: [Stay], starts: [Size], end: Int) -> Stay {
  proved require problem.is_steady() and are_small(problem, bests)
  proved require end == bests.size <= problem.count() and starts.size == problem.totals.size
  proved require every start in starts { start < end }
  claim never panics
  claim is_lowest(problem, bests, starts, result)
    and is_possible(problem, result.score.exact(), end)

  stays = List.filled_by(starts.size, position => Stay {
    position,
    start: starts[position],
    score: score_of_stay(problem, bests, position, starts[position], end),
  })

  stays.min_by(stay => stay.score) else panic("there's a position")
}

// Returns the score of the best path that ends with this stay.
fn score_of_stay(problem: CueProblem, bests: [Stay], position: Int, start: Int, end: Int) -> Score {
  proved require problem.is_steady() and are_small(problem, bests)
  proved require 0 <= position < problem.totals.size
  proved require 0 <= start < bests.size <= problem.count() and start <= end <= problem.count()
  claim never panics
  claim result.exact() == score_with(problem, bests, position, start, end)
  claim if start < end { is_possible(problem, result.exact(), end) }

  proof total_grows_slowly(problem, position, start, end)
  charged = problem.totals[position][end].minus(problem.totals[position][start])
  if start == 0 { return charged }
  bests[start].score.plus(Score { cost: problem.move_costs[start - 1], moves: 1 }).plus(charged)
}

fn trace_back(bests: [Stay]) -> List<Size> {
  spec count = bests.size - 1
  proved require count >= 1 and every end in 1..bests.size { bests[end].start < end }
  claim never panics
  claim result.size == count and is_traced(bests, result, count)

  var positions = List.filled<Size>(bests.size - 1, 0), stay = bests[bests.size - 1]
  spec var end = count
  for cue in reverse 0..positions.size {
    invariant cue <= end <= count and stay == bests[end] and (cue == 0 or stay.start < cue)
    invariant every each in 0..cue {
      position_of(bests, count, each) == position_of(bests, end, each)
    }

    invariant every each in cue..count { positions[each] == position_of(bests, count, each) }

    positions[cue] = stay.position
    if cue == stay.start {
      stay = bests[cue]
      spec end = cue
    }
  }

  positions
}
