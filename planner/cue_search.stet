// Finds the best path for an overlay that has cues.
//
// It can only move between cues, so the search takes them in turn, however fine the clock is. The
// best path up to a cue ends with a stay, which follows the best path up to that stay's first cue.
// Each later cue adds the same to any stay in one position, so a position only needs to remember
// the best start that it has been offered.

import ./geometry { Tick }
import ./moves { MoveCost }
import ./score { Score }

// Cues are given by index, and a run of them leaves out its `end`, as a span does.
pub data CueProblem {
  // When each cue starts, and then when the last one ends.
  times: List<Tick>,
  min_hold: Int,
  // The cost of a move after each cue but the last.
  move_costs: List<MoveCost>,
  // For each position, what all the cues before each of `times` would score there.
  totals: List<List<Score>>,
}

// A position for each cue.
pub data CueRoute { positions: List<Size>, score: Score }

// The last stay of a path, with the score of the whole path.
data Stay { position: Size, start: Size, score: Score }

// Returns the path with the lowest score. Of paths that tie, it prefers the first position and then
// the latest start for the last stay, and so on backward.
pub fn best_route(problem: CueProblem) -> CueRoute {
  bests = find_bests(problem)
  CueRoute { positions: trace_back(bests), score: bests[bests.size - 1].score }
}

// Finds the best path up to each of the problem's times.
fn find_bests(problem: CueProblem) -> List<Stay> {
  CueProblem { times, min_hold, totals, .. } = problem
  var bests: List<Stay> = [Stay { position: 0, start: 0, score: Score {} }]
  var starts = List.filled<Size>(totals.size, 0), next: Size = 1
  for end in 1..times.size {
    // A move needs enough time both after it and before it.
    while next < end and times[end] - times[next] >= min_hold {
      if times[next] - times[0] >= min_hold { offer_start(problem, bests, next, edit starts) }
      next += 1
    }

    bests.push(best_stay(problem, bests, starts, end))
  }

  bests
}

// The later start wins a tie, so that an overlay doesn't move before it has to.
fn offer_start(problem: CueProblem, bests: [Stay], offered: Size, edit starts: List<Size>) {
  for position, edit start in starts {
    kept = score_of_stay(problem, bests, position, start, offered)
    if score_of_stay(problem, bests, position, offered, offered) <= kept { start = offered }
  }
}

fn best_stay(problem: CueProblem, bests: [Stay], starts: [Size], end: Int) -> Stay {
  stays = List.filled_by(starts.size, position => Stay {
    position,
    start: starts[position],
    score: score_of_stay(problem, bests, position, starts[position], end),
  })

  stays.min_by(stay => stay.score) else panic("there's a position")
}

// Returns the score of the best path that ends with this stay.
fn score_of_stay(problem: CueProblem, bests: [Stay], position: Int, start: Int, end: Int) -> Score {
  charged = problem.totals[position][end].minus(problem.totals[position][start])
  if start == 0 { return charged }
  bests[start].score.plus(Score { cost: problem.move_costs[start - 1], moves: 1 }).plus(charged)
}

fn trace_back(bests: [Stay]) -> List<Size> {
  var positions = List.filled<Size>(bests.size - 1, 0), stay = bests[bests.size - 1]
  for cue in reverse 0..positions.size {
    positions[cue] = stay.position
    if cue == stay.start { stay = bests[cue] }
  }

  positions
}
