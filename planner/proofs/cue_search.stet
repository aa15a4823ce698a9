// Why no path through the cues beats the one that's traced back, and why the numbers fit.

part of cue_search

// The score of the path that takes the best way to `start`, and then stays in this position.
spec fn score_with(
  problem: CueProblem,
  bests: [Stay],
  position: Int,
  start: Int,
  end: Int,
) -> Total {
  offset(problem, bests, position, start).plus(problem.total_before(position, end))
}

// How much more that path scores than the position's total, wherever it ends.
spec fn offset(problem: CueProblem, bests: [Stay], position: Int, start: Int) -> Total {
  before = if 0 < start < bests.size { bests[start].score.exact() } else { Total {} }
  before.plus(problem.move_before(start)).minus(problem.total_before(position, start))
}

// No other start before `limit` is better for this position.
spec fn is_best_start(
  problem: CueProblem,
  bests: [Stay],
  position: Int,
  start: Int,
  limit: Int,
) -> Bool {
  0 <= start < limit and problem.can_begin(start) and every other in 0..limit {
    if problem.can_begin(other) {
      offset(problem, bests, position, start).is_at_most(offset(problem, bests, position, other))
    }
  }
}

spec fn are_best_starts(problem: CueProblem, bests: [Stay], starts: [Size], limit: Int) -> Bool {
  starts.size == problem.totals.size and every position in 0..starts.size {
    is_best_start(problem, bests, position, starts[position], limit)
  }
}

// It's the best of the stays that have these starts, and that end just after `bests` do.
spec fn is_lowest(problem: CueProblem, bests: [Stay], starts: [Size], stay: Stay) -> Bool {
  stay.position < starts.size
    and stay.start == starts[stay.position]
    and stay.score.exact() == score_with(problem, bests, stay.position, stay.start, bests.size)
    and every position in 0..starts.size {
      stay.score.exact()
        .is_at_most(score_with(problem, bests, position, starts[position], bests.size))
    }
}

// It's the best of all the stays that can stop at `end`.
spec fn is_best(problem: CueProblem, bests: [Stay], stay: Stay, end: Int) -> Bool {
  stay.position < problem.totals.size
    and problem.can_stay(stay.start, end)
    and stay.score.exact() == score_with(problem, bests, stay.position, stay.start, end)
    and every position in 0..problem.totals.size {
      every start in 0..end {
        if problem.can_stay(start, end) {
          stay.score.exact().is_at_most(score_with(problem, bests, position, start, end))
        }
      }
    }
}

spec fn are_bests(problem: CueProblem, bests: [Stay]) -> Bool {
  every end in 1..bests.size { is_best(problem, bests, bests[end], end) }
}

// It's no more than a move, a broken pin and the highest rate on every tick would add up to by this
// cue.
spec fn is_possible(problem: CueProblem, score: Total, end: Int) -> Bool {
  ticks = problem.time(end) - problem.time(0)
  0 <= score.penalty <= (pin_penalty + 1) * ticks
    and 0 <= score.moves <= ticks
    and 0 <= score.cost <= (max_rate + max_int) * ticks
}

spec fn are_small(problem: CueProblem, bests: [Stay]) -> Bool {
  every end in 0..bests.size { is_possible(problem, bests[end].score.exact(), end) }
}

// Where the best path up to `end` has this cue.
spec fn position_of(bests: [Stay], end: Int, cue: Int) -> Int {
  decreases end

  if not (0 <= end < bests.size and bests[end].start < end) { return 0 }
  if cue >= bests[end].start {
    bests[end].position
  } else {
    position_of(bests, bests[end].start, cue)
  }
}

spec fn is_traced(bests: [Stay], positions: [Size], end: Int) -> Bool {
  end <= positions.size and every cue in 0..end { positions[cue] == position_of(bests, end, cue) }
}

// The first cue of the stay that has this one.
spec fn stay_start(positions: [Size], cue: Int) -> Int {
  require 0 <= cue < positions.size
  claim 0 <= result <= cue and (result == 0 or is_move(positions, result))
  claim every each in result..=cue { positions[each] == positions[cue] }
  decreases cue

  if cue == 0 or is_move(positions, cue) { cue } else { stay_start(positions, cue - 1) }
}

proof fn total_grows_slowly(problem: CueProblem, position: Int, start: Int, end: Int) {
  require problem.is_steady(), 0 <= position < problem.totals.size
  require 0 <= start <= end <= problem.count()
  claim cue_problem.is_chargeable(
    problem.charged(position, start, end),
    problem.time(end) - problem.time(start),
  )
  decreases end - start

  if start < end { total_grows_slowly(problem, position, start, end - 1) }
}

proof fn bests_are_extended(
  problem: CueProblem,
  bests: [Stay],
  starts: [Size],
  next: Int,
  stay: Stay,
) {
  spec end = bests.size

  require 1 <= next <= end, are_bests(problem, bests), are_best_starts(problem, bests, starts, next)
  require is_lowest(problem, bests, starts, stay)
  require every start in 0..end {
    problem.can_stay(start, end) == (start < next and problem.can_begin(start))
  }

  claim are_bests(problem, bests + [stay])
    and are_best_starts(problem, bests + [stay], starts, next)

  prove is_best(problem, bests, stay, end)
  prove every position in 0..problem.totals.size {
    every start in 0..end {
      offset(problem, bests + [stay], position, start) == offset(problem, bests, position, start)
    }
  }
}

proof fn stay_adds_up(problem: CueProblem, positions: [Size], start: Int, end: Int) {
  require 0 <= start < end <= positions.size
  require every cue in start..end { positions[cue] == positions[start] }

  spec move = if is_move(positions, start) { problem.move_before(start) } else { Total {} }
  claim problem.score_until(positions, end)
    == problem.score_until(positions, start)
      .plus(move)
      .plus(problem.charged(positions[start], start, end))

  decreases end - start

  if start < end - 1 { stay_adds_up(problem, positions, start, end - 1) }
}

proof fn no_path_beats_best(problem: CueProblem, bests: [Stay], positions: [Size], end: Int) {
  require bests.size == problem.times.size, are_bests(problem, bests), problem.is_path(positions)
  require end == problem.count() or is_move(positions, end)
  claim bests[end].score.exact().is_at_most(problem.score_until(positions, end))
  decreases end

  start = stay_start(positions, end - 1)
  if start > 0 { no_path_beats_best(problem, bests, positions, start) }
  stay_adds_up(problem, positions, start, end)
}

proof fn traced_path_is_best(problem: CueProblem, bests: [Stay], positions: [Size], end: Int) {
  require problem.is_steady(), bests.size == problem.times.size, are_bests(problem, bests)
  require 1 <= end <= positions.size == problem.count(), is_traced(bests, positions, end)
  claim every cue in 0..end { positions[cue] < problem.totals.size }
  claim problem.holds_until(positions, end)
  claim problem.score_until(positions, end).is_at_most(bests[end].score.exact())
  decreases end

  start = bests[end].start
  if start > 0 { traced_path_is_best(problem, bests, positions, start) }
  stay_adds_up(problem, positions, start, end)
}
