// Why jumping from one change to the next gives the scores that `PlainProblem.best` gives tick by
// tick.
//
// A step may be longer than a stay, so its later moves can leave from paths that the same step
// finds. So each part of a step only claims to be right for as long as the score for arriving has
// been, and `step_is_right` shows that this is the whole step.

part of plain_search

spec fn Step.is_within(self, problem: PlainProblem) -> Bool {
  problem.first_end() <= @now < @until <= problem.during.end + 1
}

spec fn Step.is_part_of(self, whole: Step) -> Bool {
  whole.now == @now and @now < @until <= whole.until
}

// This is the score for the move that begins a fresh stay, if that stay is to stop at `end`.
spec fn arrives(problem: PlainProblem, arrival: Line?, end: Int) -> Bool {
  start = end - problem.min_hold
  if arrival is some(moved) {
    start >= problem.first_end() and moved.exact_at(start) == problem.arrival(start)
  } else {
    start < problem.first_end()
  }
}

spec fn arrives_through(problem: PlainProblem, arrival: Line?, now: Int, end: Int) -> Bool {
  every tick in now..=end { arrives(problem, arrival, tick) }
}

// The line has the offset of a fresh stay that stops at `end`.
spec fn is_fresh(problem: PlainProblem, position: Int, offsets: Line, end: Int) -> Bool {
  start = end - problem.min_hold
  start >= problem.first_end() and offsets.exact_at(end) == problem.offset_since(position, start)
}

// Of the paths that stop at `end` in this position, the best has this offset and this last stay.
spec fn is_best_stay(
  problem: PlainProblem,
  position: Int,
  start: Int,
  offset: Total,
  end: Int,
) -> Bool {
  problem.can_stay(start, max(end, problem.first_end()))
    and offset == problem.offset(position, end)
    and offset == problem.offset_since(position, start)
}

spec fn Candidate.can_read(self, problem: PlainProblem, now: Int) -> Bool {
  @position < problem.tariffs.size
    and @at_end.can_read(problem.tariffs[@position], now)
    and @at_start.can_read(problem.tariffs[@position], now - problem.min_hold)
}

spec fn Candidate.is_right_at(self, problem: PlainProblem, end: Int) -> Bool {
  if @improving is some(offsets) {
    is_best_stay(problem, @position, end - problem.min_hold, offsets.exact_at(end), end)
  } else {
    is_best_stay(problem, @position, @since, @offset.exact(), end)
  }
}

spec fn can_all_read(problem: PlainProblem, candidates: [Candidate], now: Int) -> Bool {
  candidates.size == problem.tariffs.size and every i in 0..candidates.size {
    candidates[i].position == i and candidates[i].can_read(problem, now)
  }
}

spec fn are_all_right_at(problem: PlainProblem, candidates: [Candidate], end: Int) -> Bool {
  every each in candidates { each.is_right_at(problem, end) }
}

// It's the best of the paths that stop at `end` in its position.
spec fn Best.is_right_at(self, problem: PlainProblem, end: Int) -> Bool {
  start = if @start is :at(tick) { tick } else { end - problem.min_hold }
  offset = @score.exact_at(end).minus(problem.total_before(@position, end))
  @position < problem.tariffs.size and is_best_stay(problem, @position, start, offset, end)
}

spec fn has_each_position(problem: PlainProblem, bests: [Best], end: Int) -> Bool {
  bests.size == problem.tariffs.size and every i in 0..bests.size {
    bests[i].position == i and bests[i].is_right_at(problem, end)
  }
}

// It has the best of all the paths that stop at `end`, and the price of a move then.
spec fn Stage.is_right_at(self, problem: PlainProblem, end: Int) -> Bool {
  @best.is_right_at(problem, end)
    and @best.score.exact_at(end) == problem.best(end)
    and @move_cost == problem.prices.cost_at(end)
}

spec fn is_stage_at(stages: [Stage], index: Int, tick: Int) -> Bool {
  0 <= index < stages.size
    and stages[index].from <= tick
    and (index + 1 == stages.size or tick < stages[index + 1].from)
}

spec fn are_right_until(problem: PlainProblem, stages: [Stage], until: Int) -> Bool {
  (if stages.size == 0 { until } else { stages[0].from }) == problem.first_end()
    and (every stage in stages { problem.first_end() <= stage.from < until })
    and every i in 0..stages.size {
      every tick in problem.first_end()..until {
        if is_stage_at(stages, i, tick) { stages[i].is_right_at(problem, tick) }
      }
    }
}

spec fn best_or_nothing(problem: PlainProblem, end: Int) -> Total {
  if end == problem.during.start { Total {} } else { problem.best(end) }
}

// These three are the ways that a step can go for a candidate.
proof fn old_stay_wins(problem: PlainProblem, position: Int, offsets: Line, now: Int, end: Int) {
  require now <= end, every tick in now..=end { is_fresh(problem, position, offsets, tick) }
  require every tick in now..=end {
    problem.offset(position, now - 1).is_at_most(offsets.exact_at(tick))
  }

  claim problem.offset(position, end) == problem.offset(position, now - 1)
  decreases end - now

  if now < end { old_stay_wins(problem, position, offsets, now, end - 1) }
}

proof fn first_fresh_stay_wins(
  problem: PlainProblem,
  position: Int,
  offsets: Line,
  now: Int,
  end: Int,
) {
  require now <= end, every tick in now..=end { is_fresh(problem, position, offsets, tick) }
  require offsets.exact_at(now).is_at_most(problem.offset(position, now - 1))
  require offsets.rate.exact().sign() > 0
  claim problem.offset(position, end) == offsets.exact_at(now)
  claim offsets.exact_at(now).is_at_most(offsets.exact_at(end))
  decreases end - now

  prove is_fresh(problem, position, offsets, end)

  if now < end {
    first_fresh_stay_wins(problem, position, offsets, now, end - 1)
  }
}

proof fn each_fresh_stay_wins(
  problem: PlainProblem,
  position: Int,
  offsets: Line,
  now: Int,
  end: Int,
) {
  require now <= end, every tick in now..=end { is_fresh(problem, position, offsets, tick) }
  require offsets.exact_at(now).is_at_most(problem.offset(position, now - 1))
  require offsets.rate.exact().sign() <= 0
  claim problem.offset(position, end) == offsets.exact_at(end)
  decreases end - now

  if now < end {
    each_fresh_stay_wins(problem, position, offsets, now, end - 1)
  }
}

proof fn lowest_is_best(problem: PlainProblem, bests: [Best], best: Best, end: Int) {
  require has_each_position(problem, bests, end), bests.has(best)
  require every other in bests { best.score.is_at_most(other.score, end) }
  claim best.is_right_at(problem, end) and best.score.exact_at(end) == problem.best(end)

  lowest_among(problem, best.position, bests.size, end)
}

proof fn lowest_among(problem: PlainProblem, position: Int, count: Int, end: Int) {
  spec score = problem.best_in(position, end)

  require 0 <= position,
    count >= 1,
    every i in 0..count { score.is_at_most(problem.best_in(i, end)) }

  claim score.is_at_most(problem.best_among(count, end))
  claim if position < count { score == problem.best_among(count, end) }

  decreases count

  if count > 1 { lowest_among(problem, position, count - 1, end) }
}

proof fn step_is_right(problem: PlainProblem, arrival: Line?, stage: Stage, until: Int) {
  spec now = stage.from

  require now <= until
  require every end in now..until {
    if arrives_through(problem, arrival, now, end) { stage.is_right_at(problem, end) }
  }

  require every end in now..until {
    start = end - problem.min_hold
    if start < now or stage.is_right_at(problem, start) { arrives(problem, arrival, end) }
  }

  claim arrives_through(problem, arrival, now, until - 1)
  claim every end in now..until { stage.is_right_at(problem, end) }

  decreases until - now

  if now < until { step_is_right(problem, arrival, stage, until - 1) }
}

proof fn stages_are_extended(
  problem: PlainProblem,
  earlier: [Stage],
  stages: [Stage],
  stage: Stage,
  until: Int,
) {
  require problem.first_end() <= stage.from < until, are_right_until(problem, earlier, stage.from)
  require every end in stage.from..until { stage.is_right_at(problem, end) }
  require stages == earlier + [stage]
    or (stages == earlier
      and stages.last() is some(last)
      and last.best == stage.best
      and last.move_cost == stage.move_cost)
  claim are_right_until(problem, stages, until)
}
