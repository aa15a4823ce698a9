// Finds the best path for an overlay without cues, which can move at any tick.
//
// Call a path up to some tick *complete* if its last stay has lasted long enough to end there. Tick
// by tick, the best complete path that ends in a given position is the better of two:
// - the one from the tick before, kept for one more tick
// - the best complete path of `min_hold` ticks ago, followed by a move and a fresh stay.
//
// Taking every tick in turn would be slow on a fine clock. But rates only change now and then, and
// in between, each of those scores is a straight line. So the search works with the lines, and
// jumps to the next tick at which a rate changes or two lines cross. Its answer is the same.

part proofs/plain_search, proofs/plain_overflow

import ./geometry { Span, Tick, first_tick, last_tick }
import ./plain_problem { PlainProblem, Stay }
import ./score { Line, Score, base_is_small, is_near }
import ./tariff { Meter, Tariff, max_rate }
import ./timeline { weight_changed_by }
import ./total { Total, max_int }

pub data PlainRoute { stays: List<Stay>, score: Score }

// When a path's last stay began: at a set tick, or `min_hold` before whichever tick the path ends
// on.
type Start = at(Int) | latest

// The best complete paths, for each tick in a stretch of time.
data Best { score: Line, position: Size, start: Start }

// A stage lasts until the next one. `move_cost` is the cost of ending one of its paths with a move.
data Stage { from: Int, best: Best, move_cost: Int }

// The time that the search can cover in one step, which each thing that it looks at may cut short.
data Step { now: Int, until: Int }

fn Step.stop_at(edit self, tick: Int?) {
  if tick is some(limit) { @until = min(@until, limit) }
}

fn Step.stop_at_crossing(edit self, a: Line, b: Line) {
  proved require first_tick <= @now < @until <= last_tick + 1
  proved require a.is_small_at(@now) and b.is_small_at(@now) and is_near(a.rate, b.rate)

  @until = a.keeps_order_until(b, @now, @until)
}

// What the search knows about the paths that end in one position.
type Candidate {
  position: Size,
  // These read the position's tariff at the two ends of a fresh stay.
  at_end: Meter,
  at_start: Meter,
  // The best stay to keep began at `since`. Its path scores `offset` more than the tariff's total.
  since: Int,
  offset: Score,
  // The offsets of the last step's fresh stays, if each of those was the best so far.
  improving: Line?,
}

fn Candidate.new(problem: PlainProblem, position: Size) -> Candidate {
  require position < problem.tariffs.size
  claim never panics
  claim result.position == position and result.can_read(problem, problem.first_end())
  claim result.is_right_at(problem, problem.first_end() - 1)

  start = problem.during.start
  var meter = Meter.new()
  _ = meter.advance(problem.tariffs[position], start)
  offset = Score {}.minus(meter.total.at(start))
  Candidate { position, at_end: meter, at_start: meter, since: start, offset, improving: none }
}

// Returns the best paths that end in this position during the step. `arrival` is the score for
// moving here, by the tick of the move, or none if a fresh stay would begin too soon for a move.
fn Candidate.advance(edit self, problem: PlainProblem, arrival: Line?, edit step: Step) -> Best {
  proved require step.is_within(problem) and @can_read(problem, step.now)
  proved require @is_right_at(problem, step.now - 1)
  proved require problem.is_steady() and can_arrive(problem, arrival, step.now)
  claim never panics
  claim is_bounded(problem, result.score, step.now)
  claim step.is_part_of(old step) and @can_read(problem, step.now)
  claim @position == old @position and result.position == @position
  claim every end in step.now..step.until {
    if arrives_through(problem, arrival, step.now, end) {
      @is_right_at(problem, end) and result.is_right_at(problem, end)
    }
  }

  (now, min_hold) = (step.now, problem.min_hold)
  tariff = problem.tariffs[@position]
  proof offset_is_small(problem, @position, now - 1)
  proof offset_is_small(problem, @position, now)
  if @improving.take() is some(offsets) {
    (@since, @offset) = (now - 1 - min_hold, offsets.at(now - 1))
  }

  prove @is_right_at(problem, now - 1)
  step.stop_at(@at_end.advance(tariff, now))
  prove every end in now..step.until {
    @at_end.total.exact_at(end) == problem.total_before(@position, end)
  }

  if arrival is some(moved) {
    offsets = @fresh_offsets(problem, moved, edit step)
    proof base_is_small(offsets, now)

    // The fresh stay wins a tie, so that an overlay doesn't move before it has to.
    if offsets.at(now) > @offset {
      step.stop_at_crossing(offsets, Line { base: @offset })
      prove every end in now..step.until {
        if arrives_through(problem, arrival, now, end) {
          problem.offset(@position, end) == @offset.exact()
        }
      } by {
        old_stay_wins(problem, @position, offsets, now, end)
      }
    } else if offsets.rate.is_rising() {
      (@since, @offset) = (now - min_hold, offsets.at(now))
      prove every end in now..step.until {
        if arrives_through(problem, arrival, now, end) {
          problem.offset(@position, end) == @offset.exact()
        }
      } by {
        first_fresh_stay_wins(problem, @position, offsets, now, end)
      }
    } else {
      @improving = offsets
      prove every end in now..step.until {
        if arrives_through(problem, arrival, now, end) {
          problem.offset(@position, end) == offsets.exact_at(end)
        }
      } by {
        // The offsets don't rise, so each is at most the one before it.
        each_fresh_stay_wins(problem, @position, offsets, now, end)
      }

      return Best { score: @at_end.total.plus(offsets), position: @position, start: :latest }
    }
  }

  Best { score: @at_end.total.raised(@offset), position: @position, start: :at(@since) }
}

// Returns the offsets of the step's fresh stays, by the tick that each ends on.
fn Candidate.fresh_offsets(edit self, problem: PlainProblem, moved: Line, edit step: Step) -> Line {
  proved require step.is_within(problem) and @can_read(problem, step.now)
  proved require problem.is_steady() and can_arrive(problem, moved, step.now)
  claim never panics
  claim step.is_part_of(old step) and @can_read(problem, step.now)
  claim identical(self, Candidate { ..old self, at_start: @at_start })
  claim result.is_small_at(step.now)
  claim result.rate.exact()
    == moved.rate.exact().minus(problem.tariffs[@position].rate_at(step.now - problem.min_hold))
  claim every end in step.now..step.until {
    if arrives(problem, moved, end) { is_fresh(problem, @position, result, end) }
  }

  min_hold = problem.min_hold
  next_change = @at_start.advance(problem.tariffs[@position], step.now - min_hold)
  step.stop_at(next_change.map(change => change + min_hold))
  proof base_is_small(moved, step.now - min_hold)
  moved.minus(@at_start.total).delayed(min_hold)
}

// Returns the path with the lowest score. Of paths that tie, it prefers the first position and then
// the latest start for the last stay, and so on backward.
pub fn best_route(problem: PlainProblem) -> PlainRoute {
  proved require problem.is_steady()
  claim never panics
  claim problem.is_path_to(problem.during.end, result.stays)
  claim result.score.exact() == problem.score_of(result.stays)
  claim result.score.exact() == problem.best(problem.during.end)

  stages = find_stages(problem)
  prove is_stage_at(stages, stages.size - 1, problem.during.end)
  proof best_is_small(problem, problem.tariffs.size, problem.during.end)
  score = stages[stages.size - 1].best.score.at(problem.during.end)
  PlainRoute { stays: trace_back(problem, stages), score }
}

// Finds the best complete path for each tick that one can end on.
fn find_stages(problem: PlainProblem) -> List<Stage> {
  proved require problem.is_steady()
  claim never panics
  claim are_right_until(problem, result, problem.during.end + 1)

  PlainProblem { during, min_hold, .. } = problem
  var candidates = List.filled_by(problem.tariffs.size, at => Candidate.new(problem, at))
  var stages = List<Stage>(), bests = List<Best>(), now = during.start + min_hold
  while now <= during.end {
    invariant problem.first_end() <= now <= during.end + 1

    // The stages have the best path for each tick before now.
    invariant are_right_until(problem, stages, now) and are_gentle(problem, stages)

    // Each candidate has the best path that ends in its position on the tick before.
    invariant can_all_read(problem, candidates, now)
      and are_all_right_at(problem, candidates, now - 1)
    decreases during.end + 1 - now

    var step = Step { now, until: during.end + 1 }
    arrival = arrival_score(problem, stages, edit step)
    advance_all(problem, edit candidates, arrival, edit step, edit bests)
    best = lowest(bests, edit step)
    (move_cost, next_price) = problem.prices.at(now)
    step.stop_at(next_price)

    stage = Stage { from: now, best, move_cost }
    prove every end in now..step.until {
      if arrives_through(problem, arrival, now, end) { stage.is_right_at(problem, end) }
    } by {
      lowest_is_best(problem, bests, best, end)
    }

    // `arrival_score` took it that the last stage goes on. If it ends here, that only held for the
    // moves before now.
    spec earlier = stages
    if not (stages.last() is some(last) and last.best == best and last.move_cost == move_cost) {
      stages.push(stage)
      step.stop_at(now + min_hold)
    }

    proof step_is_right(problem, arrival, stage, step.until)
    proof stages_are_extended(problem, earlier, stages, stage, step.until)
    prove are_all_right_at(problem, candidates, step.until - 1)
    now = step.until
  }

  stages
}

// Returns the score for the move that begins a fresh stay, or none if no path is complete by then.
fn arrival_score(problem: PlainProblem, stages: [Stage], edit step: Step) -> Line? {
  proved require step.is_within(problem) and are_right_until(problem, stages, step.now)
  proved require problem.is_steady() and are_gentle(problem, stages)
  claim never panics
  claim can_arrive(problem, result, step.now)
  claim step.is_part_of(old step)
  claim every end in step.now..step.until {
    start = end - problem.min_hold
    if start < step.now or (stages.last() is some(last) and last.is_right_at(problem, start)) {
      arrives(problem, result, end)
    }
  }

  begun = stages.partition_point(stage => stage.from <= step.now - problem.min_hold)
  step.stop_at(stages.get(begun).map(next => next.from + problem.min_hold))
  stage = try stages.get(begun - 1)
  prove every end in step.now..step.until { is_stage_at(stages, begun - 1, end - problem.min_hold) }
  proof stage_is_bounded(problem, stages, begun - 1, step.now - problem.min_hold)
  proof base_is_small(stage.best.score, step.now - problem.min_hold)
  stage.best.score.raised(Score { cost: stage.move_cost, moves: 1 })
}

// Takes each candidate through the step, and leaves its best paths in `bests`.
fn advance_all(
  problem: PlainProblem,
  edit candidates: List<Candidate>,
  arrival: Line?,
  edit step: Step,
  edit bests: List<Best>,
) {
  proved require step.is_within(problem) and can_all_read(problem, candidates, step.now)
  proved require are_all_right_at(problem, candidates, step.now - 1)
  proved require problem.is_steady() and can_arrive(problem, arrival, step.now)
  claim never panics
  claim every best in bests { is_bounded(problem, best.score, step.now) }
  claim step.is_part_of(old step) and can_all_read(problem, candidates, step.now)
  claim bests.size == candidates.size
  claim every end in step.now..step.until {
    if arrives_through(problem, arrival, step.now, end) {
      are_all_right_at(problem, candidates, end) and has_each_position(problem, bests, end)
    }
  }

  bests.clear()
  for at, edit candidate in candidates {
    invariant bests.size == at
    invariant every i in 0..at {
      bests[i].position == i and every end in step.now..step.until {
        if arrives_through(problem, arrival, step.now, end) {
          candidates[i].is_right_at(problem, end) and bests[i].is_right_at(problem, end)
        }
      }
    }

    bests.push(candidate.advance(problem, arrival, edit step))
  }
}

// Returns the first of the lowest, and stops the step where another may overtake it.
fn lowest(bests: [Best], edit step: Step) -> Best {
  proved require first_tick <= step.now < step.until <= last_tick + 1 and bests.size > 0
  proved require every best in bests { can_compare(best.score, step.now) }
  claim never panics
  claim step.is_part_of(old step) and bests.has(result)
  claim every end in step.now..step.until {
    every other in bests { result.score.is_at_most(other.score, end) }
  }

  winner = bests.min_by(best => best.score.at(step.now)) else panic("there's a position")
  for other in bests {
    invariant step.is_part_of(old step)

    step.stop_at_crossing(winner.score, other.score)
  }

  winner
}

fn trace_back(problem: PlainProblem, stages: [Stage]) -> List<Stay> {
  proved require are_right_until(problem, stages, problem.during.end + 1)
  claim never panics
  claim problem.is_path_to(problem.during.end, result)
  claim problem.score_of(result) == problem.best(problem.during.end)

  PlainProblem { during, min_hold, .. } = problem
  var stays = List<Stay>(), end = during.end
  while end > during.start {
    invariant end == during.start or problem.first_end() <= end <= during.end
    invariant if stays.size == 0 {
      end == during.end
    } else {
      stays[0].during.end == during.end and stays[stays.size - 1].during.start == end
    }

    invariant every i in 1..stays.size { stays[i].during.end == stays[i - 1].during.start }
    invariant every stay in stays { problem.allows(stay) }
    invariant problem.score_of(stays).plus(best_or_nothing(problem, end))
      == problem.best(during.end)

    decreases end - during.start

    index = stages.partition_point(stage => stage.from <= end) - 1
    prove is_stage_at(stages, index, end) and stages[index].is_right_at(problem, end)
    best = stages[index].best
    start: Tick = match best.start {
      :at(tick) => tick
      :latest => end - min_hold
    }

    stay = Stay { position: best.position, during: Span { start, end } }
    prove problem.best(end) == best_or_nothing(problem, start).plus(problem.stay_score(stay))
    stays.push(stay)
    end = start
  }

  stays.reverse()
  stays
}
