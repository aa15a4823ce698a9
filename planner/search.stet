// Finds the best path for one overlay.
//
// Call a path up to some tick *complete* if its last hold has lasted long enough to end there. Tick
// by tick, the best complete path that ends in a given position is the better of two:
// - the one from the tick before, kept for one more tick
// - the best complete path of `min_hold` ticks ago, followed by a move and a fresh hold.
//
// Taking every tick in turn would be slow on a fine clock. But rates only change now and then, and
// in between, each of those scores is a straight line. So the search works with the lines, and
// jumps to the next tick at which a rate changes or two lines cross. Its answer is the same.

import ./geometry { Span, Tick }
import ./moves { MovePrices }
import ./score { Line, Score }
import ./tariff { Meter, Tariff }

// A stay in one position, which is an index into the overlay's list.
pub data Hold { position: Size, during: Span }

pub data Route { holds: List<Hold>, score: Score }

// The holds fill the span from end to end, and none is too short.
pub spec fn fills(holds: [Hold], during: Span, min_hold: Int) -> Bool {
  holds.size > 0
    and holds[0].during.start == during.start
    and holds[holds.size - 1].during.end == during.end
    and (every i in 1..holds.size { holds[i - 1].during.end == holds[i].during.start })
    and every hold in holds { is_allowed(hold, during, min_hold) }
}

spec fn is_allowed(hold: Hold, during: Span, min_hold: Int) -> Bool {
  during.start <= hold.during.start <= hold.during.end - min_hold and hold.during.end <= during.end
}

// When a path's last hold began: at a set tick, or `min_hold` before whichever tick the path ends
// on.
type Start = at(Int) | latest

// The best complete paths, for each tick in a stretch of time.
data Best { score: Line, position: Size, start: Start }

// A stage lasts until the next one. `move_cost` is the cost of ending one of its paths with a move.
data Stage { from: Int, best: Best, move_cost: Int }

// A hold with this start is long enough to end at `now`, and doesn't begin before `first`.
spec fn can_end(start: Start, now: Int, first: Int, min_hold: Int) -> Bool {
  first <= now - min_hold
    and if start is :at(tick) { first <= tick <= now - min_hold } else { true }
}

// The time that the search can cover in one step, which each thing that it looks at may cut short.
data Step { now: Int, until: Int }

fn Step.stop_at(edit self, tick: Int?) {
  if tick is some(limit) { @until = min(@until, limit) }
}

fn Step.stop_at_crossing(edit self, a: Line, b: Line) {
  @until = a.keeps_order_until(b, @now, @until)
}

// What the search knows about the paths that end in one position.
type Candidate {
  position: Size,
  // These read the position's tariff at the two ends of a fresh hold.
  at_end: Meter,
  at_start: Meter,
  // The best hold to keep began at `since`. Its path scores `offset` more than the tariff's total.
  since: Int,
  offset: Score,
  // The offsets of the last step's fresh holds, if each of those was the best so far.
  improving: Line?,
}

spec fn Candidate.can_read(self, tariffs: [Tariff], now: Int, min_hold: Int) -> Bool {
  @position < tariffs.size
    and @at_end.can_read(tariffs[@position], now)
    and @at_start.can_read(tariffs[@position], now - min_hold)
}

fn Candidate.new(position: Size, tariff: Tariff, start: Tick) -> Candidate {
  claim result.position == position and result.since == start and result.improving is none
  claim result.at_end.can_read(tariff, start) and result.at_start.can_read(tariff, start)

  var meter = Meter.new()
  _ = meter.advance(tariff, start)
  offset = Score {}.minus(meter.total.at(start))
  Candidate { position, at_end: meter, at_start: meter, since: start, offset, improving: none }
}

// Returns the best paths that end in this position during the step. `arrival` is the score for
// moving here, by the tick of the move, or none if a fresh hold would begin too soon for a move.
fn Candidate.advance(
  edit self,
  tariff: Tariff,
  min_hold: Int,
  arrival: Line?,
  edit step: Step,
) -> Best {
  proved require step.now < step.until
  proved require @at_end.can_read(tariff, step.now)
    and @at_start.can_read(tariff, step.now - min_hold)
  claim @at_end.can_read(tariff, step.now) and @at_start.can_read(tariff, step.now - min_hold)
  claim @position == old @position
  claim step.now == old step.now and step.now < step.until
  claim @since == old @since
    or @since == step.now - min_hold
    or (old @improving is not none and @since == step.now - 1 - min_hold)
  claim result.start is :latest or result.start == :at(@since)

  now = step.now
  if @improving.take() is some(offsets) {
    (@since, @offset) = (now - 1 - min_hold, offsets.at(now - 1))
  }

  step.stop_at(@at_end.advance(tariff, now))

  if arrival is some(moved) {
    step.stop_at(@at_start.advance(tariff, now - min_hold).map(change => change + min_hold))
    offsets = moved.minus(@at_start.total).delayed(min_hold)

    // The fresh hold wins a tie, so that an overlay doesn't move before it has to.
    if offsets.at(now) > @offset {
      step.stop_at_crossing(offsets, Line { base: @offset })
    } else if offsets.rate.is_rising() {
      (@since, @offset) = (now - min_hold, offsets.at(now))
    } else {
      @improving = offsets
      return Best { score: @at_end.total.plus(offsets), position: @position, start: :latest }
    }
  }

  Best { score: @at_end.total.raised(@offset), position: @position, start: :at(@since) }
}

// Returns the path with the lowest score, given a tariff for each position. Of paths that tie, it
// prefers the first position and then the latest start for the last hold, and so on backward.
pub fn best_route(during: Span, min_hold: Int, tariffs: [Tariff], prices: MovePrices) -> Route {
  require 1 <= min_hold <= during.length(), tariffs.size > 0
  claim fills(result.holds, during, min_hold)

  stages = find_stages(during, min_hold, tariffs, prices)
  score = stages[stages.size - 1].best.score.at(during.end)
  Route { holds: trace_back(stages, during, min_hold), score }
}

// Finds the best complete path for each tick that one can end on.
fn find_stages(during: Span, min_hold: Int, tariffs: [Tariff], prices: MovePrices) -> List<Stage> {
  proved require min_hold >= 1
  claim every stage in result {
    can_end(stage.best.start, stage.from, during.start, min_hold)
  }

  var candidates = List.filled_by(tariffs.size, at => Candidate.new(at, tariffs[at], during.start))
  var stages = List<Stage>(), bests = List<Best>(), now = during.start + min_hold
  while now <= during.end {
    invariant now >= during.start + min_hold
    invariant every stage in stages {
      can_end(stage.best.start, stage.from, during.start, min_hold)
    }

    invariant every each in candidates { during.start <= each.since <= now - min_hold }
    invariant every each in candidates { each.improving is none or now > during.start + min_hold }
    invariant every each in candidates { each.can_read(tariffs, now, min_hold) }
    decreases during.end + 1 - now

    var step = Step { now, until: during.end + 1 }
    arrival = arrival_score(stages, min_hold, edit step)

    bests.clear()
    for at, edit candidate in candidates {
      invariant every i in at..candidates.size {
        candidates[i].improving is none or now > during.start + min_hold
      }

      invariant every each in candidates { during.start <= each.since <= now - min_hold }
      invariant every each in candidates { each.can_read(tariffs, now, min_hold) }
      invariant every each in bests { can_end(each.start, now, during.start, min_hold) }

      bests.push(candidate.advance(tariffs[candidate.position], min_hold, arrival, edit step))
    }

    best = lowest(bests, edit step)
    (move_cost, next_price) = prices.at(now)
    step.stop_at(next_price)

    // `arrival_score` took it that the last stage goes on. If it ends here, that only held for the
    // moves before now.
    if not (stages.last() is some(last) and last.best == best and last.move_cost == move_cost) {
      stages.push(Stage { from: now, best, move_cost })
      step.stop_at(now + min_hold)
    }

    now = step.until
  }

  stages
}

// Returns the score for the move that begins a fresh hold, or none if no path is complete by then.
fn arrival_score(stages: [Stage], min_hold: Int, edit step: Step) -> Line? {
  begun = stages.partition_point(stage => stage.from <= step.now - min_hold)
  step.stop_at(stages.get(begun).map(next => next.from + min_hold))
  stage = try stages.get(begun - 1)
  stage.best.score.raised(Score { cost: stage.move_cost, moves: 1 })
}

// Returns the first of the lowest, and stops the step where another may overtake it.
fn lowest(bests: [Best], edit step: Step) -> Best {
  winner = bests.min_by(best => best.score.at(step.now)) else panic("there's a position")
  for other in bests { step.stop_at_crossing(winner.score, other.score) }
  winner
}

fn trace_back(stages: [Stage], during: Span, min_hold: Int) -> List<Hold> {
  proved require 1 <= min_hold <= during.length()
  proved require every stage in stages {
    can_end(stage.best.start, stage.from, during.start, min_hold)
  }

  claim fills(result, during, min_hold)

  var holds = List<Hold>(), end = during.end
  while end > during.start {
    invariant if holds.size == 0 {
      end == during.end
    } else {
      holds[0].during.end == during.end and holds[holds.size - 1].during.start == end
    }

    decreases end - during.start

    best = stages[stages.partition_point(stage => stage.from <= end) - 1].best
    start: Tick = match best.start {
      :at(tick) => tick
      :latest => end - min_hold
    }

    holds.push(Hold { position: best.position, during: Span { start, end } })
    end = start
  }

  holds.reverse()
  holds
}
