// What the search has to find for an overlay without cues, and how it could be found one tick at a
// time.

import ./geometry { Span, Tick }
import ./moves { MovePrices }
import ./tariff { Tariff }
import ./timeline { Region, max_regions, weight_changed_by }
import ./total { Total, lower }

// There's a tariff for each position. `regions` are what they charge for.
pub data PlainProblem {
  during: Span,
  min_hold: Int,
  tariffs: [Tariff],
  prices: read MovePrices,
  regions: ProofOnly<List<Region>> = proof_only([]),
} where 1 <= min_hold <= during.length(), tariffs.size > 0

// No rate changes by more than the weight of the regions that come and go. That keeps the search
// from overflowing.
pub spec fn PlainProblem.is_steady(self) -> Bool {
  @regions.size <= max_regions and every tariff in @tariffs { follows(tariff, @regions) }
}

pub spec fn follows(tariff: Tariff, regions: [Region]) -> Bool {
  (every tick: Tick {
    tariff.rate_at(tick).cost <= weight_changed_by(regions, tick)
  })
    and every early: Tick, late: Tick {
      if early <= late {
        (tariff.rate_at(late).cost - tariff.rate_at(early).cost).abs()
          <= weight_changed_by(regions, late) - weight_changed_by(regions, early)
      }
    }
}

// An unbroken time in one position, which is an index into the overlay's list.
pub data Stay { position: Size, during: Span }

// The stays follow each other from the start until `end`, and none is too short.
pub spec fn PlainProblem.is_path_to(self, end: Int, stays: [Stay]) -> Bool {
  stays.size > 0
    and stays[0].during.start == @during.start
    and stays[stays.size - 1].during.end == end
    and (every i in 1..stays.size { stays[i - 1].during.end == stays[i].during.start })
    and every stay in stays { @allows(stay) }
}

pub spec fn PlainProblem.allows(self, stay: Stay) -> Bool {
  stay.position < @tariffs.size
    and @during.start <= stay.during.start <= stay.during.end - @min_hold
    and stay.during.end <= @during.end
}

pub spec fn PlainProblem.score_of(self, stays: [Stay]) -> Total {
  Total {
    penalty: stays.sum(stay => @stay_score(stay).penalty),
    cost: stays.sum(stay => @stay_score(stay).cost),
    moves: stays.sum(stay => @stay_score(stay).moves),
  }
}

// What a stay adds to a path, including the move that begins it.
pub spec fn PlainProblem.stay_score(self, stay: Stay) -> Total {
  Span { start, end } = stay.during
  charged = @total_before(stay.position, end).minus(@total_before(stay.position, start))
  if start == @during.start { charged } else { charged.plus(@move_at(start)) }
}

pub spec fn PlainProblem.move_at(self, tick: Int) -> Total {
  Total { cost: @prices.cost_at(tick), moves: 1 }
}

pub spec fn PlainProblem.total_before(self, position: Int, tick: Int) -> Total {
  if 0 <= position < @tariffs.size { @tariffs[position].total_before(tick) } else { Total {} }
}

// The first tick that a stay can end on.
pub spec fn PlainProblem.first_end(self) -> Int { @during.start + @min_hold }

// The best score of any path until `end`. This and the next three are the slow form of the search.
pub spec fn PlainProblem.best(self, end: Int) -> Total {
  decreases (max(end - @during.start, 0), 3, 0)

  @best_among(@tariffs.size, end)
}

// The same, of the paths that end in one of the first `count` positions.
pub spec fn PlainProblem.best_among(self, count: Int, end: Int) -> Total {
  decreases (max(end - @during.start, 0), 2, max(count, 0))

  last = @offset(count - 1, end).plus(@total_before(count - 1, end))
  if count <= 1 { last } else { lower(@best_among(count - 1, end), last) }
}

// How much more than its tariff's total the best path scores, of those that end in this position.
pub spec fn PlainProblem.offset(self, position: Int, end: Int) -> Total {
  decreases (max(end - @during.start, 0), 1, 0)

  start = end - @min_hold
  if start < @first_end() {
    return Total {}.minus(@total_before(position, @during.start))
  }

  lower(@offset(position, end - 1), @arrival(start).minus(@total_before(position, start)))
}

// The best score for moving at this tick.
pub spec fn PlainProblem.arrival(self, tick: Int) -> Total {
  decreases (max(tick - @during.start, 0), 4, 0)

  @best(tick).plus(@move_at(tick))
}

// The best score of the paths that end in this position.
pub spec fn PlainProblem.best_in(self, position: Int, end: Int) -> Total {
  @offset(position, end).plus(@total_before(position, end))
}

// A stay can start with the overlay, or else once another could have ended.
pub spec fn PlainProblem.can_stay(self, start: Int, end: Int) -> Bool {
  (start == @during.start or start >= @first_end()) and start <= end - @min_hold
}

// The offset of the best path whose last stay has this position and this start.
pub spec fn PlainProblem.offset_since(self, position: Int, start: Int) -> Total {
  before = if start == @during.start { Total {} } else { @arrival(start) }
  before.minus(@total_before(position, start))
}

pub proof fn no_path_beats_best(problem: PlainProblem, end: Int, stays: [Stay]) {
  require problem.is_path_to(end, stays)
  claim end >= problem.first_end() and problem.best(end).is_at_most(problem.score_of(stays))
  decreases stays.size

  (earlier, last) = (stays[..stays.size - 1], stays[stays.size - 1])
  if earlier.size > 0 { no_path_beats_best(problem, last.during.start, earlier) }
  no_start_beats_offset(problem, last.position, last.during.start, end)
  no_position_beats_best(problem, last.position, problem.tariffs.size, end)
}

proof fn no_start_beats_offset(problem: PlainProblem, position: Int, start: Int, end: Int) {
  require problem.can_stay(start, end)
  claim problem.offset(position, end).is_at_most(problem.offset_since(position, start))
  decreases end - start

  if problem.can_stay(start, end - 1) { no_start_beats_offset(problem, position, start, end - 1) }
}

proof fn no_position_beats_best(problem: PlainProblem, position: Int, count: Int, end: Int) {
  require 0 <= position < count
  claim problem.best_among(count, end).is_at_most(problem.best_in(position, end))
  decreases count

  if position < count - 1 { no_position_beats_best(problem, position, count - 1, end) }
}
