// What the search through a list of cues has to find.

import ./geometry { Tick }
import ./moves { MoveCost }
import ./score { Score, pin_penalty }
import ./tariff { max_rate }
import ./total { Total }

// Cues are given by index, and a run of them leaves out its `end`, as a span does.
pub data CueProblem {
  // When each cue starts, and then when the last one ends.
  times: List<Tick>,
  min_hold: Int,
  // The cost of a move after each cue but the last.
  move_costs: List<MoveCost>,
  // For each position, what all the cues before each of `times` would score there.
  totals: List<List<Score>>,
} where times.size == move_costs.size + 2, totals.size > 0

pub spec fn CueProblem.count(self) -> Int { @times.size - 1 }

pub spec fn CueProblem.time(self, cue: Int) -> Int {
  if 0 <= cue < @times.size { @times[cue] } else { 0 }
}

pub spec fn CueProblem.total_before(self, position: Int, cue: Int) -> Total {
  if 0 <= position < @totals.size and 0 <= cue < @totals[position].size {
    @totals[position][cue].exact()
  } else {
    Total {}
  }
}

pub spec fn CueProblem.charged(self, position: Int, start: Int, end: Int) -> Total {
  @total_before(position, end).minus(@total_before(position, start))
}

pub spec fn CueProblem.move_before(self, cue: Int) -> Total {
  if 1 <= cue < @count() { Total { cost: @move_costs[cue - 1], moves: 1 } } else { Total {} }
}

// The times are in order, and no cue scores more than its time allows. That keeps the search from
// overflowing.
pub spec fn CueProblem.is_steady(self) -> Bool {
  (every j in 0..@times.size {
    every i in 0..j { @times[i] < @times[j] }
  })
    and (every row in @totals { row.size == @times.size and row[0] == Score {} })
    and every position in 0..@totals.size {
      every cue in 0..@count() {
        is_chargeable(@charged(position, cue, cue + 1), @time(cue + 1) - @time(cue))
      }
    }
}

pub spec fn is_chargeable(score: Total, ticks: Int) -> Bool {
  0 <= score.penalty <= (pin_penalty + 1) * ticks
    and 0 <= score.cost <= max_rate * ticks
    and score.moves == 0
}

pub spec fn is_move(positions: [Size], cue: Int) -> Bool {
  1 <= cue < positions.size and positions[cue] != positions[cue - 1]
}

// There's a position for each cue, and no stay is too short.
pub spec fn CueProblem.is_path(self, positions: [Size]) -> Bool {
  positions.size == @count()
    and (every position in positions { position < @totals.size })
    and @holds_until(positions, @count())
}

// Each move before `end` is long enough after the start and the moves before it, and before `end`.
pub spec fn CueProblem.holds_until(self, positions: [Size], end: Int) -> Bool {
  every move in 1..end {
    if is_move(positions, move) {
      @can_stay(move, end) and every earlier in 1..move {
        if is_move(positions, earlier) { @time(move) - @time(earlier) >= @min_hold }
      }
    }
  }
}

// A stay can begin with the first cue, or else once another could have ended.
pub spec fn CueProblem.can_begin(self, start: Int) -> Bool {
  start == 0 or @time(start) - @time(0) >= @min_hold
}

// A path that never moves may be of any length.
pub spec fn CueProblem.can_stay(self, start: Int, end: Int) -> Bool {
  0 <= start < end and @can_begin(start) and (start == 0 or @time(end) - @time(start) >= @min_hold)
}

pub spec fn CueProblem.score_of(self, positions: [Size]) -> Total {
  @score_until(positions, positions.size)
}

pub spec fn CueProblem.score_until(self, positions: [Size], end: Int) -> Total {
  decreases end

  if not (0 < end <= positions.size) { return Total {} }
  cue = end - 1
  move = if is_move(positions, cue) { @move_before(cue) } else { Total {} }
  @score_until(positions, cue).plus(move).plus(@charged(positions[cue], cue, end))
}
