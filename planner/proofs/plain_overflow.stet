// Why the search's numbers fit.
//
// A score is at most what a move and the highest rate on every tick would add up to. A line's rate
// takes more care, since each fresh stay adds the difference between the rates at its two ends. But
// those stays don't overlap, so each region adds to that only once as it begins and once as it
// ends.

part of plain_search

// It's no more than a path could score by this tick.
spec fn is_possible(score: Total, tick: Int) -> Bool {
  ticks = tick - first_tick
  0 <= score.penalty <= ticks
    and 0 <= score.moves <= ticks
    and 0 <= score.cost <= (max_rate + max_int) * ticks
}

spec fn is_gentle(problem: PlainProblem, line: Line, tick: Int) -> Bool {
  first_tick - tick <= line.rate.penalty <= 1
    and line.rate.cost.abs() <= weight_changed_by(problem.regions, tick)
}

spec fn are_gentle(problem: PlainProblem, stages: [Stage]) -> Bool {
  every stage in stages { is_gentle(problem, stage.best.score, stage.from) }
}

spec fn is_bounded(problem: PlainProblem, line: Line, tick: Int) -> Bool {
  is_possible(line.exact_at(tick), tick) and is_gentle(problem, line, tick)
}

spec fn can_compare(line: Line, tick: Int) -> Bool {
  line.is_small_at(tick) and -(1 << 62) <= line.rate.penalty <= 1 and line.rate.cost.abs() < 1 << 62
}

spec fn can_arrive(problem: PlainProblem, arrival: Line?, now: Int) -> Bool {
  start = now - problem.min_hold
  arrives(problem, arrival, now)
    and if arrival is some(moved) {
      is_possible(moved.exact_at(start), start + 1) and is_gentle(problem, moved, start)
    } else {
      true
    }
}

proof fn total_grows_slowly(tariff: Tariff, start: Int, end: Int) {
  require first_tick <= start <= end <= last_tick

  spec added = tariff.total_before(end).minus(tariff.total_before(start))
  claim 0 <= added.penalty <= end - start and 0 <= added.cost <= max_rate * (end - start)

  decreases end - start

  if start < end { total_grows_slowly(tariff, start, end - 1) }
}

proof fn offset_is_small(problem: PlainProblem, position: Int, end: Int) {
  require 0 <= position < problem.tariffs.size, problem.during.start <= end <= problem.during.end
  claim is_possible(problem.best_in(position, end), end)
  decreases (end - problem.during.start, 0)

  (tariff, start) = (problem.tariffs[position], end - problem.min_hold)
  if start >= problem.first_end() {
    offset_is_small(problem, position, end - 1)
    best_is_small(problem, problem.tariffs.size, start)
    total_grows_slowly(tariff, start, end)
  }
}

proof fn best_is_small(problem: PlainProblem, count: Int, end: Int) {
  require 1 <= count <= problem.tariffs.size, problem.during.start <= end <= problem.during.end
  claim is_possible(problem.best_among(count, end), end)
  decreases (end - problem.during.start, count)

  offset_is_small(problem, count - 1, end)
  if count > 1 { best_is_small(problem, count - 1, end) }
}

proof fn stage_is_bounded(problem: PlainProblem, stages: [Stage], index: Int, tick: Int) {
  require problem.is_steady(), are_gentle(problem, stages), is_stage_at(stages, index, tick)
  require problem.during.start <= stages[index].from, tick <= problem.during.end
  require stages[index].is_right_at(problem, tick)
  claim is_bounded(problem, stages[index].best.score, tick)

  best_is_small(problem, problem.tariffs.size, tick)
}
