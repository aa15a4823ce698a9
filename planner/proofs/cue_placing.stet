// Why the search's score for a path through the cues is the one that the rules give it.

part of cue_placing

spec fn has_cues(overlay: Overlay, cues: [Cue]) -> Bool {
  overlay.cues is some(own) and own == cues
}

// What the cue fills in this position.
spec fn rect_in(overlay: Overlay, cue: Cue, position: Int) -> Rect {
  (cue.rects else overlay.positions).get(position) else Rect { x: 0, y: 0, width: 0, height: 0 }
}

spec fn cost_in(overlay: Overlay, cue: Cue, position: Int, regions: [Region]) -> Int {
  rules.covering(regions, rect_in(overlay, cue, position), cue.during.start, cue.during.end)
}

spec fn blocked_in(overlay: Overlay, cue: Cue, position: Int, obstacles: [Obstacle]) -> Int {
  time_blocked(obstacles, rect_in(overlay, cue, position), cue.during.start, cue.during.end)
}

// What the cue adds to a path that has it in this position, apart from any move.
spec fn score_in(
  overlay: Overlay,
  cue: Cue,
  position: Int,
  regions: [Region],
  obstacles: [Obstacle],
) -> Total {
  is_broken = cue.pin is some(pinned) and pinned != position
  score_under(rect_in(overlay, cue, position), cue.during, regions, obstacles)
    .plus(penalty_for(Int(is_broken)))
}

spec fn penalty_for(broken_pins: Int) -> Total { Total { penalty: pin_penalty * broken_pins } }

spec fn score_under(rect: Rect, during: Span, regions: [Region], obstacles: [Obstacle]) -> Total {
  Total {
    penalty: time_blocked(obstacles, rect, during.start, during.end),
    cost: rules.covering(regions, rect, during.start, during.end),
  }
}

spec fn are_scores_of(
  row: [Score],
  overlay: Overlay,
  cues: [Cue],
  position: Int,
  regions: [Region],
  obstacles: [Obstacle],
) -> Bool {
  row.size == cues.size and every at in 0..cues.size {
    row[at].exact() == score_in(overlay, cues[at], position, regions, obstacles)
  }
}

// The row is as it was before, except that the ticks for which these cues are blocked have been
// added.
spec fn has_collisions(
  row: [Score],
  before: [Score],
  overlay: Overlay,
  cues: [Cue],
  position: Int,
  obstacles: [Obstacle],
) -> Bool {
  row.size == before.size and every at in 0..row.size {
    ticks = if at < cues.size { blocked_in(overlay, cues[at], position, obstacles) } else { 0 }
    row[at].exact() == before[at].exact().plus(Total { penalty: ticks })
  }
}

spec fn sum_of(scores: [Score]) -> Total {
  Total {
    penalty: scores.sum(score => score.penalty),
    cost: scores.sum(score => score.cost),
    moves: scores.sum(score => score.moves),
  }
}

// No running total overflows. A precondition can't say `are_scores_of` instead, since an importer's
// proofs don't know that `Rect.overlaps` returns.
spec fn can_add_up(scores: [Score]) -> Bool {
  every end in 0..=scores.size { is_chargeable(sum_of(scores[..end]), 1 << 62) }
}

spec fn are_totals_of(
  totals: [Score],
  overlay: Overlay,
  cues: [Cue],
  position: Int,
  regions: [Region],
  obstacles: [Obstacle],
) -> Bool {
  totals.size == cues.size + 1 and totals[0] == Score {} and every at in 0..cues.size {
    totals[at + 1].exact().minus(totals[at].exact())
      == score_in(overlay, cues[at], position, regions, obstacles)
  }
}

spec fn has_times_of(problem: CueProblem, overlay: Overlay, cues: [Cue]) -> Bool {
  has_cues(overlay, cues)
    and problem.count() == cues.size
    and problem.totals.size == overlay.positions.size
    and problem.min_hold == overlay.shortest_hold()
    and problem.times[cues.size] == cues[cues.size - 1].during.end
    and every at in 0..cues.size { problem.times[at] == cues[at].during.start }
}

spec fn has_prices_of(problem: CueProblem, cues: [Cue], prices: MovePrices) -> Bool {
  problem.count() == cues.size and every at in 1..cues.size {
    problem.move_costs[at - 1]
      == prices.cost_between(cues[at - 1].during.end, cues[at].during.start)
  }
}

spec fn has_scores_of(
  problem: CueProblem,
  overlay: Overlay,
  cues: [Cue],
  regions: [Region],
  obstacles: [Obstacle],
) -> Bool {
  every position in 0..problem.totals.size {
    are_totals_of(problem.totals[position], overlay, cues, position, regions, obstacles)
  }
}

// The placements show the cues in these positions.
spec fn takes(overlay: Overlay, cues: [Cue], placements: [Placement], positions: [Size]) -> Bool {
  rules.shows_cues(overlay, cues, placements)
    and positions.size == cues.size
    and every at in 0..cues.size { placements[at].position == positions[at] }
}

spec fn block_the_same(nearby: [Obstacle], all: [Obstacle], span: Span) -> Bool {
  every rect: Rect {
    every tick in span.start..span.end {
      is_blocked(nearby, rect, tick) == is_blocked(all, rect, tick)
    }
  }
}

spec fn time_shared(a: Span, b: Span) -> Int { max(min(a.end, b.end) - max(a.start, b.start), 0) }

// What one region adds to the cost of filling `rect` for this time.
spec fn owed(region: Region, rect: Rect, during: Span) -> Int {
  claim 0 <= result <= 1 << 94

  region.hidden_weight(rect) * time_shared(region.during, during)
}

proof fn regions_add_up(regions: [Region], rect: Rect, during: Span) {
  claim regions.sum(region => owed(region, rect, during))
    == rules.covering(regions, rect, during.start, during.end)
  decreases during.end - during.start

  if during.start < during.end {
    shorter = Span { start: during.start, end: during.end - 1 }
    regions_add_up(regions, rect, shorter)
    prove every region in regions {
      owed(region, rect, during)
        == owed(region, rect, shorter)
          + if region.during.start <= shorter.end < region.during.end {
            region.hidden_weight(rect)
          } else {
            0
          }
    }
  }
}

proof fn spans_add_up(blocked: [Span], obstacles: [Obstacle], rect: Rect, during: Span) {
  require rules.is_in_order_with_gaps(blocked)
  require every tick: Tick {
    rules.includes(blocked, tick) == is_blocked(obstacles, rect, tick)
  }

  claim blocked.sum(span => time_shared(span, during))
    == time_blocked(obstacles, rect, during.start, during.end)
  decreases during.end - during.start

  if during.start < during.end {
    shorter = Span { start: during.start, end: during.end - 1 }
    spans_add_up(blocked, obstacles, rect, shorter)
    tick_counts_once(blocked, during, shorter)
  }
}

proof fn tick_counts_once(spans: [Span], during: Span, shorter: Span) {
  require rules.is_in_order_with_gaps(spans),
    shorter.start == during.start,
    shorter.end == during.end - 1
  claim spans.sum(span => time_shared(span, during))
    == spans.sum(span => time_shared(span, shorter)) + Int(rules.includes(spans, shorter.end))
  decreases spans.size

  if spans.size > 0 { tick_counts_once(spans[..spans.size - 1], during, shorter) }
}

proof fn nearby_ones_suffice(overlay: Overlay, cue: Cue, nearby: [Obstacle], all: [Obstacle]) {
  require block_the_same(nearby, all, cue.during)
  claim every position in 0..overlay.positions.size {
    blocked_in(overlay, cue, position, all)
      == if nearby.size == 0 { 0 } else { blocked_in(overlay, cue, position, nearby) }
  }
}

proof fn cue_is_chargeable(rect: Rect, during: Span, regions: [Region], obstacles: [Obstacle]) {
  require regions.size <= max_regions
  claim is_chargeable(score_under(rect, during, regions, obstacles), during.end - during.start)
  claim time_blocked(obstacles, rect, during.start, during.end) <= during.end - during.start
  decreases during.end - during.start

  if during.start < during.end {
    cue_is_chargeable(rect, Span { start: during.start, end: during.end - 1 }, regions, obstacles)
  }
}

// No cue scores more than its time allows, and their times don't overlap.
proof fn scores_fit(
  row: [Score],
  overlay: Overlay,
  cues: [Cue],
  position: Int,
  regions: [Region],
  obstacles: [Obstacle],
  end: Int,
) {
  require regions.size <= max_regions, has_cues(overlay, cues), 1 <= end <= cues.size
  require are_scores_of(row, overlay, cues, position, regions, obstacles)
  claim is_chargeable(sum_of(row[..end]), cues[end - 1].during.end - cues[0].during.start)
  claim every each in 0..=end { is_chargeable(sum_of(row[..each]), 1 << 62) }
  decreases end

  cue_is_chargeable(
    rect_in(overlay, cues[end - 1], position),
    cues[end - 1].during,
    regions,
    obstacles,
  )
  if end > 1 {
    scores_fit(row, overlay, cues, position, regions, obstacles, end - 1)
  }
}

proof fn problem_is_steady(
  problem: CueProblem,
  overlay: Overlay,
  cues: [Cue],
  regions: [Region],
  obstacles: [Obstacle],
) {
  require regions.size <= max_regions, has_times_of(problem, overlay, cues)
  require has_scores_of(problem, overlay, cues, regions, obstacles)
  claim problem.is_steady()

  prove every position in 0..problem.totals.size {
    every at in 0..cues.size {
      is_chargeable(problem.charged(position, at, at + 1), problem.time(at + 1) - problem.time(at))
    }
  } by {
    cue_is_chargeable(rect_in(overlay, cues[at], position), cues[at].during, regions, obstacles)
  }
}

proof fn paths_agree(
  problem: CueProblem,
  overlay: Overlay,
  cues: [Cue],
  track: Track,
  positions: [Size],
) {
  require has_times_of(problem, overlay, cues), takes(overlay, cues, track.placements, positions)
  claim problem.is_path(positions) == rules.keeps_own_rules(overlay, track)

  all = track.placements
  prove are_in_sequence(cues.map(cue => cue.during))
  if overlay.is_still {
    // Its shortest stay is its whole time, so the search never moves it.
    never_moving_is_still(all)
  } else {
    prove every at in 0..cues.size { problem.time(at) == all[at].during.start }

    // With this step, the next one is quick to prove.
    prove every j in 0..cues.size {
      every i in 0..j { problem.time(i) < problem.time(j) }
    }

    prove problem.holds_until(positions, cues.size) == rules.stays_long_enough(overlay, all)
  }
}

proof fn never_moving_is_still(placements: [Placement]) {
  claim (every at in 1..placements.size { not rules.moves_at(placements, at) })
    == every each in placements { each.position == placements[0].position }
}

proof fn scores_agree(
  problem: CueProblem,
  overlay: Overlay,
  cues: [Cue],
  regions: [Region],
  obstacles: [Obstacle],
  prices: MovePrices,
  placements: [Placement],
  positions: [Size],
) {
  require has_times_of(problem, overlay, cues), has_prices_of(problem, cues, prices)
  require has_scores_of(problem, overlay, cues, regions, obstacles),
    takes(overlay, cues, placements, positions)
  claim problem.score_of(positions)
    == ranking.score_of(overlay, placements, regions, obstacles, prices)
      .plus(penalty_for(rules.pins_broken(overlay, placements)))

  prove every at in 0..cues.size {
    placements[at].rect == rect_in(overlay, cues[at], positions[at])
  }

  prove every at in 0..cues.size {
    problem.charged(positions[at], at, at + 1)
      == score_under(placements[at].rect, placements[at].during, regions, obstacles)
        .plus(penalty_for(Int(rules.breaks_pin(overlay, placements, at))))
  }

  scores_agree_until(problem, overlay, regions, obstacles, prices, placements, positions, cues.size)
}

proof fn scores_agree_until(
  problem: CueProblem,
  overlay: Overlay,
  regions: [Region],
  obstacles: [Obstacle],
  prices: MovePrices,
  placements: [Placement],
  positions: [Size],
  end: Int,
) {
  require 0 <= end <= placements.size, placements.size == positions.size == problem.count()
  require every at in 0..placements.size {
    placements[at].position == positions[at]
      and problem.charged(positions[at], at, at + 1)
        == score_under(placements[at].rect, placements[at].during, regions, obstacles)
          .plus(penalty_for(Int(rules.breaks_pin(overlay, placements, at))))
  }

  require every at in 1..placements.size {
    problem.move_costs[at - 1]
      == prices.cost_between(placements[at - 1].during.end, placements[at].during.start)
  }

  claim problem.score_until(positions, end)
    == Total {
      penalty: placements[..end].sum(
        each => time_blocked(obstacles, each.rect, each.during.start, each.during.end)
      ),
      cost: range_list(0, end)
        .sum(at => rules.cost_of_cue(placements, at, regions, prices.scene_changes, prices.costs)),
      moves: range_list(0, end).count(at => rules.moves_at(placements, at)),
    }.plus(penalty_for(range_list(0, end).count(at => rules.breaks_pin(overlay, placements, at))))

  decreases end

  if end > 0 {
    scores_agree_until(problem, overlay, regions, obstacles, prices, placements, positions, end - 1)
  }
}

// A track collides at most once for each tick.
proof fn collisions_fit(track: Track, obstacles: [Obstacle], end: Int) {
  spec all = track.placements

  require 1 <= end <= all.size

  claim 0
    <= all[..end].sum(
      each => time_blocked(obstacles, each.rect, each.during.start, each.during.end)
    )
    <= all[end - 1].during.end - all[0].during.start

  decreases end

  if end > 1 { collisions_fit(track, obstacles, end - 1) }
}

// It breaks no more pins than the rival, and if the rival breaks none, it scores no more.
spec fn ranks_no_worse(
  overlay: Overlay,
  track: Track,
  rival: Track,
  regions: [Region],
  obstacles: [Obstacle],
  prices: MovePrices,
) -> Bool {
  rules.pins_broken(overlay, track.placements) <= rules.pins_broken(overlay, rival.placements)
    and if rules.keeps_pins(overlay, rival) {
      ranking.score_of(overlay, track.placements, regions, obstacles, prices)
        .is_at_most(ranking.score_of(overlay, rival.placements, regions, obstacles, prices))
    } else {
      true
    }
}

proof fn pins_come_first(
  overlay: Overlay,
  track: Track,
  rival: Track,
  regions: [Region],
  obstacles: [Obstacle],
  prices: MovePrices,
) {
  spec score = ranking.score_of(overlay, track.placements, regions, obstacles, prices)
  spec other = ranking.score_of(overlay, rival.placements, regions, obstacles, prices)

  require track.placements.size > 0, rival.placements.size > 0
  require score.plus(penalty_for(rules.pins_broken(overlay, track.placements)))
    .is_at_most(other.plus(penalty_for(rules.pins_broken(overlay, rival.placements))))

  claim ranks_no_worse(overlay, track, rival, regions, obstacles, prices)

  collisions_fit(track, obstacles, track.placements.size)

  // The rival's collisions have the same bound.
  collisions_fit(rival, obstacles, rival.placements.size)

  // So one more broken pin outweighs any difference in collisions.
  prove 0 <= score.penalty < pin_penalty and 0 <= other.penalty < pin_penalty
}

proof fn best_route_is_best_track(
  problem: CueProblem,
  overlay: Overlay,
  cues: [Cue],
  regions: [Region],
  obstacles: [Obstacle],
  prices: MovePrices,
  route: CueRoute,
  track: Track,
) {
  require has_times_of(problem, overlay, cues), has_prices_of(problem, cues, prices)
  require has_scores_of(problem, overlay, cues, regions, obstacles),
    cue_search.is_best_route(problem, route)
  require takes(overlay, cues, track.placements, route.positions), track.cost == route.score.cost
  claim rules.breaks_fewest_pins(overlay, track)
  claim if rules.keeps_pins(overlay, track) {
    ranking.is_best(overlay, track, regions, obstacles, prices)
  }

  scores_agree(
    problem, overlay, cues, regions, obstacles, prices, track.placements, route.positions,
  )
  prove every rival: Track {
    if rules.keeps_own_rules(overlay, rival) {
      ranks_no_worse(overlay, track, rival, regions, obstacles, prices)
    }
  } by {
    positions = rival.placements.map(each => each.position)
    paths_agree(problem, overlay, cues, rival, positions)
    scores_agree(problem, overlay, cues, regions, obstacles, prices, rival.placements, positions)
    pins_come_first(overlay, track, rival, regions, obstacles, prices)
  }
}

proof fn broken_pin_leaves_no_path(overlay: Overlay, track: Track, at: Int) {
  require rules.breaks_fewest_pins(overlay, track), rules.breaks_pin(overlay, track.placements, at)
  claim rules.is_overpinned(overlay, track.placements[at].during.start)

  // This pin is among those that are counted, so even the fewest is more than none.
  prove range_list(0, track.placements.size)[at] == at
}
