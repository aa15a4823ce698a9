// Places an overlay that has cues, by scoring each cue in each position.

part proofs/cue_placing

import ./cue_problem { CueProblem, is_chargeable }
import ./cue_search { CueRoute }
import ./geometry { Rect, Span, Tick, are_in_sequence }
import ./moves { MovePrices }
import ./obstacle { Obstacle, blocked_spans, is_blocked, time_blocked }
import ./overlay { Cue, Overlay, Placement, Track }
import ./ranking
import ./rules
import ./score { Score, pin_penalty }
import ./span_index { SpanIndex }
import ./timeline { Region, max_regions }
import ./total { Total }

// The overlay can't move enough to keep all its pins. A track that breaks the fewest breaks the pin
// of the cue that starts at `at`.
pub data BrokenPin { at: Tick }

// Returns the cheapest track that keeps the pins and avoids the obstacles. If none avoids them, it
// returns one that overlaps them for the least time. `cues` are the overlay's own.
pub fn best_cue_track(
  overlay: Overlay,
  cues: [Cue],
  regions: [Region],
  obstacles: [Obstacle],
  prices: MovePrices,
) -> Track fails BrokenPin {
  proved require regions.size <= max_regions and has_cues(overlay, cues)
  claim never panics
  claim if succeeds { ranking.is_best(overlay, result, regions, obstacles, prices) }
  claim if fails BrokenPin(broken) { rules.is_overpinned(overlay, broken.at) }

  if cues.is_empty() { return Track { placements: [], cost: 0 } }

  problem = problem_for(overlay, cues, regions, obstacles, prices)
  route = cue_search.best_route(problem)
  track = track_of(overlay, cues, route)
  proof best_route_is_best_track(problem, overlay, cues, regions, obstacles, prices, route, track)
  for at, cue in cues {
    if is_pinned_elsewhere(cue, route.positions[at]) {
      proof broken_pin_leaves_no_path(overlay, track, at)
      fail BrokenPin { at: cue.during.start }
    }
  }

  track
}

fn is_pinned_elsewhere(cue: Cue, position: Size) -> Bool {
  cue.pin is some(pinned) and pinned != position
}

fn track_of(overlay: Overlay, cues: [Cue], route: CueRoute) -> Track {
  proved require has_cues(overlay, cues) and route.positions.size == cues.size
  proved require every position in route.positions { position < overlay.positions.size }
  claim never panics
  claim takes(overlay, cues, result.placements, route.positions) and result.cost == route.score.cost

  placements = List.filled_by(cues.size, at => place(overlay, cues[at], route.positions[at]))
  Track { placements, cost: route.score.cost }
}

fn problem_for(
  overlay: Overlay,
  cues: [Cue],
  regions: [Region],
  obstacles: [Obstacle],
  prices: MovePrices,
) -> CueProblem {
  proved require regions.size <= max_regions and has_cues(overlay, cues) and cues.size > 0
  claim never panics
  claim has_times_of(result, overlay, cues) and has_prices_of(result, cues, prices)
  claim has_scores_of(result, overlay, cues, regions, obstacles)
  claim result.is_steady()

  obstacle_times = SpanIndex.new(obstacles.map(obstacle => obstacle.placement.during))
  blocked = cues.map(cue => blocked_times(overlay, cue, obstacle_times, obstacles))
  var totals = List<List<Score>>()
  for position in 0..overlay.positions.size {
    invariant totals.size == position and every done in 0..position {
      are_totals_of(totals[done], overlay, cues, done, regions, obstacles)
    }

    totals.push(totals_in(overlay, cues, position, regions, blocked, proof_only(obstacles)))
  }

  problem = CueProblem {
    times: cues.map(cue => cue.during.start) + [cues[cues.size - 1].during.end],
    min_hold: overlay.shortest_hold(),
    move_costs: List.filled_by(
      cues.size - 1,
      at => prices.between(cues[at].during.end, cues[at + 1].during.start),
    ),
    totals,
  }

  proof problem_is_steady(problem, overlay, cues, regions, obstacles)
  problem
}

fn place(overlay: Overlay, cue: Cue, position: Size) -> Placement {
  rect = if cue.rects is some(own) { own[position] } else { overlay.positions[position] }
  Placement { during: cue.during, rect, position }
}

fn placements_in(overlay: Overlay, cues: [Cue], position: Size) -> List<Placement> {
  proved require has_cues(overlay, cues) and position < overlay.positions.size
  claim never panics
  claim rules.shows_cues(overlay, cues, result) and are_in_sequence(result.map(each => each.during))
  claim every each in result {
    each.position == position and lies_in(each.rect, overlay.positions[position])
  }

  cues.map(cue => place(overlay, cue, position))
}

// Returns how long the cue would collide for in each position, or none if nothing shares its time.
// Its obstacles are looked up once for all of its positions.
fn blocked_times(
  overlay: Overlay,
  cue: Cue,
  times: SpanIndex,
  obstacles: [Obstacle],
) -> List<Int>? {
  proved require times.spans == obstacles.map(obstacle => obstacle.placement.during)
  proved require (cue.rects else overlay.positions).size == overlay.positions.size
  claim never panics
  claim are_times_of(result, overlay, cue, obstacles) and could_be_times_of(result, overlay, cue)

  nearby = obstacles_during(cue.during, times, obstacles)
  if nearby.is_empty() { return none }
  List.filled_by(
    overlay.positions.size,
    position => ticks_blocked(place(overlay, cue, position), nearby),
  )
}

fn obstacles_during(span: Span, times: SpanIndex, obstacles: [Obstacle]) -> List<Obstacle> {
  proved require times.spans == obstacles.map(obstacle => obstacle.placement.during)
  claim never panics
  claim block_the_same(result, obstacles, span)

  times.overlapping([span]).map(at => obstacles[at])
}

// Returns what none of the cues score in this position, then the first, the first two and so on.
fn totals_in(
  overlay: Overlay,
  cues: [Cue],
  position: Size,
  regions: [Region],
  blocked: [List<Int>?],
  obstacles: ProofOnly<List<Obstacle>>,
) -> List<Score> {
  proved require regions.size <= max_regions and has_cues(overlay, cues) and cues.size > 0
  proved require position < overlay.positions.size
  proved require blocked.size == cues.size
    and every at in 0..cues.size { could_be_times_of(blocked[at], overlay, cues[at]) }
  claim never panics
  claim if are_blocked_times(blocked, overlay, cues, obstacles) {
    are_totals_of(result, overlay, cues, position, regions, obstacles)
  }

  placements = placements_in(overlay, cues, position)
  costs = covering_costs(placements, overlay.positions[position], regions)
  var totals: List<Score> = [Score {}]
  for at, placement in placements {
    invariant totals.size == at + 1
    invariant if are_blocked_times(blocked, overlay, cues, obstacles) {
      are_totals_of(totals, overlay, cues[..at], position, regions, obstacles)
    }

    invariant is_chargeable(
      totals[at].exact(),
      if at == 0 { 0 } else { cues[at - 1].during.end - cues[0].during.start },
    )

    proof cue_is_chargeable(placement.rect, placement.during, regions, obstacles)
    for_pin = if is_pinned_elsewhere(cues[at], position) { pin_penalty } else { 0 }
    ticks = if blocked[at] is some(times) { times[position] } else { 0 }
    score = Score { penalty: for_pin + ticks, cost: costs[at] }
    totals.push(totals[at].plus(score))
  }

  totals
}

// Returns what each placement pays for what it covers. They're all inside `bounds`.
fn covering_costs(placements: [Placement], bounds: Rect, regions: [Region]) -> List<i128> {
  proved require regions.size <= max_regions
    and are_in_sequence(placements.map(each => each.during))
  proved require every each in placements { lies_in(each.rect, bounds) }
  claim never panics
  claim result.size == placements.size and every i in 0..placements.size {
    result[i] == rules.covering(
      regions,
      placements[i].rect,
      placements[i].during.start,
      placements[i].during.end,
    )
  }

  var costs = List.filled<i128>(placements.size, 0)
  for at, region in regions {
    invariant every cost in costs { 0 <= cost <= at << 94 }
    invariant every i in 0..placements.size {
      costs[i] == regions[..at].sum(each => owed(each, placements[i].rect, placements[i].during))
    }

    if region.rect.overlaps(bounds) { charge_for(region, placements, edit costs) }
  }

  prove every each in placements {
    regions.sum(region => owed(region, each.rect, each.during))
      == rules.covering(regions, each.rect, each.during.start, each.during.end)
  } by {
    regions_add_up(regions, each.rect, each.during)
  }

  costs
}

fn charge_for(region: Region, placements: [Placement], edit costs: List<i128>) {
  proved require are_in_sequence(placements.map(each => each.during))
    and costs.size == placements.size
  proved require every cost in costs { 0 <= cost <= 1 << 124 }
  claim never panics
  claim costs.size == placements.size and every i in 0..costs.size {
    costs[i] == (old costs)[i] + owed(region, placements[i].rect, placements[i].during)
  }

  first = placements.partition_point(each => each.during.end <= region.during.start)
  for at in first..placements.size {
    Placement { during, rect, .. } = placements[at]
    if during.start >= region.during.end { break }
    costs[at] += i128(region.cost_per_tick(rect)) * shared_ticks(region.during, during)
  }
}

fn ticks_blocked(placement: Placement, obstacles: [Obstacle]) -> Int {
  claim never panics
  claim 0 <= result <= placement.during.end - placement.during.start
  claim result
    == time_blocked(obstacles, placement.rect, placement.during.start, placement.during.end)

  blocked = blocked_spans(placement.rect, obstacles)
  proof spans_add_up(blocked, obstacles, placement.rect, placement.during)
  Int(blocked.sum(span => i128(shared_ticks(span, placement.during))))
}

fn shared_ticks(a: Span, b: Span) -> Int { max(min(a.end, b.end) - max(a.start, b.start), 0) }
