// Places an overlay that has cues, by scoring each cue in each position.

part proofs/cue_placing

import ./cue_problem { CueProblem, is_chargeable }
import ./cue_search { CueRoute }
import ./geometry { Rect, Span, Tick, are_in_sequence }
import ./moves { MovePrices }
import ./obstacle { Obstacle, blocked_spans, is_blocked, time_blocked }
import ./overlay { Cue, Overlay, Placement, Track }
import ./ranking
import ./rules
import ./score { Score, pin_penalty }
import ./span_index { SpanIndex }
import ./timeline { Region, max_regions }
import ./total { Total }

// The overlay can't move enough to keep all its pins. A track that breaks the fewest breaks the pin
// of the cue that starts at `at`.
pub data BrokenPin { at: Tick }

// Returns the cheapest track that keeps the pins and avoids the obstacles. If none avoids them, it
// returns one that overlaps them for the least time. `cues` are the overlay's own.
pub fn best_cue_track(
  overlay: Overlay,
  cues: [Cue],
  regions: [Region],
  obstacles: [Obstacle],
  prices: MovePrices,
) -> Track fails BrokenPin {
  proved require regions.size <= max_regions and has_cues(overlay, cues)
  claim never panics
  claim if succeeds { ranking.is_best(overlay, result, regions, obstacles, prices) }
  claim if fails BrokenPin(broken) { rules.is_overpinned(overlay, broken.at) }

  if cues.is_empty() { return Track { placements: [], cost: 0 } }

  problem = problem_for(overlay, cues, regions, obstacles, prices)
  route = cue_search.best_route(problem)
  track = track_of(overlay, cues, route)
  proof best_route_is_best_track(problem, overlay, cues, regions, obstacles, prices, route, track)
  for at, cue in cues {
    if is_pinned_elsewhere(cue, route.positions[at]) {
      proof broken_pin_leaves_no_path(overlay, track, at)
      fail BrokenPin { at: cue.during.start }
    }
  }

  track
}

fn is_pinned_elsewhere(cue: Cue, position: Size) -> Bool {
  cue.pin is some(pinned) and pinned != position
}

fn track_of(overlay: Overlay, cues: [Cue], route: CueRoute) -> Track {
  proved require has_cues(overlay, cues) and route.positions.size == cues.size
  proved require every position in route.positions { position < overlay.positions.size }
  claim never panics
  claim takes(overlay, cues, result.placements, route.positions) and result.cost == route.score.cost

  placements = List.filled_by(cues.size, at => place(overlay, cues[at], route.positions[at]))
  Track { placements, cost: route.score.cost }
}

fn problem_for(
  overlay: Overlay,
  cues: [Cue],
  regions: [Region],
  obstacles: [Obstacle],
  prices: MovePrices,
) -> CueProblem {
  proved require regions.size <= max_regions and has_cues(overlay, cues) and cues.size > 0
  claim never panics
  claim has_times_of(result, overlay, cues) and has_prices_of(result, cues, prices)
  claim has_scores_of(result, overlay, cues, regions, obstacles)
  claim result.is_steady()

  scores = score_cues(overlay, cues, regions, obstacles)

  // Each row is freed once it's added up, since a long track's rows take most of its memory.
  var totals = List<List<Score>>()
  for position, row in take scores {
    invariant totals.size == position and every done in 0..position {
      are_totals_of(totals[done], overlay, cues, done, regions, obstacles)
    }

    proof scores_fit(row, overlay, cues, position, regions, obstacles, cues.size)
    totals.push(running_totals(row))
  }

  problem = CueProblem {
    times: cues.map(cue => cue.during.start) + [cues[cues.size - 1].during.end],
    min_hold: overlay.shortest_hold(),
    move_costs: List.filled_by(
      cues.size - 1,
      at => prices.between(cues[at].during.end, cues[at + 1].during.start),
    ),
    totals,
  }

  proof problem_is_steady(problem, overlay, cues, regions, obstacles)
  problem
}

fn place(overlay: Overlay, cue: Cue, position: Size) -> Placement {
  rect = if cue.rects is some(own) { own[position] } else { overlay.positions[position] }
  Placement { during: cue.during, rect, position }
}

// Returns a row for each position, with what each cue scores there apart from any move. That's its
// score on an empty screen, plus a penalty for each tick that it spends over an obstacle.
fn score_cues(
  overlay: Overlay,
  cues: [Cue],
  regions: [Region],
  obstacles: [Obstacle],
) -> List<List<Score>> {
  proved require regions.size <= max_regions and has_cues(overlay, cues)
  claim never panics
  claim result.size == overlay.positions.size and every position in 0..result.size {
    are_scores_of(result[position], overlay, cues, position, regions, obstacles)
  }

  // With `List.filled_by`, the proof takes a long search.
  var scores = List<List<Score>>()
  for position in 0..overlay.positions.size {
    invariant scores.size == position and every done in 0..position {
      are_scores_of(scores[done], overlay, cues, done, regions, [])
    }

    scores.push(scores_alone(overlay, cues, position, regions))
  }

  add_collisions(edit scores, overlay, cues, obstacles)
  scores
}

// Returns what each cue scores in this position, if there are no obstacles.
fn scores_alone(overlay: Overlay, cues: [Cue], position: Size, regions: [Region]) -> List<Score> {
  proved require regions.size <= max_regions and has_cues(overlay, cues)
  proved require position < overlay.positions.size
  claim never panics
  claim are_scores_of(result, overlay, cues, position, regions, [])
  claim every score in result { score.penalty <= pin_penalty }

  costs = covering_costs(overlay, cues, position, regions)
  List.filled_by(cues.size, at => Score {
    penalty: if is_pinned_elsewhere(cues[at], position) { pin_penalty } else { 0 },
    cost: costs[at],
  })
}

// Returns what each cue pays for what it covers in this position.
fn covering_costs(overlay: Overlay, cues: [Cue], position: Size, regions: [Region]) -> List<i128> {
  proved require regions.size <= max_regions and has_cues(overlay, cues)
  proved require position < overlay.positions.size
  claim never panics
  claim result.size == cues.size
    and every i in 0..cues.size { result[i] == cost_in(overlay, cues[i], position, regions) }

  bounds = overlay.positions[position]
  rects = rects_in(overlay, cues, position)
  var costs = List.filled<i128>(cues.size, 0)
  for at, region in regions {
    invariant every cost in costs { 0 <= cost <= at << 94 }
    invariant every i in 0..cues.size {
      costs[i] == regions[..at].sum(
        each => owed(each, rect_in(overlay, cues[i], position), cues[i].during)
      )
    }

    if region.rect.overlaps(bounds) { charge_for(region, cues, rects, edit costs) }
  }

  prove every cue in cues {
    regions.sum(region => owed(region, rect_in(overlay, cue, position), cue.during))
      == cost_in(overlay, cue, position, regions)
  } by {
    regions_add_up(regions, rect_in(overlay, cue, position), cue.during)
  }

  costs
}

// This is a function of its own so that an importer can prove that it never panics.
fn rects_in(overlay: Overlay, cues: [Cue], position: Size) -> List<Rect> {
  proved require has_cues(overlay, cues) and position < overlay.positions.size
  claim never panics
  claim result.size == cues.size
    and every at in 0..cues.size { result[at] == rect_in(overlay, cues[at], position) }

  cues.map(cue => place(overlay, cue, position).rect)
}

// `rects` has what each cue fills.
fn charge_for(region: Region, cues: [Cue], rects: [Rect], edit costs: List<i128>) {
  proved require are_in_sequence(cues.map(cue => cue.during))

  // Testing this once spares the loop two tests for each cue.
  require cues.size == rects.size == costs.size
  proved require every cost in costs { 0 <= cost <= 1 << 124 }
  claim never panics
  claim costs.size == cues.size and every i in 0..costs.size {
    costs[i] == (old costs)[i] + owed(region, rects[i], cues[i].during)
  }

  first = cues.partition_point(cue => cue.during.end <= region.during.start)
  for at in first..cues.size {
    during = cues[at].during
    if during.start >= region.during.end { break }
    costs[at] += i128(region.cost_per_tick(rects[at])) * shared_ticks(region.during, during)
  }
}

// Adds 1 to a cue's penalty in each position, for each tick that it would be blocked there.
fn add_collisions(
  edit scores: List<List<Score>>,
  overlay: Overlay,
  cues: [Cue],
  obstacles: [Obstacle],
) {
  proved require has_cues(overlay, cues) and scores.size == overlay.positions.size
  proved require every row in scores {
    row.size == cues.size and every score in row { score.penalty <= pin_penalty }
  }

  claim never panics
  claim scores.size == old scores.size and every position in 0..scores.size {
    has_collisions(scores[position], (old scores)[position], overlay, cues, position, obstacles)
  }

  // The screen gave the obstacles for all of the cues together. Without an index of their own, each
  // cue would have to read them all, or search the whole screen again.
  index = SpanIndex.new(obstacles.map(obstacle => obstacle.placement.during))
  for at, cue in cues {
    // The cues before this one have their collisions, and the rest are as they were.
    invariant scores.size == old scores.size and every each in 0..scores.size {
      has_collisions(scores[each], (old scores)[each], overlay, cues[..at], each, obstacles)
    }

    // For speed, one lookup serves all of the positions, and a cue with no obstacles is skipped.
    nearby = obstacles_during(cue.during, index, obstacles)
    proof nearby_ones_suffice(overlay, cue, nearby, obstacles)
    if nearby.is_empty() { continue }
    for position in 0..scores.size {
      invariant scores.size == old scores.size and every each in 0..scores.size {
        done = cues[..at + Int(each < position)]
        has_collisions(scores[each], (old scores)[each], overlay, done, each, obstacles)
      }

      // Most positions aren't blocked, and reaching into each one's row is slow.
      ticks = ticks_blocked(place(overlay, cue, position), nearby)
      if ticks > 0 { scores[position][at].penalty += ticks }
    }
  }
}

fn obstacles_during(span: Span, index: SpanIndex, obstacles: [Obstacle]) -> List<Obstacle> {
  proved require index.spans == obstacles.map(obstacle => obstacle.placement.during)
  claim never panics
  claim block_the_same(result, obstacles, span)

  index.overlapping([span]).map(at => obstacles[at])
}

fn ticks_blocked(placement: Placement, obstacles: [Obstacle]) -> Int {
  claim never panics
  claim 0 <= result <= placement.during.end - placement.during.start
  claim result
    == time_blocked(obstacles, placement.rect, placement.during.start, placement.during.end)

  blocked = blocked_spans(placement.rect, obstacles)
  proof spans_add_up(blocked, obstacles, placement.rect, placement.during)
  Int(blocked.sum(span => i128(shared_ticks(span, placement.during))))
}

fn shared_ticks(a: Span, b: Span) -> Int { max(min(a.end, b.end) - max(a.start, b.start), 0) }

// Returns the sum of none of the scores, then of the first, of the first two and so on.
fn running_totals(scores: [Score]) -> List<Score> {
  proved require can_add_up(scores)
  claim never panics
  claim result.size == scores.size + 1 and result[0] == Score {} and every at in 0..scores.size {
    result[at + 1].exact().minus(result[at].exact()) == scores[at].exact()
  }

  var totals: List<Score> = [Score {}]
  totals.reserve(scores.size)
  for at, score in scores {
    invariant totals.size == at + 1 and totals[at].exact() == sum_of(scores[..at])

    totals.push(totals[at].plus(score))
  }

  totals
}
