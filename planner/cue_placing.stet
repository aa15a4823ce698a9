// Places an overlay that has cues, by scoring each cue in each position.

import ./cue_problem { CueProblem }
import ./cue_search
import ./geometry { Rect, Span }
import ./moves { MovePrices }
import ./overlay { Cue, Overlay, Placement, Track }
import ./placing { Obstacle }
import ./score { Score }
import ./span_index { SpanIndex }
import ./timeline { Region }

// Returns the cheapest track that avoids the obstacles. If none does, it returns one that overlaps
// them for the least time. `cues` are the overlay's own.
pub fn best_track(
  overlay: Overlay,
  cues: [Cue],
  regions: [Region],
  obstacles: [Obstacle],
  prices: MovePrices,
) -> Track {
  last = cues.last() else return Track { placements: [], cost: 0 }
  nearby = obstacles_by_cue(cues, obstacles)
  route = cue_search.best_route(CueProblem {
    times: cues.map(cue => cue.during.start) + [last.during.end],
    min_hold: overlay.shortest_hold(),
    move_costs: List.filled_by(
      cues.size - 1,
      at => prices.between(cues[at].during.end, cues[at + 1].during.start),
    ),
    totals: List.filled_by(overlay.positions.size, position => {
      placements = cues.map(cue => place(overlay, cue, position))
      totals_of(placements, overlay.positions[position], regions, nearby)
    }),
  })

  placements = List.filled_by(cues.size, at => place(overlay, cues[at], route.positions[at]))
  Track { placements, cost: route.score.cost }
}

fn place(overlay: Overlay, cue: Cue, position: Size) -> Placement {
  rect = if cue.rects is some(own) { own[position] } else { overlay.positions[position] }
  Placement { during: cue.during, rect, position }
}

fn obstacles_by_cue(cues: [Cue], obstacles: [Obstacle]) -> List<List<Obstacle>> {
  times = SpanIndex.new(obstacles.map(obstacle => obstacle.placement.during))
  cues.map(cue => times.overlapping(cue.during).map(at => obstacles[at]))
}

// Returns the score of the first placement, then of the first two and so on, after that of none.
// They're all inside `bounds`, and `nearby` has the obstacles that share each one's time.
fn totals_of(
  placements: [Placement],
  bounds: Rect,
  regions: [Region],
  nearby: [List<Obstacle>],
) -> List<Score> {
  costs = covering_costs(placements, bounds, regions)
  var totals: List<Score> = [Score {}]
  for at, placement in placements {
    collisions = ticks_blocked(placement, nearby[at])
    totals.push(totals[at].plus(Score { collisions, cost: costs[at] }))
  }

  totals
}

// Returns what each placement pays for what it covers.
fn covering_costs(placements: [Placement], bounds: Rect, regions: [Region]) -> List<i128> {
  var costs = List.filled<i128>(placements.size, 0)
  for region in regions {
    if region.rect.overlaps(bounds) { charge_for(region, placements, edit costs) }
  }

  costs
}

fn charge_for(region: Region, placements: [Placement], edit costs: List<i128>) {
  first = placements.partition_point(each => each.during.end <= region.during.start)
  for at in first..placements.size {
    Placement { during, rect, .. } = placements[at]
    if during.start >= region.during.end { break }
    costs[at] += i128(region.cost_per_tick(rect)) * shared_ticks(region.during, during)
  }
}

fn ticks_blocked(placement: Placement, obstacles: [Obstacle]) -> Int {
  placing.blocked_spans(placement.rect, obstacles).sum(span => shared_ticks(span, placement.during))
}

fn shared_ticks(a: Span, b: Span) -> Int { max(min(a.end, b.end) - max(a.start, b.start), 0) }
