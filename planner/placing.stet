// Places one overlay, among the regions and the earlier overlays that share its time.

part proofs/placing

import ./geometry { Rect, Span, Tick }
import ./moves { MovePrices }
import ./overlay { Overlay, Placement, Track }
import ./problem { Hold, Problem, follows, no_path_beats_best }
import ./rules
import ./score { Rate }
import ./search
import ./spans
import ./tariff { Charge, Tariff, charged_at }
import ./timeline { Region, max_regions }
import ./total { Total }

// A placement of an earlier overlay, with that overlay's index.
pub data Obstacle { overlay: Size, placement: Placement }

// An earlier overlay that a track runs into, and when.
pub data Collision { overlay: Size, at: Tick }

pub spec fn is_blocked(obstacles: [Obstacle], rect: Rect, tick: Int) -> Bool {
  any each in obstacles {
    each.placement.during.start <= tick < each.placement.during.end
      and each.placement.rect.overlaps(rect)
  }
}

pub spec fn time_blocked(obstacles: [Obstacle], rect: Rect, start: Int, end: Int) -> Int {
  range_list(start, end).count(tick => is_blocked(obstacles, rect, tick))
}

pub spec fn score_of(
  overlay: Overlay,
  placements: [Placement],
  regions: [Region],
  obstacles: [Obstacle],
  prices: MovePrices,
) -> Total {
  Total {
    collisions: placements.sum(
      each => time_blocked(obstacles, each.rect, each.during.start, each.during.end)
    ),
    cost: rules.cost_of(overlay, placements, regions, prices.scene_changes, prices.costs),
    moves: rules.moves_of(overlay, placements),
  }
}

// The track is a path with its true cost, and no other path scores less.
pub spec fn is_best(
  overlay: Overlay,
  track: Track,
  regions: [Region],
  obstacles: [Obstacle],
  prices: MovePrices,
) -> Bool {
  score = score_of(overlay, track.placements, regions, obstacles, prices)
  rules.is_path(overlay, track) and track.cost == score.cost and every rival: Track {
    if rules.is_path(overlay, rival) {
      score.is_at_most(score_of(overlay, rival.placements, regions, obstacles, prices))
    }
  }
}

// Returns the cheapest track that avoids the obstacles. If none does, it returns one that overlaps
// them for the least time. It's for an overlay without cues.
pub fn best_track(
  overlay: Overlay,
  regions: [Region],
  obstacles: [Obstacle],
  prices: MovePrices,
) -> Track {
  proved require regions.size <= max_regions and overlay.cues is none
  claim never panics
  claim is_best(overlay, result, regions, obstacles, prices)

  if overlay.during.length() == 0 { return Track { placements: [], cost: 0 } }

  tariffs = overlay.positions.map(rect => tariff_at(rect, regions, obstacles))
  problem = Problem {
    during: overlay.during,
    min_hold: overlay.shortest_hold(),
    tariffs,
    prices,
    regions: proof_only(regions),
  }

  prove every i in 0..tariffs.size { follows(tariffs[i], regions) } by {
    tariff_follows_regions(tariffs[i], overlay.positions[i], regions, obstacles)
  }

  route = search.best_route(problem)
  placements = route.holds.map(hold => Placement {
    during: hold.during,
    rect: overlay.positions[hold.position],
    position: hold.position,
  })

  proof scores_agree(problem, overlay, regions, obstacles, route.holds, placements)
  prove every rival: Track {
    if rules.is_path(overlay, rival) {
      route.score.exact()
        .is_at_most(score_of(overlay, rival.placements, regions, obstacles, prices))
    }
  } by {
    no_rival_beats_best(problem, overlay, regions, obstacles, rival)
  }

  Track { placements, cost: route.score.cost }
}

fn tariff_at(rect: Rect, regions: [Region], obstacles: [Obstacle]) -> Tariff {
  proved require regions.size <= max_regions
  claim never panics
  claim is_tariff_of(result, rect, regions, obstacles)

  var charges = List<Charge>()
  for at, region in regions {
    invariant charges.sum(charge => charge.rate.cost) <= at << 32
    invariant every tick: Tick {
      charged_at(charges, tick) == Total { cost: rules.covering_at(regions[..at], rect, tick) }
    }

    cost = region.cost_per_tick(rect)
    if cost > 0 {
      charges.push(Charge { during: region.during, rate: Rate { cost } })
    }
  }

  blocked = blocked_spans(rect, obstacles)
  for at, during in blocked {
    invariant charges.sum(charge => charge.rate.cost) <= regions.size << 32
    invariant every tick: Tick {
      charged_at(charges, tick) == Total {
        collisions: Int(rules.includes(blocked[..at], tick)),
        cost: rules.covering_at(regions, rect, tick),
      }
    }

    charges.push(Charge { during, rate: Rate { collisions: 1 } })
  }

  Tariff.new(charges)
}

// The spans are joined, so that a tick over several obstacles is still just one collision.
pub fn blocked_spans(rect: Rect, obstacles: [Obstacle]) -> List<Span> {
  claim every tick: Tick {
    rules.includes(result, tick) == is_blocked(obstacles, rect, tick)
  }

  claim rules.is_in_order_with_gaps(result)

  var blocked = List<Span>()
  for at, obstacle in obstacles {
    invariant every tick: Tick {
      rules.includes(blocked, tick) == is_blocked(obstacles[..at], rect, tick)
    }

    if obstacle.placement.rect.overlaps(rect) { blocked.push(obstacle.placement.during) }
  }

  spans.union(blocked)
}

pub spec fn runs_into(track: Track, other: Placement, tick: Int) -> Bool {
  other.during.has(tick)
    and any each in track.placements { each.during.has(tick) and other.rect.overlaps(each.rect) }
}

// Returns the first collision with each obstacle that the track runs into.
pub fn find_collisions(track: Track, obstacles: [Obstacle]) -> List<Collision> {
  claim result.is_empty() == every obstacle in obstacles {
    every placement in track.placements { not rules.collide(placement, obstacle.placement) }
  }

  claim every collision in result {
    any obstacle in obstacles {
      obstacle.overlay == collision.overlay and runs_into(track, obstacle.placement, collision.at)
    }
  }

  obstacles.filter_map(obstacle => first_collision(track, obstacle))
}

fn first_collision(track: Track, obstacle: Obstacle) -> Collision? {
  claim (result is none)
    == every placement in track.placements { not rules.collide(placement, obstacle.placement) }
  claim if result is some(collision) {
    obstacle.overlay == collision.overlay and runs_into(track, obstacle.placement, collision.at)
  }

  for placement in track.placements_during(obstacle.placement.during) {
    both = placement.during.intersection(obstacle.placement.during) else continue
    if placement.rect.overlaps(obstacle.placement.rect) {
      return Collision { overlay: obstacle.overlay, at: both.start }
    }
  }

  none
}
