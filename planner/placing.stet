// Places one overlay, among the regions and the earlier overlays that share its time.

import ./geometry { Rect, Span, Tick }
import ./moves { MovePrices }
import ./overlay { Overlay, Placement, Track }
import ./problem { Problem }
import ./rules
import ./score { Rate }
import ./search
import ./spans
import ./tariff { Charge, Tariff }
import ./timeline { Region }

// A placement of an earlier overlay, with that overlay's index.
pub data Obstacle { overlay: Size, placement: Placement }

// An earlier overlay that a track runs into, and when.
pub data Collision { overlay: Size, at: Tick }

// Returns the cheapest track that avoids the obstacles. If none does, it returns one that overlaps
// them for the least time.
pub fn best_track(
  overlay: Overlay,
  regions: [Region],
  obstacles: [Obstacle],
  prices: MovePrices,
) -> Track {
  claim rules.keeps_own_rules(overlay, result)

  if overlay.during.length() == 0 { return Track { placements: [], cost: 0 } }

  tariffs = overlay.positions.map(rect => tariff_at(rect, regions, obstacles))
  problem = Problem { during: overlay.during, min_hold: overlay.shortest_hold(), tariffs, prices }
  route = search.best_route(problem)
  placements = route.holds.map(hold => Placement {
    during: hold.during,
    rect: overlay.positions[hold.position],
    position: hold.position,
  })

  Track { placements, cost: route.score.cost }
}

fn tariff_at(rect: Rect, regions: [Region], obstacles: [Obstacle]) -> Tariff {
  var charges = List<Charge>()
  for region in regions {
    cost = region.cost_per_tick(rect)
    if cost > 0 {
      charges.push(Charge { during: region.during, rate: Rate { cost } })
    }
  }

  for during in blocked_spans(rect, obstacles) {
    charges.push(Charge { during, rate: Rate { collisions: 1 } })
  }

  Tariff.new(charges)
}

// The spans are joined, so that a tick over several obstacles is still just one collision.
fn blocked_spans(rect: Rect, obstacles: [Obstacle]) -> List<Span> {
  var blocked = List<Span>()
  for obstacle in obstacles {
    if obstacle.placement.rect.overlaps(rect) { blocked.push(obstacle.placement.during) }
  }

  spans.union(blocked)
}

// Returns a collision between the track and an obstacle, if there is one.
pub fn find_collision(track: Track, obstacles: [Obstacle]) -> Collision? {
  claim (result is none) == every obstacle in obstacles {
    every placement in track.placements { not rules.collide(placement, obstacle.placement) }
  }

  for obstacle in obstacles {
    for placement in track.placements_during(obstacle.placement.during) {
      both = placement.during.intersection(obstacle.placement.during) else continue
      if placement.rect.overlaps(obstacle.placement.rect) {
        return Collision { overlay: obstacle.overlay, at: both.start }
      }
    }
  }

  none
}
