// The placements of earlier overlays, and when they're in a later one's way.

import ./geometry { Rect, Span, Tick }
import ./overlay { Placement, Track }
import ./rules
import ./spans

// A placement of an earlier overlay, with that overlay's index.
pub data Obstacle { overlay: Size, placement: Placement }

// An earlier overlay that a track runs into, and when.
pub data Collision { overlay: Size, at: Tick }

pub spec fn is_blocked(obstacles: [Obstacle], rect: Rect, tick: Int) -> Bool {
  any each in obstacles {
    each.placement.during.start <= tick < each.placement.during.end
      and each.placement.rect.overlaps(rect)
  }
}

pub spec fn time_blocked(obstacles: [Obstacle], rect: Rect, start: Int, end: Int) -> Int {
  range_list(start, end).count(tick => is_blocked(obstacles, rect, tick))
}

// The spans are joined, so that a tick over several obstacles is still just one collision.
pub fn blocked_spans(rect: Rect, obstacles: [Obstacle]) -> List<Span> {
  claim every tick: Tick {
    rules.includes(result, tick) == is_blocked(obstacles, rect, tick)
  }

  claim rules.is_in_order_with_gaps(result)

  var blocked = List<Span>()
  for at, obstacle in obstacles {
    invariant every tick: Tick {
      rules.includes(blocked, tick) == is_blocked(obstacles[..at], rect, tick)
    }

    if obstacle.placement.rect.overlaps(rect) { blocked.push(obstacle.placement.during) }
  }

  spans.union(blocked)
}

pub spec fn runs_into(track: Track, other: Placement, tick: Int) -> Bool {
  other.during.has(tick)
    and any each in track.placements { each.during.has(tick) and other.rect.overlaps(each.rect) }
}

// Returns the first collision with each obstacle that the track runs into.
pub fn find_collisions(track: Track, obstacles: [Obstacle]) -> List<Collision> {
  claim result.is_empty() == every obstacle in obstacles {
    every placement in track.placements { not rules.collide(placement, obstacle.placement) }
  }

  claim every collision in result {
    any obstacle in obstacles {
      obstacle.overlay == collision.overlay and runs_into(track, obstacle.placement, collision.at)
    }
  }

  obstacles.filter_map(obstacle => first_collision(track, obstacle))
}

fn first_collision(track: Track, obstacle: Obstacle) -> Collision? {
  claim (result is none)
    == every placement in track.placements { not rules.collide(placement, obstacle.placement) }
  claim if result is some(collision) {
    obstacle.overlay == collision.overlay and runs_into(track, obstacle.placement, collision.at)
  }

  for placement in track.placements_during(obstacle.placement.during) {
    both = placement.during.intersection(obstacle.placement.during) else continue
    if placement.rect.overlaps(obstacle.placement.rect) {
      return Collision { overlay: obstacle.overlay, at: both.start }
    }
  }

  none
}
