// The placements of earlier overlays, and when they're in a later one's way.

import ./geometry { Rect, Span, Tick }
import ./overlay { Placement }
import ./rules
import ./spans

// A placement of an earlier overlay, with that overlay's index.
pub data Obstacle { overlay: Size, placement: Placement }

pub spec fn is_blocked(obstacles: [Obstacle], rect: Rect, tick: Int) -> Bool {
  any each in obstacles {
    each.placement.during.start <= tick < each.placement.during.end
      and each.placement.rect.overlaps(rect)
  }
}

pub spec fn time_blocked(obstacles: [Obstacle], rect: Rect, start: Int, end: Int) -> Int {
  range_list(start, end).count(tick => is_blocked(obstacles, rect, tick))
}

// The spans are joined, so that a tick over several obstacles is still just one collision.
pub fn blocked_spans(rect: Rect, obstacles: [Obstacle]) -> List<Span> {
  claim every tick: Tick {
    rules.includes(result, tick) == is_blocked(obstacles, rect, tick)
  }

  claim rules.is_in_order_with_gaps(result)

  var blocked = List<Span>()
  for at, obstacle in obstacles {
    invariant every tick: Tick {
      rules.includes(blocked, tick) == is_blocked(obstacles[..at], rect, tick)
    }

    if obstacle.placement.rect.overlaps(rect) { blocked.push(obstacle.placement.during) }
  }

  spans.union(blocked)
}

pub spec fn misses_all(placements: [Placement], obstacles: [Obstacle]) -> Bool {
  every obstacle in obstacles {
    every placement in placements { not rules.collide(placement, obstacle.placement) }
  }
}
