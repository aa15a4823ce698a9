// The placements that have been made so far, which later overlays have to stay clear of.

import ./geometry { Rect, Span, are_in_sequence, overlaps_any }
import ./overlay { Placement, Track }
import ./placing { Obstacle }
import ./span_index { SpanIndex }

// An index can't be added to, so there are several. Each layer has less than half as many obstacles
// as the one before it. That keeps them few, and an obstacle is seldom indexed again.
pub type Screen { layers: List<Layer> }

type Layer { obstacles: List<Obstacle>, times: SpanIndex }
  claim @times.spans == @obstacles.map(obstacle => obstacle.placement.during)

pub spec fn Screen.has(self, obstacle: Obstacle) -> Bool {
  any layer in @layers { layer.obstacles.has(obstacle) }
}

pub fn Screen.new() -> Screen {
  claim every each: Obstacle { not result.has(each) }

  Screen { layers: [] }
}

pub fn Screen.add(edit self, overlay: Size, track: Track) {
  claim every each: Obstacle {
    @has(each)
      == ((old self).has(each)
        or (each.overlay == overlay and track.placements.has(each.placement)))
  }

  var obstacles = track.placements.map(placement => Obstacle { overlay, placement })
  while @layers.last() is some(last) and last.obstacles.size / 2 <= obstacles.size {
    obstacles = last.obstacles + obstacles
    @layers.truncate(@layers.size - 1)
  }

  times = SpanIndex.new(obstacles.map(obstacle => obstacle.placement.during))
  @layers.push(Layer { obstacles, times })
}

// Returns the obstacles that overlap any of these positions, at any of these times.
pub fn Screen.obstacles_near(self, positions: [Rect], times: [Span]) -> List<Obstacle> {
  proved require are_in_sequence(times)
  claim every each: Obstacle {
    result.has(each) == (@has(each) and is_near(each.placement, positions, times))
  }

  var found = List<Obstacle>()
  for layer in @layers {
    for at in layer.times.overlapping(times) {
      obstacle = layer.obstacles[at]
      if positions.any(rect => rect.overlaps(obstacle.placement.rect)) { found.push(obstacle) }
    }
  }

  found
}

pub spec fn is_near(placement: Placement, positions: [Rect], times: [Span]) -> Bool {
  overlaps_any(placement.during, times) and any rect in positions { rect.overlaps(placement.rect) }
}
