// The placements that have been made so far, which later overlays have to stay clear of.

import ./geometry { Rect, Span, are_in_sequence, overlaps_any }
import ./obstacle { Obstacle }
import ./overlay { Placement, Track }
import ./span_index { SpanIndex }

// An index can't be added to, so there are several. Each layer has less than half as many obstacles
// as the one before it. That keeps them few, and an obstacle is seldom indexed again.
pub type Screen { layers: List<Layer> }

type Layer { obstacles: List<Obstacle>, times: SpanIndex }
  claim @times.spans == @obstacles.map(obstacle => obstacle.placement.during)

pub spec fn Screen.has(self, obstacle: Obstacle) -> Bool { is_in(@layers, obstacle) }

spec fn is_in(layers: [Layer], obstacle: Obstacle) -> Bool {
  any layer in layers { layer.obstacles.has(obstacle) }
}

pub fn Screen.new() -> Screen {
  claim every each: Obstacle { not result.has(each) }

  Screen { layers: [] }
}

pub fn Screen.add(edit self, overlay: Size, track: Track) {
  claim every each: Obstacle {
    @has(each)
      == ((old self).has(each)
        or (each.overlay == overlay and track.placements.has(each.placement)))
  }

  add_layer(edit @layers, track.placements.map(placement => Obstacle { overlay, placement }))
}

// The new layer takes in each last one that isn't over twice its size.
fn add_layer(edit layers: List<Layer>, take obstacles: List<Obstacle>) {
  claim every each: Obstacle {
    is_in(layers, each) == (is_in(old layers, each) or (old obstacles).has(each))
  }

  while layers.last() is some(last) and last.obstacles.size / 2 <= obstacles.size {
    invariant every each: Obstacle {
      (is_in(layers, each) or obstacles.has(each))
        == (is_in(old layers, each) or (old obstacles).has(each))
    }

    obstacles = last.obstacles + obstacles
    layers.truncate(layers.size - 1)
  }

  times = SpanIndex.new(obstacles.map(obstacle => obstacle.placement.during))
  layers.push(Layer { obstacles, times })
}

// Returns the obstacles that overlap any of these positions, at any of these times.
pub fn Screen.obstacles_near(self, positions: [Rect], times: [Span]) -> List<Obstacle> {
  proved require are_in_sequence(times)
  claim every each in result { @has(each) and is_near(each.placement, positions, times) }
  claim every each: Obstacle {
    if @has(each) and is_near(each.placement, positions, times) { result.has(each) }
  }

  var found = List<Obstacle>()
  for at, layer in @layers {
    invariant every done in @layers[..at] {
      every each in done.obstacles {
        if is_near(each.placement, positions, times) { found.has(each) }
      }
    }

    found.append(layer.obstacles_near(positions, times))
  }

  found
}

fn Layer.obstacles_near(self, positions: [Rect], times: [Span]) -> List<Obstacle> {
  proved require are_in_sequence(times)
  claim every each in result {
    @obstacles.has(each) and is_near(each.placement, positions, times)
  }

  claim every each in @obstacles {
    if is_near(each.placement, positions, times) { result.has(each) }
  }

  nearby = @times.overlapping(times)
  var found = List<Obstacle>()
  for turn, at in nearby {
    invariant every done in nearby[..turn] {
      if is_near(@obstacles[done].placement, positions, times) { found.has(@obstacles[done]) }
    }

    obstacle = @obstacles[at]
    if touches_any(obstacle.placement.rect, positions) { found.push(obstacle) }
  }

  found
}

fn touches_any(rect: Rect, positions: [Rect]) -> Bool {
  claim result == any position in positions { position.overlaps(rect) }

  positions.any(position => position.overlaps(rect))
}

pub spec fn is_near(placement: Placement, positions: [Rect], times: [Span]) -> Bool {
  overlaps_any(placement.during, times) and any rect in positions { rect.overlaps(placement.rect) }
}
