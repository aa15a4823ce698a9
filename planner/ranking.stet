// What makes a track the best for one overlay, with or without cues, among the regions and the
// obstacles that share its time.

import ./moves { MovePrices }
import ./obstacle { Obstacle, time_blocked }
import ./overlay { Overlay, Placement, Track }
import ./rules
import ./timeline { Region }
import ./total { Total }

pub spec fn score_of(
  overlay: Overlay,
  placements: [Placement],
  regions: [Region],
  obstacles: [Obstacle],
  prices: MovePrices,
) -> Total {
  Total {
    penalty: placements.sum(
      each => time_blocked(obstacles, each.rect, each.during.start, each.during.end)
    ),
    cost: rules.cost_of(overlay, placements, regions, prices.scene_changes, prices.costs),
    moves: rules.moves_of(overlay, placements),
  }
}

// The track is a path with its true cost, and no other path scores less.
pub spec fn is_best(
  overlay: Overlay,
  track: Track,
  regions: [Region],
  obstacles: [Obstacle],
  prices: MovePrices,
) -> Bool {
  score = score_of(overlay, track.placements, regions, obstacles, prices)
  rules.is_path(overlay, track) and track.cost == score.cost and every rival: Track {
    if rules.is_path(overlay, rival) {
      score.is_at_most(score_of(overlay, rival.placements, regions, obstacles, prices))
    }
  }
}
