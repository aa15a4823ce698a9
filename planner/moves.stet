// What it costs to move, at each time.

import ./geometry { Tick }

pub type MoveCost = Int where it >= 0

// A move is at a scene change if the overlay's first tick in its new position is the new scene's.
pub data MoveCosts { mid_scene: MoveCost, at_scene_change: MoveCost }
  where at_scene_change <= mid_scene

pub type MovePrices { costs: MoveCosts, scene_changes: List<Tick> }

pub fn MovePrices.new(costs: MoveCosts, scene_changes: [Tick]) -> MovePrices {
  MovePrices { costs, scene_changes: scene_changes.sorted() }
}

// Returns the cost of a move at `now`, and the next tick at which it may differ, if there is one.
pub fn MovePrices.at(self, now: Int) -> (MoveCost, Int?) {
  claim if result.1 is some(next) { next > now }

  index = @scene_changes.partition_point(change => change < now)
  change = @scene_changes.get(index) else return (@costs.mid_scene, none)
  if change == now { (@costs.at_scene_change, now + 1) } else { (@costs.mid_scene, change) }
}
