// What it costs to move, at each time.

import ./geometry { Tick }

pub type MoveCost = Int where it >= 0

// A move is at a scene change if the overlay's first tick in its new position is the new scene's.
// Between cues, the scene may change at any time from the end of one to the start of the next.
pub data MoveCosts { mid_scene: MoveCost, at_scene_change: MoveCost }
  where at_scene_change <= mid_scene

pub spec fn MoveCosts.at(self, scene_changes: [Tick], tick: Int) -> Int {
  if any change in scene_changes { change == tick } { @at_scene_change } else { @mid_scene }
}

pub spec fn MoveCosts.between(self, scene_changes: [Tick], from: Int, to: Int) -> Int {
  if any change in scene_changes { from <= change <= to } { @at_scene_change } else { @mid_scene }
}

pub type MovePrices { pub readonly costs: MoveCosts, pub readonly scene_changes: List<Tick> }
  claim @scene_changes.sorted((a, b) => a < b)

pub spec fn MovePrices.cost_at(self, tick: Int) -> Int { @costs.at(@scene_changes, tick) }

pub spec fn MovePrices.cost_between(self, from: Int, to: Int) -> Int {
  @costs.between(@scene_changes, from, to)
}

pub fn MovePrices.new(costs: MoveCosts, scene_changes: [Tick]) -> MovePrices {
  claim every tick: Tick { result.cost_at(tick) == costs.at(scene_changes, tick) }
  claim every from: Tick, to: Tick {
    result.cost_between(from, to) == costs.between(scene_changes, from, to)
  }

  MovePrices { costs, scene_changes: scene_changes.sorted() }
}

// Returns the cost of a move at `now`, and the next tick at which it may differ, if there is one.
pub fn MovePrices.at(self, now: Int) -> (MoveCost, Int?) {
  claim if result.1 is some(next) { next > now }
  claim every tick: Tick {
    if now <= tick and (result.1 is none or (result.1 is some(next) and tick < next)) {
      result.0 == @cost_at(tick)
    }
  }

  index = @scene_changes.partition_point(change => change < now)
  change = @scene_changes.get(index) else return (@costs.mid_scene, none)
  if change == now { (@costs.at_scene_change, now + 1) } else { (@costs.mid_scene, change) }
}

// Returns the cost of a move between a cue that ends at `from` and one that starts at `to`.
pub fn MovePrices.between(self, from: Tick, to: Tick) -> MoveCost {
  claim result == @cost_between(from, to)

  next = @scene_changes.get(@scene_changes.partition_point(change => change < from))
  if next is some(change) and change <= to { @costs.at_scene_change } else { @costs.mid_scene }
}
