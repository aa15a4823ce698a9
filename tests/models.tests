// Slow models that go tick by tick, and use none of the package's functions.

import overlays { Overlay, Rect, Region }
import ./worlds { World, shared_pixels }

// A path has a position for each tick that the overlay is shown. `collisions` counts the ticks at
// which it's over any earlier overlay.
pub data Way { collisions: Int = 0, cost: Int, moves: Int, positions: List<Int> }

data Spot { is_taken: Bool, cost: Int }

// One overlay's problem, with ticks counted from its start.
pub type Puzzle {
  // What's under each position at each tick.
  covering: List<List<Spot>>,
  move_costs: List<Int>,
  min_hold: Int,
  is_still: Bool,
}

fn puzzle_for(world: World, overlay: Overlay, taken: [(Int, Rect)]) -> Puzzle {
  var covering = List<List<Spot>>(), move_costs = List<Int>()
  for tick in overlay.during.start..overlay.during.end {
    others = taken.filter(each => each.0 == tick)
    covering.push(overlay.positions.map(rect => Spot {
      is_taken: others.any(other => shared_pixels(rect, other.1) > 0),
      cost: world.timeline.regions.sum(region => hidden_weight(region, rect, tick)),
    }))

    is_cut = world.timeline.scene_changes.has(tick)
    move_costs.push(if is_cut { world.costs.at_scene_change } else { world.costs.mid_scene })
  }

  Puzzle { covering, move_costs, min_hold: overlay.min_hold, is_still: overlay.is_still }
}

fn hidden_weight(region: Region, rect: Rect, tick: Int) -> Int {
  area = region.rect.width * region.rect.height
  if tick < region.during.start or tick >= region.during.end or area == 0 { return 0 }
  (region.weight * shared_pixels(rect, region.rect)).ceil_div(area)
}

// Returns none for a path that moves when it mustn't.
fn Puzzle.judge(self, positions: [Int]) -> Way? {
  var collisions = 0, cost = 0, moves = 0
  for tick, position in positions {
    spot = @covering[tick][position]
    (collisions, cost) = (collisions + Int(spot.is_taken), cost + spot.cost)
    if tick > 0 and position != positions[tick - 1] {
      cost += @move_costs[tick]
      moves += 1
    }
  }

  is_hasty = positions.chunks_by(position => position).any(hold => hold.size < @min_hold)
  if moves > 0 and (@is_still or is_hasty) { return none }
  Way { collisions, cost, moves, positions }
}

// Lower is better. Ties go to the first position and the latest start, from the last hold backward.
fn Way.rank(self) -> ((Int, Int, Int), List<(Int, Int)>) {
  holds = @positions.chunks_by(position => position).map(hold => (hold[0], Int(hold.size)))
  (@score(), holds.reversed())
}

fn Way.score(self) -> (Int, Int, Int) { (@collisions, @cost, @moves) }

pub fn try_every_path(puzzle: Puzzle) -> Way? {
  var paths: List<List<Int>> = [[]]
  for choices in puzzle.covering {
    paths = paths.flat_map(path => List.filled_by(choices.size, position => path + [position]))
  }

  paths.filter_map(path => puzzle.judge(path)).min_by(way => way.rank())
}

// Extends the best path up to each tick by every hold that could follow it.
pub fn try_every_hold(puzzle: Puzzle) -> Way? {
  ticks = puzzle.covering.size
  var best = List.filled<Way?>(ticks + 1, none)
  best[0] = Way { cost: 0, moves: 0, positions: [] }
  for start in 0..ticks {
    before = best[start] else continue
    for position in 0..puzzle.covering[start].size {
      var way = before
      if start > 0 {
        (way.cost, way.moves) = (way.cost + puzzle.move_costs[start], way.moves + 1)
      }

      for end in start + 1..=ticks {
        spot = puzzle.covering[end - 1][position]
        (way.collisions, way.cost) = (way.collisions + Int(spot.is_taken), way.cost + spot.cost)
        way.positions.push(position)
        if end - start < ticks and (puzzle.is_still or end - start < puzzle.min_hold) { continue }
        if best[end] is some(rival) and rival.beats(way) { continue }
        best[end] = way
      }
    }
  }

  best[ticks]
}

fn Way.beats(self, other: Way) -> Bool {
  if @score() == other.score() { return @rank() < other.rank() }
  @score() < other.score()
}

// Returns each overlay's best path. It stops after one that collides, leaving the rest with none.
pub fn model_ways(world: World, solve: fn(Puzzle) -> Way?) -> List<Way?> {
  var ways = List.filled<Way?>(world.shown.size, none), taken = List<(Int, Rect)>()
  while next_to_place(world.shown, ways) is some(index) {
    overlay = world.shown[index]
    way = solve(puzzle_for(world, overlay, taken)) else panic("it can always keep still")
    ways[index] = way
    if way.collisions > 0 { break }
    for offset, position in way.positions {
      taken.push((overlay.during.start + offset, overlay.positions[position]))
    }
  }

  ways
}

// Of the overlays that have no path yet, returns the first that none of the others outranks.
fn next_to_place(shown: [Overlay], ways: [Way?]) -> Int? {
  var next: Int? = none
  for index, overlay in shown {
    if ways[index] is not none { continue }
    if next is some(rival) and shown[rival].priority >= overlay.priority { continue }
    next = index
  }

  next
}
