// Slow models that go tick by tick, and use none of the package's functions.

import overlays { Overlay, Rect, Region }
import ./worlds { World, shared_pixels }

// A time in which an overlay is on screen and can't move, with what it fills in each position.
pub data Step { start: Int, end: Int, rects: List<Rect>, pin: Size? = none }

fn Step.allows(self, position: Int) -> Bool { position == (@pin else position) }

// Each cue is a step. With no list of cues, each tick is.
pub fn steps_of(overlay: Overlay) -> List<Step> {
  (during, positions) = (overlay.during, overlay.positions)
  cues = overlay.cues else return List.filled_by(during.end - during.start, at => {
    Step { start: during.start + at, end: during.start + at + 1, rects: positions }
  })

  cues.map(cue => Step {
    start: cue.during.start,
    end: cue.during.end,
    rects: cue.rects else positions,
    pin: cue.pin,
  })
}

// A path has a position for each step. `collisions` counts the ticks at which it's over any earlier
// overlay.
pub data Way { collisions: Int = 0, cost: Int, moves: Int, positions: List<Int> }

data Spot { collisions: Int = 0, cost: Int = 0 }

// One overlay's problem.
pub type Puzzle {
  steps: List<Step>,
  // What's under each position in each step.
  covering: List<List<Spot>>,
  // What it costs to move just before each step.
  move_costs: List<Int>,
  min_hold: Int,
  is_still: Bool,
}

fn puzzle_for(world: World, overlay: Overlay, taken: [(Int, Rect)]) -> Puzzle {
  steps = steps_of(overlay)
  var covering = List<List<Spot>>(), move_costs = List<Int>()
  for at, step in steps {
    var spots = List.filled(step.rects.size, Spot {})
    for tick in step.start..step.end {
      others = taken.filter(each => each.0 == tick)
      for position, rect in step.rects {
        spots[position].collisions += Int(others.any(other => shared_pixels(rect, other.1) > 0))
        spots[position].cost += world.timeline.regions.sum(
          region => hidden_weight(region, rect, tick)
        )
      }
    }

    covering.push(spots)
    is_cut =
      at > 0 and world.timeline.scene_changes.any(tick => steps[at - 1].end <= tick <= step.start)
    move_costs.push(if is_cut { world.costs.at_scene_change } else { world.costs.mid_scene })
  }

  Puzzle { steps, covering, move_costs, min_hold: overlay.min_hold, is_still: overlay.is_still }
}

// Returns how long a stay lasts, if it's for the steps from `first` up to `next`.
fn Puzzle.stay_length(self, first: Int, next: Int) -> Int {
  (@steps.get(next)?.start else @steps[next - 1].end) - @steps[first].start
}

fn hidden_weight(region: Region, rect: Rect, tick: Int) -> Int {
  area = region.rect.width * region.rect.height
  if tick < region.during.start or tick >= region.during.end or area == 0 { return 0 }
  (region.weight * shared_pixels(rect, region.rect)).ceil_div(area)
}

// Returns none for a path that breaks a pin, or moves when it mustn't.
fn Puzzle.judge(self, positions: [Int]) -> Way? {
  var collisions = 0, cost = 0, moves = 0
  for step, position in positions {
    if not @steps[step].allows(position) { return none }
    spot = @covering[step][position]
    (collisions, cost) = (collisions + spot.collisions, cost + spot.cost)
    if step > 0 and position != positions[step - 1] {
      cost += @move_costs[step]
      moves += 1
    }
  }

  var is_hasty = false, first = 0
  for stay in positions.chunks_by(position => position) {
    if @stay_length(first, first + stay.size) < @min_hold { is_hasty = true }
    first += stay.size
  }

  if moves > 0 and (@is_still or is_hasty) { return none }
  Way { collisions, cost, moves, positions }
}

// Lower is better. Ties go to the first position and the latest start, from the last stay backward.
fn Way.rank(self) -> ((Int, Int, Int), List<(Int, Int)>) {
  stays = @positions.chunks_by(position => position).map(stay => (stay[0], Int(stay.size)))
  (@score(), stays.reversed())
}

fn Way.score(self) -> (Int, Int, Int) { (@collisions, @cost, @moves) }

pub fn try_every_path(puzzle: Puzzle) -> Way? {
  var paths: List<List<Int>> = [[]]
  for choices in puzzle.covering {
    paths = paths.flat_map(path => List.filled_by(choices.size, position => path + [position]))
  }

  paths.filter_map(path => puzzle.judge(path)).min_by(way => way.rank())
}

// Extends the best path up to each step by every stay that could follow it.
pub fn try_every_stay(puzzle: Puzzle) -> Way? {
  steps = puzzle.covering.size
  var best = List.filled<Way?>(steps + 1, none)
  best[0] = Way { cost: 0, moves: 0, positions: [] }
  for start in 0..steps {
    before = best[start] else continue
    for position in 0..puzzle.covering[start].size {
      var way = before
      if start > 0 {
        (way.cost, way.moves) = (way.cost + puzzle.move_costs[start], way.moves + 1)
      }

      for end in start + 1..=steps {
        if not puzzle.steps[end - 1].allows(position) { break }
        spot = puzzle.covering[end - 1][position]
        (way.collisions, way.cost) = (way.collisions + spot.collisions, way.cost + spot.cost)
        way.positions.push(position)
        is_hasty = puzzle.stay_length(start, end) < puzzle.min_hold
        if end - start < steps and (puzzle.is_still or is_hasty) { continue }
        if best[end] is some(rival) and rival.beats(way) { continue }
        best[end] = way
      }
    }
  }

  best[steps]
}

fn Way.beats(self, other: Way) -> Bool {
  if @score() == other.score() { return @rank() < other.rank() }
  @score() < other.score()
}

// Returns each overlay's best path. It stops after one that collides, or at one that can't keep its
// pins, leaving the rest with none.
pub fn model_ways(world: World, solve: fn(Puzzle) -> Way?) -> List<Way?> {
  var ways = List.filled<Way?>(world.shown.size, none), taken = List<(Int, Rect)>()
  while next_to_place(world.shown, ways) is some(index) {
    overlay = world.shown[index]
    way = solve(puzzle_for(world, overlay, taken)) else break
    ways[index] = way
    if way.collisions > 0 { break }
    for at, step in steps_of(overlay) {
      for tick in step.start..step.end { taken.push((tick, step.rects[way.positions[at]])) }
    }
  }

  ways
}

// Of the overlays that have no path yet, returns the first that none of the others outranks.
pub fn next_to_place(shown: [Overlay], ways: [Way?]) -> Int? {
  var next: Int? = none
  for index, overlay in shown {
    if ways[index] is not none { continue }
    if next is some(rival) and shown[rival].priority >= overlay.priority { continue }
    next = index
  }

  next
}
