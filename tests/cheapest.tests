// Compares plans with slow models that go tick by tick, and use none of the package's functions.

import overlays { MoveCosts, NoRoom, Overlay, Rect, Region, Span, Timeline }
import random
import ./worlds { World, crowded_world, random_world, roomy_world, shared_pixels }

// A path has a position for each tick that the overlay is shown.
data Way { cost: Int, moves: Int, positions: List<Int> }

// One overlay's problem, with ticks counted from its start.
data Puzzle {
  // For each tick and position, what it covers, or none if an earlier overlay is there.
  covering: List<List<Int?>>,
  move_costs: List<Int>,
  min_hold: Int,
  is_still: Bool,
}

fn puzzle_for(world: World, overlay: Overlay, taken: [(Int, Rect)]) -> Puzzle {
  var covering = List<List<Int?>>(), move_costs = List<Int>()
  for tick in overlay.during.start..overlay.during.end {
    others = taken.filter(each => each.0 == tick)
    covering.push(overlay.positions.map(rect => {
      if others.any(other => shared_pixels(rect, other.1) > 0) { return none }
      some(world.timeline.regions.sum(region => hidden_weight(region, rect, tick)))
    }))

    is_cut = world.timeline.scene_changes.has(tick)
    move_costs.push(if is_cut { world.costs.at_scene_change } else { world.costs.mid_scene })
  }

  Puzzle { covering, move_costs, min_hold: overlay.min_hold, is_still: overlay.is_still }
}

fn hidden_weight(region: Region, rect: Rect, tick: Int) -> Int {
  area = region.rect.width * region.rect.height
  if tick < region.during.start or tick >= region.during.end or area == 0 { return 0 }
  (region.weight * shared_pixels(rect, region.rect)).ceil_div(area)
}

// Returns none for a path that breaks a rule.
fn Puzzle.judge(self, positions: [Int]) -> Way? {
  var cost = 0, moves = 0
  for tick, position in positions {
    cost += try @covering[tick][position]
    if tick > 0 and position != positions[tick - 1] {
      cost += @move_costs[tick]
      moves += 1
    }
  }

  is_hasty = positions.chunks_by(position => position).any(hold => hold.size < @min_hold)
  if moves > 0 and (@is_still or is_hasty) { return none }
  Way { cost, moves, positions }
}

// Lower is better. Ties go to the first position and the latest start, from the last hold backward.
fn Way.rank(self) -> (Int, Int, List<(Int, Int)>) {
  holds = @positions.chunks_by(position => position).map(hold => (hold[0], Int(hold.size)))
  (@cost, @moves, holds.reversed())
}

fn try_every_path(puzzle: Puzzle) -> Way? {
  var paths: List<List<Int>> = [[]]
  for choices in puzzle.covering {
    paths = paths.flat_map(path => List.filled_by(choices.size, position => path + [position]))
  }

  paths.filter_map(path => puzzle.judge(path)).min_by(way => way.rank())
}

// Extends the best path up to each tick by every hold that could follow it.
fn try_every_hold(puzzle: Puzzle) -> Way? {
  ticks = puzzle.covering.size
  var best = List.filled<Way?>(ticks + 1, none)
  best[0] = Way { cost: 0, moves: 0, positions: [] }
  for start in 0..ticks {
    before = best[start] else continue
    for position in 0..puzzle.covering[start].size {
      var way = before
      if start > 0 {
        (way.cost, way.moves) = (way.cost + puzzle.move_costs[start], way.moves + 1)
      }

      for end in start + 1..=ticks {
        way.cost += puzzle.covering[end - 1][position] else break
        way.positions.push(position)
        if end - start < ticks and (puzzle.is_still or end - start < puzzle.min_hold) { continue }
        if best[end] is some(rival) and rival.beats(way) { continue }
        best[end] = way
      }
    }
  }

  best[ticks]
}

fn Way.beats(self, other: Way) -> Bool {
  if (@cost, @moves) == (other.cost, other.moves) { return @rank() < other.rank() }
  (@cost, @moves) < (other.cost, other.moves)
}

// Each overlay's path, or the first overlay that has none.
type Outcome = placed(List<Way?>) | refused(Int)

fn model_outcome(world: World, solve: fn(Puzzle) -> Way?) -> Outcome {
  var ways = List.filled<Way?>(world.shown.size, none), taken = List<(Int, Rect)>()
  while next_to_place(world.shown, ways) is some(index) {
    overlay = world.shown[index]
    way = solve(puzzle_for(world, overlay, taken)) else return :refused(index)
    for offset, position in way.positions {
      taken.push((overlay.during.start + offset, overlay.positions[position]))
    }

    ways[index] = way
  }

  :placed(ways)
}

// Of the overlays that have no path yet, returns the first that none of the others outranks.
fn next_to_place(shown: [Overlay], ways: [Way?]) -> Int? {
  var next: Int? = none
  for index, overlay in shown {
    if ways[index] is not none { continue }
    if next is some(rival) and shown[rival].priority >= overlay.priority { continue }
    next = index
  }

  next
}

// Plans the world on a clock that's `scale` times as fine, and reads the plan on the world's own.
fn real_outcome(world: World, scale: Int) -> Outcome {
  timeline = Timeline {
    regions: world.timeline.regions.map(each => Region {
      ..each,
      during: scaled(each.during, scale),
    }),
    scene_changes: world.timeline.scene_changes.map(tick => overlays.Tick(tick * scale)),
  }

  shown = world.shown.map(each => {
    Overlay { ..each, during: scaled(each.during, scale), min_hold: each.min_hold * scale }
  })

  costs = MoveCosts {
    mid_scene: world.costs.mid_scene * scale,
    at_scene_change: world.costs.at_scene_change * scale,
  }

  plan = overlays.plan(timeline, shown, costs) catch refusal { return :refused(refusal.overlay) }
  var ways = List<Way?>()
  for index, track in plan.tracks {
    var positions = List<Int>()
    for placement in track.placements {
      expect placement.during.start == shown[index].during.start + positions.size * scale
      expect placement.rect == shown[index].positions[placement.position]
      positions.grow_by((placement.during.end - placement.during.start) / scale, placement.position)
    }

    expect track.cost % scale == 0
    ways.push(Way {
      cost: Int(track.cost / scale),
      moves: max(track.placements.size - 1, 0),
      positions,
    })
  }

  :placed(ways)
}

fn scaled(span: Span, scale: Int) -> Span {
  Span { start: span.start * scale, end: span.end * scale }
}

test "each track is the best of all the paths that there are" {
  var rng = random.new(each(0..1000))
  world = random_world(edit rng, 7, 3)
  expect real_outcome(world, 1) == model_outcome(world, try_every_path)
}

test "each track is the best on a longer timeline, however fine the clock is" {
  var rng = random.new(each(0..4000))
  world = random_world(edit rng, 10 + rng.below(50), 5)
  expected = model_outcome(world, try_every_hold)
  for scale in [1, 3, 1 << 50] { expect real_outcome(world, scale) == expected }
}

test "the random worlds have refusals, and plenty of moves" {
  var refusals = 0, moves = 0
  for seed in 0..200 {
    var rng = random.new(seed)
    match real_outcome(random_world(edit rng, 40, 5), 1) {
      :refused(_) => refusals += 1
      :placed(ways) => moves += ways.sum(way => way?.moves else 0)
    }
  }

  expect 10 < refusals < 100 and moves > 300
}

test "each track is the best when there are dozens of positions" {
  var rng = random.new(each(0..60))
  world = roomy_world(edit rng)
  expect real_outcome(world, 1) == model_outcome(world, try_every_hold)
}

test "hundreds of overlays take their turns by priority, however high or low that is" {
  var rng = random.new(each(0..10))
  world = crowded_world(edit rng, each(20, 300))
  outcome = real_outcome(world, 1)
  expect outcome is :placed(_) and outcome == model_outcome(world, try_every_hold)
}
