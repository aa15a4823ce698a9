// Compares plans with the slow models.

import overlays { MoveCosts, Overlay, Region, Span, Timeline }
import random
import ./models { Puzzle, Way, model_ways, try_every_hold, try_every_path }
import ./worlds { World, crowded_world, random_world, roomy_world }

// Each overlay's path, or the first overlay that has none.
type Outcome = placed(List<Way?>) | refused(Int)

fn model_outcome(world: World, solve: fn(Puzzle) -> Way?) -> Outcome {
  ways = model_ways(world, solve)
  stuck = ways.find_where(each => each is some(way) and way.collisions > 0)
  if stuck is some(index) { :refused(index) } else { :placed(ways) }
}

// Plans the world on a clock that's `scale` times as fine, and reads the plan on the world's own.
fn real_outcome(world: World, scale: Int) -> Outcome {
  timeline = Timeline {
    regions: world.timeline.regions.map(each => Region {
      ..each,
      during: scaled(each.during, scale),
    }),
    scene_changes: world.timeline.scene_changes.map(tick => overlays.Tick(tick * scale)),
  }

  shown = world.shown.map(each => {
    Overlay { ..each, during: scaled(each.during, scale), min_hold: each.min_hold * scale }
  })

  costs = MoveCosts {
    mid_scene: world.costs.mid_scene * scale,
    at_scene_change: world.costs.at_scene_change * scale,
  }

  plan = overlays.plan(timeline, shown, costs) catch refusal { return :refused(refusal.overlay) }
  var ways = List<Way?>()
  for index, track in plan.tracks {
    var positions = List<Int>()
    for placement in track.placements {
      expect placement.during.start == shown[index].during.start + positions.size * scale
      expect placement.rect == shown[index].positions[placement.position]
      positions.grow_by((placement.during.end - placement.during.start) / scale, placement.position)
    }

    expect track.cost % scale == 0
    ways.push(Way {
      cost: Int(track.cost / scale),
      moves: max(track.placements.size - 1, 0),
      positions,
    })
  }

  :placed(ways)
}

fn scaled(span: Span, scale: Int) -> Span {
  Span { start: span.start * scale, end: span.end * scale }
}

test "each track is the best of all the paths that there are" {
  var rng = random.new(each(0..1000))
  world = random_world(edit rng, 7, 3)
  expect real_outcome(world, 1) == model_outcome(world, try_every_path)
}

test "each track is the best on a longer timeline, however fine the clock is" {
  var rng = random.new(each(0..4000))
  world = random_world(edit rng, 10 + rng.below(50), 5)
  expected = model_outcome(world, try_every_hold)
  for scale in [1, 3, 1 << 50] { expect real_outcome(world, scale) == expected }
}

test "the random worlds have refusals, and plenty of moves" {
  var refusals = 0, moves = 0
  for seed in 0..200 {
    var rng = random.new(seed)
    match real_outcome(random_world(edit rng, 40, 5), 1) {
      :refused(_) => refusals += 1
      :placed(ways) => moves += ways.sum(way => way?.moves else 0)
    }
  }

  expect 10 < refusals < 100 and moves > 300
}

test "each track is the best when there are dozens of positions" {
  var rng = random.new(each(0..60))
  world = roomy_world(edit rng)
  expect real_outcome(world, 1) == model_outcome(world, try_every_hold)
}

test "hundreds of overlays take their turns by priority, however high or low that is" {
  var rng = random.new(each(0..10))
  world = crowded_world(edit rng, each(20, 300))
  outcome = real_outcome(world, 1)
  expect outcome is :placed(_) and outcome == model_outcome(world, try_every_hold)
}
