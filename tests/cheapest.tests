// Compares plans with the slow models.

import overlays { Cue, MoveCosts, NoRoom, Overlay, Region, Span, Timeline, Track }
import random
import ./models { Puzzle, Way, model_ways, next_to_place, steps_of, try_every_stay, try_every_path }
import ./worlds { World, crowded_world, cued_world, pinned_world, random_world, roomy_world }

// Each overlay's path, or the first overlay that has none, because of others or of its own pins.
type Outcome = placed(List<Way?>) | refused(Int) | overpinned(Int)

fn model_outcome(world: World, solve: fn(Puzzle) -> Way?) -> Outcome {
  ways = model_ways(world, solve)
  stuck = ways.find_where(each => each is some(way) and way.collisions > 0)
  if stuck is some(index) { return :refused(index) }
  if next_to_place(world.shown, ways) is some(index) { :overpinned(index) } else { :placed(ways) }
}

// Plans the world on a clock that's `scale` times as fine, and reads the plan on the world's own.
fn real_outcome(world: World, scale: Int) -> Outcome {
  timeline = Timeline {
    regions: world.timeline.regions.map(each => Region {
      ..each,
      during: scaled(each.during, scale),
    }),
    scene_changes: world.timeline.scene_changes.map(tick => overlays.Tick(tick * scale)),
  }

  shown = world.shown.map(each => {
    Overlay {
      ..each,
      during: scaled(each.during, scale),
      min_hold: each.min_hold * scale,
      cues: each.cues.map(cues => cues.map(cue => Cue {
        ..cue,
        during: scaled(cue.during, scale),
      })),
    }
  })

  costs = MoveCosts {
    mid_scene: world.costs.mid_scene * scale,
    at_scene_change: world.costs.at_scene_change * scale,
  }

  plan = overlays.plan(timeline, shown, costs) catch refusal {
    index = refusal.overlay
    return if refusal.blocker == index { :overpinned(index) } else { :refused(index) }
  }

  var ways = List<Way?>()
  for index, track in plan.tracks {
    expect track.cost % scale == 0
    ways.push(
      if shown[index].cues is none {
        way_by_tick(shown[index], track, scale)
      } else {
        way_by_cue(shown[index], track, scale)
      }
    )
  }

  :placed(ways)
}

fn way_by_tick(overlay: Overlay, track: Track, scale: Int) -> Way {
  var positions = List<Int>()
  for placement in track.placements {
    expect placement.during.start == overlay.during.start + positions.size * scale
    expect placement.rect == overlay.positions[placement.position]
    positions.grow_by((placement.during.end - placement.during.start) / scale, placement.position)
  }

  Way { cost: Int(track.cost / scale), moves: max(track.placements.size - 1, 0), positions }
}

fn way_by_cue(overlay: Overlay, track: Track, scale: Int) -> Way {
  steps = steps_of(overlay)
  expect track.placements.size == steps.size
  for at, placement in track.placements {
    expect placement.during == Span { start: steps[at].start, end: steps[at].end }
    expect placement.rect == steps[at].rects[placement.position]
  }

  positions = track.placements.map(placement => Int(placement.position))
  stays = positions.chunks_by(position => position)
  Way { cost: Int(track.cost / scale), moves: max(stays.size - 1, 0), positions }
}

fn scaled(span: Span, scale: Int) -> Span {
  Span { start: span.start * scale, end: span.end * scale }
}

fn expect_best_of_all_paths(take world: World) {
  // Anything longer has too many paths to try.
  world.shown.retain(overlay => steps_of(overlay).size <= 7)
  expect real_outcome(world, 1) == model_outcome(world, try_every_path)
}

fn expect_best_on_any_clock(world: World) {
  expected = model_outcome(world, try_every_stay)
  for scale in [1, 3, 1 << 50] { expect real_outcome(world, scale) == expected }
}

test "each track is the best of all the paths that there are" {
  var rng = random.new(each(0..1000))
  expect_best_of_all_paths(random_world(edit rng, 7, 3))
}

test "each track is the best on a longer timeline, however fine the clock is" {
  var rng = random.new(each(0..4000))
  expect_best_on_any_clock(random_world(edit rng, 10 + rng.below(50), 5))
}

test "the random worlds have refusals, and plenty of moves" {
  var refusals = 0, moves = 0
  for seed in 0..200 {
    var rng = random.new(seed)
    match real_outcome(random_world(edit rng, 40, 5), 1) {
      :refused(_) => refusals += 1
      :overpinned(_) => panic("nothing is pinned")
      :placed(ways) => moves += ways.sum(way => way?.moves else 0)
    }
  }

  expect 10 < refusals < 100 and moves > 300
}

test "each track is the best when there are dozens of positions" {
  var rng = random.new(each(0..60))
  world = roomy_world(edit rng)
  expect real_outcome(world, 1) == model_outcome(world, try_every_stay)
}

test "hundreds of overlays take their turns by priority, however high or low that is" {
  var rng = random.new(each(0..10))
  world = crowded_world(edit rng, each(20, 300))
  outcome = real_outcome(world, 1)
  expect outcome is :placed(_) and outcome == model_outcome(world, try_every_stay)
}

test "with cues, each track is the best of all the paths that there are" {
  var rng = random.new(each(0..1000))
  expect_best_of_all_paths(cued_world(edit rng, 20, 3, 4))
}

test "with cues, each track is the best on a longer timeline, however fine the clock is" {
  var rng = random.new(each(0..3000))
  expect_best_on_any_clock(cued_world(edit rng, 10 + rng.below(50), 5, 1 + rng.below(5)))
}

test "the random cues are sometimes refused, and often move" {
  var refusals = 0, moves = 0
  for seed in 0..200 {
    var rng = random.new(seed)
    world = cued_world(edit rng, 40, 5, 3)
    match real_outcome(world, 1) {
      :refused(index) => refusals += Int(world.shown[index].cues is not none)
      :overpinned(_) => panic("nothing is pinned")
      :placed(ways) => for index, way in ways {
        if world.shown[index].cues is not none { moves += way?.moves else 0 }
      }
    }
  }

  expect 10 < refusals < 100 and moves > 200
}

test "with pins, each track is the best of all the paths that keep them" {
  var rng = random.new(each(0..1000))
  expect_best_of_all_paths(pinned_world(edit rng, 20, 3, 4))
}

test "with pins, each track is the best on a longer timeline, however fine the clock is" {
  var rng = random.new(each(0..3000))
  expect_best_on_any_clock(pinned_world(edit rng, 10 + rng.below(50), 5, 1 + rng.below(5)))
}

test "the random pins often change the plan, and are sometimes refused for each reason" {
  var changed = 0, refused = 0, overpinned = 0
  for seed in 0..400 {
    var rng = random.new(seed), same_rng = random.new(seed)
    free = real_outcome(cued_world(edit same_rng, 40, 5, 3), 1)
    if free is not :placed(_) { continue }
    pinned = real_outcome(pinned_world(edit rng, 40, 5, 3), 1)
    match pinned {
      :placed(_) => changed += Int(pinned != free)
      :refused(_) => refused += 1
      :overpinned(_) => overpinned += 1
    }
  }

  expect changed > 50 and refused > 10 and overpinned > 10
}

test "pinning cues to where they already are leaves the whole plan as it was" {
  var rng = random.new(each(0..2000))
  (ticks, longest) = (10 + rng.below(50), 1 + rng.below(5))
  var world = if each(false, true) {
    pinned_world(edit rng, ticks, 5, longest)
  } else {
    cued_world(edit rng, ticks, 5, longest)
  }

  plan = overlays.plan(world.timeline, world.shown, world.costs) catch NoRoom(_) { return }

  // The cues are pinned one by one, in any order, until they all are.
  var unpinned = List<(Int, Int)>()
  for index, overlay in world.shown {
    for at in 0..(overlay.cues?.size else 0) { unpinned.push((index, at)) }
  }

  rng.shuffle(edit unpinned)
  for (index, at) in unpinned {
    var cues = world.shown[index].cues else panic("it has this cue")
    cues[at].pin = plan.tracks[index].placements[at].position
    world.shown[index].cues = cues
    expect overlays.plan(world.timeline, world.shown, world.costs) == plan
  }
}
