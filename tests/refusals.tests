// Checks that a refusal points at a real conflict.

import overlays { Cue, MoveCosts, NoRoom, Overlay, Rect, Timeline }
import random
import ./models { Way, model_ways, steps_of, try_every_stay }
import ./stories { fixed, low, planned, span }
import ./worlds { cued_world, pinned_world, random_world, shared_pixels }

test "a refusal names an earlier overlay that's really in the way then" {
  var rng = random.new(each(0..500))
  world = random_world(edit rng, 40, 3)
  _ = overlays.plan(world.timeline, world.shown, world.costs) catch NoRoom(refusal) {
    (refused, blocker) = (world.shown[refusal.overlay], world.shown[refusal.blocker])
    expect refusal.name == refused.name and refusal.blocker_name == blocker.name
    expect refused.during.has(refusal.at)

    // Later overlays have no say in where earlier ones go, so a plan without them shows the
    // blocker.
    earlier = world.shown.filter(other => {
      (-other.priority, other.name[..]) < (-refused.priority, refused.name[..])
    })

    at = earlier.find(blocker) else panic("the blocker wasn't placed earlier")
    track = overlays.plan(world.timeline, earlier, world.costs).tracks[at]
    rect = track.rect_at(refusal.at) else panic("the blocker isn't shown then")
    expect refused.positions.any(position => shared_pixels(position, rect) > 0)
    return
  }
}

test "a refusal describes the path that collides for the least time" {
  var rng = random.new(each(0..2000))
  world = match each(0..3) {
    0 => random_world(edit rng, 20, 3)
    1 => cued_world(edit rng, 20, 3, 4)
    else => pinned_world(edit rng, 20, 3, 4)
  }

  _ = overlays.plan(world.timeline, world.shown, world.costs) catch NoRoom(refusal) {
    ways = model_ways(world, try_every_stay)
    if ways[refusal.overlay] is none {
      // No path keeps its pins, so the refusal names one of those instead.
      expect refusal.blocker == refusal.overlay
      expect steps_of(world.shown[refusal.overlay])
        .any(step => step.start == refusal.at and step.pin is not none)
      return
    }

    rects = [refusal.overlay, refusal.blocker].map(index => {
      way = ways[index] else panic("it never had a turn")
      rect_at(world.shown[index], way, refusal.at) else panic("it's off screen")
    })

    expect shared_pixels(rects[0], rects[1]) > 0
    return
  }
}

fn rect_at(overlay: Overlay, way: Way, tick: Int) -> Rect? {
  steps = steps_of(overlay)
  at = try steps.find_where(step => step.start <= tick < step.end)
  steps[at].rects[way.positions[at]]
}

test "a refusal names the blocker whose time starts first, and the first tick at which they meet" {
  var rng = random.new(each(0..1000))
  world = if each(false, true) {
    random_world(edit rng, 20, 2)
  } else {
    cued_world(edit rng, 20, 2, 4)
  }

  _ = overlays.plan(world.timeline, world.shown, world.costs) catch NoRoom(refusal) {
    ways = model_ways(world, try_every_stay)
    path = ways[refusal.overlay] else panic("it never had a turn")
    var meetings = List<(Int, Int, Int)>()
    for index, other in world.shown {
      if index == refusal.overlay { continue }
      way = ways[index] else continue
      for tick in 0..20 {
        own = rect_at(world.shown[refusal.overlay], path, tick) else continue
        if rect_at(other, way, tick) is some(rect) and shared_pixels(own, rect) > 0 {
          meetings.push((other.during.start, index, tick))
        }
      }
    }

    (_, blocker, at) = meetings.min() else panic("nothing is in its way")
    expect (refusal.blocker, refusal.at) == (blocker, at)
    return
  }
}

fn strip(x: Int, width: Int) -> Rect { Rect { x, y: 0, width, height: 1 } }

const left = strip(0, 10)
const right = strip(10, 10)

// Returns what's in the way of a still overlay that may fill 0 to 10, or 10 to 20.
fn blocker_among(earlier: List<Overlay>) -> Int {
  logo = Overlay { ..fixed("logo", left, 0, 9), positions: [left, right], is_still: true }
  costs = MoveCosts { mid_scene: 1, at_scene_change: 1 }
  _ = overlays.plan(Timeline {}, earlier + [logo], costs) catch refusal { return refusal.blocker }
  panic("it found room")
}

test "a tick counts the same, whichever overlay is in the way" {
  expect blocker_among([fixed("strap", left, 0, 5), fixed("strap", right, 0, 4)]) == 1
  expect blocker_among([fixed("strap", left, 0, 4), fixed("strap", right, 0, 5)]) == 0
}

test "a tick counts once, however many overlays are in the way" {
  expect blocker_among([
    fixed("strap", left, 0, 5),
    fixed("strap", strip(10, 5), 0, 3),
    fixed("strap", strip(15, 5), 0, 3),
  ]) == 1
}

test "the blocker that's named needn't be the first to be listed, placed or met" {
  early = Overlay { ..fixed("early", left, 0, 9), cues: [Cue { during: span(7, 9) }] }
  brief = Overlay { ..fixed("brief", left, 2, 3), priority: 1 }
  costs = MoveCosts { mid_scene: 1, at_scene_change: 1 }
  expect overlays.plan(
    Timeline {},
    [brief, early, fixed("strap", left, 0, 9)],
    costs,
  ) fails NoRoom { overlay: 2, blocker: 1, at: 7, .. }
}

test "of two blockers whose times start together, the one that's listed first is named" {
  late_cue = Overlay { ..fixed("late cue", low, 0, 30), cues: [Cue { during: span(20, 30) }] }
  urgent = Overlay { ..fixed("urgent", low, 0, 10), priority: 1 }
  shown = [late_cue, urgent, fixed("strap", low, 0, 30)]
  expect planned([], shown) fails NoRoom { overlay: 2, blocker: 0, at: 20, .. }
}
