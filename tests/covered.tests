// Compares what a plan reports as covered with what's on the screen at each tick.

import overlays { Cover, MoveCosts, Overlay, Rect, Region, Span, Timeline, Track }
import random
import ./stories { fixed, low, planned, region, span }
import ./worlds { cued_world, random_world, shared_pixels }

const ticks = 40

fn hides(track: Track, region: Region, tick: Int) -> Bool {
  region.weight > 0
    and region.during.start <= tick < region.during.end
    and track.placements.any(each => {
      each.during.start <= tick < each.during.end and shared_pixels(each.rect, region.rect) > 0
    })
}

// Returns each unbroken run of the ticks that pass a test.
fn runs(passes: fn(Int) -> Bool) -> List<Span> {
  var spans = List<Span>(), start = 0
  for tick in 0..=ticks {
    if passes(tick) { continue }
    if start < tick { spans.push(Span { start, end: tick }) }
    start = tick + 1
  }

  spans
}

test "a plan reports all that it covers, and nothing else" {
  var rng = random.new(each(0..500))
  world = if each(false, true) {
    cued_world(edit rng, ticks, 5, 4)
  } else {
    random_world(edit rng, ticks, 5)
  }

  plan = overlays.plan(world.timeline, world.shown, world.costs) catch _ { return }

  var covers = List<Cover>()
  for overlay, track in plan.tracks {
    for index, region in world.timeline.regions {
      for during in runs(tick => hides(track, region, tick)) {
        covers.push(Cover { overlay, region: index, during })
      }
    }
  }

  expect plan.covers == covers.sorted_by(cover => cover.during.start)
  expect plan.covered
    == runs(tick => covers.any(each => each.during.start <= tick < each.during.end))
}

test "a region that's covered from two positions in turn is reported once" {
  left = Rect { x: 0, y: 0, width: 10, height: 10 }
  right = Rect { ..left, x: 10 }
  regions = [region(Rect { ..left, width: 20 }, 2, 8, 1), region(right, 0, 5), region(left, 5, 10)]
  logo = Overlay { name: "logo", during: span(0, 10), positions: [left, right] }
  plan = overlays.plan(Timeline { regions }, [logo], MoveCosts { mid_scene: 9, at_scene_change: 1 })
  expect plan.tracks[0].placements.size == 2
  expect plan.covers == [Cover { overlay: 0, region: 0, during: span(2, 8) }]
  expect plan.covered == [span(2, 8)]
}

test "two overlays that each hide some of a region each pay for their own share" {
  half = fixed("half", Rect { ..low, width: 50 }, 0, 10)
  quarter = fixed("quarter", Rect { ..low, x: 50, width: 25 }, 0, 10)
  plan = planned([region(low, 5, 20, 10)], [half, quarter])
  expect plan.tracks.map(track => track.cost) == [25, 15] and plan.covered == [span(5, 10)]
  expect plan.covers == [0, 1].map(overlay => Cover { overlay, region: 0, during: span(5, 10) })
}

test "a position with no area covers nothing, and meets no other overlay" {
  sliver = Rect { ..low, x: 50, width: 0 }
  plan = planned([region(low, 0, 10)], [fixed("strap", low, 0, 10), fixed("sliver", sliver, 0, 10)])
  expect plan.tracks.map(track => track.rect_at(0)) == [low, sliver]
  expect plan.tracks.map(track => track.cost) == [1000, 0]
  expect plan.covers == [Cover { overlay: 0, region: 0, during: span(0, 10) }]
}
