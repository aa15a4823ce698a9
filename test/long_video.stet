// Plans a long, busy video, checks that its costs add up, and says how long it took. It's three
// hours unless an argument gives the minutes. Three faces are tracked in every frame, and a tick is
// a microsecond.

import overlays { MoveCosts, Overlay, Plan, Rect, Region, Span, Timeline }
import random
import ./support/arguments
import ./support/timing { timed }
import ./support/videos { rows }

const second = 1_000_000

fn frame_start(frame: Int) -> Int { frame * second * 1001 / 30_000 }

fn busy_timeline(length: Int) -> Timeline {
  var rng = random.new(1), timeline = Timeline {}, frame = 0
  while frame_start(frame) < length {
    timeline.scene_changes.push(frame_start(frame))
    scene_end = frame + 30 + rng.below(300)
    for _ in 0..3 {
      var x = rng.below(1600), y = rng.below(800)
      for at in frame..scene_end {
        (x, y) = (x + rng.below(9) - 4, y + rng.below(9) - 4)
        timeline.regions.push(Region {
          rect: Rect { x, y, width: 300, height: 300 },
          during: Span { start: frame_start(at), end: frame_start(at + 1) },
        })
      }
    }

    frame = scene_end
  }

  timeline
}

// A logo and an inset that are always shown, and a new caption every two seconds.
fn busy_overlays(length: Int) -> List<Overlay> {
  during = Span { start: 0, end: length }
  corners = [(20, 20), (1780, 20), (20, 960), (1780, 960)].map(((x, y)) => Rect {
    x,
    y,
    width: 120,
    height: 100,
  })

  grid =
    List.filled_by(25, at => Rect { x: at % 5 * 360, y: at / 5 * 200, width: 480, height: 270 })
  var shown: List<Overlay> = [
    Overlay { name: "logo", during, positions: corners, min_hold: 30 * second },
    Overlay { name: "inset", during, positions: grid, min_hold: 5 * second },
  ]

  for start in 0..length by 2 * second {
    shown.push(Overlay {
      name: "caption",
      during: Span { start, end: start + 2 * second },
      positions: rows([940, 40, 500]),
      min_hold: second,
      priority: -1,
    })
  }

  shown
}

// Works out the cost again, from the plan's moves and what it reports as covered.
fn itemized_cost(plan: Plan, timeline: Timeline, costs: MoveCosts) -> Int {
  scene_changes = Set.of(timeline.scene_changes)
  var total = 0
  for track in plan.tracks {
    for placement in track.placements[1..] {
      total += if scene_changes.has(placement.during.start) {
        costs.at_scene_change
      } else {
        costs.mid_scene
      }
    }
  }

  for cover in plan.covers {
    for placement in plan.tracks[cover.overlay].placements_during(cover.during) {
      both = placement.during.intersection(cover.during) else panic("they share some time")
      total += timeline.regions[cover.region].cost_per_tick(placement.rect) * both.length()
    }
  }

  total
}

fn main() {
  minutes = arguments.number_or(180)
  timeline = busy_timeline(minutes * 60 * second)
  shown = busy_overlays(minutes * 60 * second)

  costs = MoveCosts { mid_scene: 100 * second, at_scene_change: 10 * second }
  (plan, took) = timed(() => overlays.plan(timeline, shown, costs))

  cost = plan.tracks.sum(track => track.cost)
  if cost != itemized_cost(plan, timeline, costs) { panic("the plan's cost doesn't add up") }

  placements = plan.tracks.sum(track => track.placements.size)
  Console.print("{timeline.regions.size} regions and {shown.size} overlays took {took}")
  Console.print("{placements} placements, which cost {cost}")
  Console.print("{plan.covers.size} covers, in {plan.covered.size} spans")
}
