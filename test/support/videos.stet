// Parts of a three-hour video in frames, for scripts that check speed.

import overlays { MoveCosts, Overlay, Plan, Rect, Region, Span, Timeline }
import ./timing

pub const frames = 270_000
pub const whole_video = Span { start: 0, end: frames }

// Four boxes that are tracked in every frame.
pub fn boxes() -> List<Region> {
  var regions = List<Region>()
  for t in 0..frames {
    for k in 0..4 {
      rect = Rect { x: 450 * k, y: (t / 200 * 37 + 250 * k) % 800, width: 300, height: 300 }
      regions.push(Region { rect, during: Span { start: t, end: t + 1 } })
    }
  }

  regions
}

pub fn rows(tops: [Int]) -> List<Rect> {
  tops.map(y => Rect { x: 360, y, width: 1200, height: 100 })
}

// An overlay for every ten frames.
pub fn words() -> List<Overlay> {
  List.filled_by(frames / 10, i => Overlay {
    name: "word",
    during: Span { start: 10 * i, end: 10 * i + 10 },
    positions: rows([940, 40, 500]),
  })
}

const costs = MoveCosts { mid_scene: 1000, at_scene_change: 1000 }

pub fn planned(regions: [Region], shown: [Overlay]) -> Plan {
  overlays.plan(Timeline { regions }, shown, costs)
}

pub fn time_to_plan(regions: [Region], shown: [Overlay]) -> Duration {
  timeline = Timeline { regions }
  timing.time_of(() => overlays.plan(timeline, shown, costs))
}

// Returns the total time for a call for each overlay, with no regions.
pub fn time_one_by_one(shown: [Overlay]) -> Duration {
  var total = 0s
  for overlay in shown { total += time_to_plan([], [overlay]) }
  total
}

pub fn check_totals(plan: Plan, cost: Int, covered: Int) {
  if plan.tracks.sum(track => track.cost) != cost { panic("the plan has the wrong cost") }
  if plan.covered.size != covered { panic("the wrong number of spans are covered") }
}
