// Plans three hours of captions around a face that's tracked in every frame, on a clock of frames
// and then of microseconds. It checks that the two plans agree, and says how long each took. Then
// it does the same with some cues pinned. It's 3,000 cues unless an argument gives the number, with
// 90 regions for each.

import overlays { Cue, MoveCosts, Overlay, Rect, Region, Span, Timeline, Track }
import random
import ./support/arguments
import ./support/timing { timed }
import ./support/videos { rows }

const frames_per_cue = 90

// `start` and `end` are in frames, and `scale` is the number of ticks in one.
fn in_ticks(start: Int, end: Int, scale: Int) -> Span {
  Span { start: start * scale, end: end * scale }
}

fn lecture(cues: Int, scale: Int) -> Timeline {
  var rng = random.new(1), timeline = Timeline {}, x = 0, y = 0
  for at in 0..cues * frames_per_cue {
    if rng.below(200) == 0 {
      timeline.scene_changes.push(at * scale)
      (x, y) = (rng.below(1300), rng.below(500))
    }

    // Now and then there's a figure in its place, which stays for minutes.
    (x, y) = (x + rng.below(9) - 4, y + rng.below(9) - 4)
    is_figure = rng.below(1000) == 0
    timeline.regions.push(Region {
      rect: Rect { x, y, width: 600, height: 600 },
      during: in_ticks(at, at + (if is_figure { rng.below(10_000) } else { 1 }), scale),
    })
  }

  rng.shuffle(edit timeline.regions)
  timeline
}

// Every third cue is pinned, to each position in turn.
fn pin_of(cue: Int) -> Size? {
  if cue % 3 == 0 { Size(cue % 4) } else { none }
}

// Half of the cues are one line of text, each of its own width.
fn captions(count: Int, scale: Int, has_pins: Bool) -> Overlay {
  positions = rows([940, 40, 340, 640])
  var rng = random.new(2), cues = List<Cue>()
  for at in 0..count {
    (start, end) = (at * frames_per_cue, (at + 1) * frames_per_cue - rng.below(2) * rng.below(40))
    width = 200 + rng.below(1000)
    line = positions.map(whole => Rect { ..whole, width, height: 50 })
    cues.push(Cue {
      during: in_ticks(start, end, scale),
      rects: if at % 2 == 0 { line } else { none },
      pin: if has_pins { pin_of(at) } else { none },
    })
  }

  during = in_ticks(0, count * frames_per_cue, scale)
  Overlay { name: "captions", during, positions, min_hold: 125 * scale, cues }
}

fn timed_track(cues: Int, scale: Int, has_pins: Bool) -> Track {
  (timeline, shown) = (lecture(cues, scale), captions(cues, scale, has_pins))

  costs = MoveCosts { mid_scene: 1000 * scale, at_scene_change: 100 * scale }
  (plan, took) = timed(() => overlays.plan(timeline, [shown], costs))

  stays = plan.tracks[0].placements.chunks_by(placement => placement.position).size
  Console.print(
    "{cues} cues and {timeline.regions.size} regions at {25 * scale} ticks a second took {took}"
  )
  Console.print("{stays} stays and {plan.covers.size} covers")
  plan.tracks[0]
}

fn main() {
  cues = arguments.number_or(3000)

  for has_pins in [false, true] {
    Console.print(if has_pins { "With pins:" } else { "With no pins:" })
    (coarse, fine) = (timed_track(cues, 1, has_pins), timed_track(cues, 40_000, has_pins))
    if coarse.placements.size != cues { panic("a cue is missing") }
    if fine.cost != coarse.cost * 40_000
        or fine.placements.map(each => each.position)
          != coarse.placements.map(each => each.position) {
      panic("the clock changed the plan")
    }

    for at, placement in coarse.placements {
      if has_pins and pin_of(at) is some(pinned) and placement.position != pinned {
        panic("a pin wasn't kept")
      }
    }
  }
}
