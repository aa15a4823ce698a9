// Plans slides for which a fine clock is slow, on a clock of frames and then of microseconds. It's
// 500 slides unless an argument gives the number.
//
// Each slide lasts just the overlay's minimum time and makes it change sides, so when it makes one
// move decides when it can make all the rest. Each slide also adds a time that could be the best
// for that, and the search has to carry them all to the end.

import overlays { MoveCosts, Overlay, Rect, Region, Span, Timeline }
import random
import ./support/arguments
import ./support/timing { timed }

fn side(slide: Int) -> Rect { Rect { x: slide % 2 * 100, y: 0, width: 100, height: 100 } }

fn time_plan(slides: Int, ticks_per_second: Int) {
  length = 5 * ticks_per_second
  var rng = random.new(1), timeline = Timeline {}
  for slide in 1..=slides {
    (start, end) = (slide * length, (slide + 1) * length)
    figure = Span { start: start + length / 2, end }
    fading = Span { start, end: start + rng.below(length / 2) }
    timeline.regions.push(Region { rect: side(slide), during: figure, weight: 1_000_000 })
    timeline.regions.push(Region { rect: side(slide + 1), during: fading, weight: 1 })
  }

  logo = Overlay {
    name: "logo",
    during: Span { start: 0, end: (slides + 2) * length },
    positions: [side(0), side(1)],
    min_hold: length,
  }

  costs = MoveCosts { mid_scene: 0, at_scene_change: 0 }
  (plan, took) = timed(() => overlays.plan(timeline, [logo], costs))

  if plan.covers.any(cover => timeline.regions[cover.region].weight > 1) {
    panic("it covers a figure that it could have dodged")
  }

  Console.print("{slides} slides at {ticks_per_second} ticks a second took {took}")
}

fn main() {
  slides = arguments.number_or(500)
  for ticks_per_second in [25, 1_000_000] { time_plan(slides, ticks_per_second) }
}
