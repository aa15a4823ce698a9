// Measures how time and memory grow with the number of covers. There are 3,000 captions, and a new
// square region in each frame. Each region is 600 wide and lasts 1,500 frames, unless the arguments
// give that width and length.

import overlays { Cue, MoveCosts, Overlay, Rect, Region, Span, Timeline }
import random
import unix { Process }
import ./support/arguments
import ./support/timing { timed }
import ./support/videos { frames, rows, whole_video }

fn main() {
  width = arguments.number_or(600)
  length = arguments.number_or(1500, at: 1)

  var rng = random.new(1), timeline = Timeline {}
  for start in 0..frames {
    rect = Rect { x: rng.below(1920 - width), y: rng.below(1080 - width), width, height: width }
    timeline.regions.push(Region { rect, during: Span { start, end: min(start + length, frames) } })
  }

  // Each cue has a gap after it, so it covers each region afresh.
  cues = List.filled_by(3000, at => Cue { during: Span { start: 90 * at, end: 90 * at + 80 } })
  captions = Overlay {
    name: "captions",
    during: whole_video,
    positions: rows([940, 40, 340, 640]),
    cues,
  }

  costs = MoveCosts { mid_scene: 1000, at_scene_change: 100 }
  (plan, took) = timed(() => overlays.plan(timeline, [captions], costs))

  :ok(_, _, peak) = Process.resource_usage() else panic("the memory can't be measured")
  Console.print("{plan.covers.size} covers took {took} and {peak / 1_000_000} MB")
}
