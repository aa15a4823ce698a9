// Plans eight readouts that have a cue for every frame, in rows of their own and then all in one
// row. It's 27,000 frames unless an argument gives the number.

import overlays { Cue, Overlay, Rect, Span }
import ./support/timing { check_time }
import ./support/videos { timed_plan }

fn readouts(frames: Int, is_shared: Bool) -> List<Overlay> {
  List.filled_by(8, r => {
    y = if is_shared { 0 } else { 50 * r }
    Overlay {
      name: "readout {r}",
      during: Span { start: 0, end: frames },
      positions: List.filled_by(25, k => Rect { x: 70 * k, y, width: 70, height: 50 }),
      cues: List.filled_by(frames, t => Cue { during: Span { start: t, end: t + 1 } }),
    }
  })
}

fn time_together(frames: Int, is_shared: Bool) -> Duration {
  (plan, took) = timed_plan([], readouts(frames, is_shared))
  for r, track in plan.tracks {
    first_free = if is_shared { r } else { 0 }
    if track.cost != 0
        or track.placements.size != frames
        or track.placements.any(each => each.position != first_free) {
      panic("a readout isn't in its first free position")
    }
  }

  took
}

fn main() {
  frames = if Env.args() is [arg] {
    arg.to_int() else panic("give a number of frames")
  } else {
    27_000
  }

  var separately = 0s
  for readout in readouts(frames, false) { separately += timed_plan([], [readout]).1 }

  own_rows = time_together(frames, false)
  check_time("Planning them in one call", own_rows, separately * 3)

  // Twice the proportion allows for noise, and for data that no longer fits in a cache.
  check_time(
    "Ten times the cues in their own rows",
    own_rows,
    time_together(frames / 10, false) * 20,
  )
  check_time(
    "Ten times the cues in one row",
    time_together(frames, true),
    time_together(frames / 10, true) * 20,
  )
}
