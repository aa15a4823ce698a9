// Plans eight readouts that have a cue for every frame, in rows of their own and then all in one
// row. It's 27,000 frames unless an argument gives the number.

import overlays { Cue, Overlay, Rect, Span }
import ./support/arguments
import ./support/timing { check_time }
import ./support/videos { planned, time_one_by_one, time_to_plan }

fn readouts(length: Int, is_shared: Bool) -> List<Overlay> {
  List.filled_by(8, r => {
    y = if is_shared { 0 } else { 50 * r }
    Overlay {
      name: "readout {r}",
      during: Span { start: 0, end: length },
      positions: List.filled_by(25, k => Rect { x: 70 * k, y, width: 70, height: 50 }),
      cues: List.filled_by(length, t => Cue { during: Span { start: t, end: t + 1 } }),
    }
  })
}

fn check_tracks(shown: [Overlay], length: Int, is_shared: Bool) {
  for r, track in planned([], shown).tracks {
    first_free = if is_shared { r } else { 0 }
    if track.cost != 0
        or track.placements.size != length
        or track.placements.any(each => each.position != first_free) {
      panic("a readout isn't in its first free position")
    }
  }
}

fn main() {
  length = arguments.number_or(27_000)

  for is_shared in [false, true] {
    Console.print(if is_shared { "In one row:" } else { "In their own rows:" })
    (shown, shorter) = (readouts(length, is_shared), readouts(length / 10, is_shared))
    check_tracks(shown, length, is_shared)
    if not is_shared {
      check_time("One call", () => time_to_plan([], shown), () => time_one_by_one(shown) * 3)
    }

    // Twice the proportion allows for data that no longer fits in a cache.
    check_time(
      "Ten times the cues",
      () => time_to_plan([], shown),
      () => time_to_plan([], shorter) * 20,
    )
  }
}
