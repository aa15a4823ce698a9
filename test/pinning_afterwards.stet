// Pins each of 27,000 cues in an overlay that's already built. That has to be about as quick as
// building an equal overlay with the pins.

import overlays { Cue, Overlay, Span }
import ./support/timing { check_time, time_of }
import ./support/videos { rows }

const count = 27_000

fn built(pin: Size?) -> Overlay {
  positions = rows([940, 40, 500])
  cues =
    List.filled_by(count, t => Cue { during: Span { start: t, end: t + 1 }, rects: positions, pin })
  Overlay { name: "captions", during: Span { start: 0, end: count }, positions, cues }
}

fn pinned_afterwards() -> Overlay {
  var captions = built(none)

  // Unless the compiler knows that the position is there, each edit tests every cue's pin.
  if captions.positions.size < 2 { panic("there's no second position") }
  if edit captions.cues is some(all) {
    for edit cue in all { cue.pin = 1 }
  }

  captions
}

fn main() {
  if pinned_afterwards() != built(1) { panic("the overlays differ") }
  check_time(
    "Building and then pinning",
    () => time_of(() => pinned_afterwards()),
    () => time_of(() => built(1)) * 3,
  )
}
