#!/bin/sh
# A caller who is known to keep an overlay's limits can edit it without all its cues being checked
# again. `stet check` warns of any edit that would still loop over them.
set -eu
. test/importing.inc

cat > src/main.stet <<'END'
import video/overlays { Overlay, Rect, Span, Ticks }

pub fn pin_one(edit overlay: Overlay, at: Size, position: Size) {
  require position < overlay.positions.size

  if edit overlay.cues is some(all) { all[at].pin = position }
}

pub fn pin_all(edit overlay: Overlay, position: Size) -> Bool {
  if position >= overlay.positions.size { return false }
  if edit overlay.cues is some(all) { for edit cue in all { cue.pin = position } }
  true
}

pub fn unpin(edit overlay: Overlay, at: Size) {
  if edit overlay.cues is some(all) { all[at].pin = none }
}

pub fn fill_position(edit overlay: Overlay, at: Size) {
  if edit overlay.cues is some(all) { all[at].rects = none }
}

pub fn hold(edit overlay: Overlay, min_hold: Ticks) { overlay.min_hold = min_hold }

fn main() {
  positions: List<Rect> = [Rect { x: 0, y: 0, width: 9, height: 9 }]
  var overlay = Overlay { name: "empty", during: Span { start: 0, end: 9 }, positions }
  pin_one(edit overlay, 0, 0)
  _ = pin_all(edit overlay, 0)
  unpin(edit overlay, 0)
  fill_position(edit overlay, 0)
  hold(edit overlay, 1)
  Console.print(overlay.name)
}
END

stet check -v > checked.txt 2>&1 || { cat checked.txt; exit 1; }
if grep slow-guard checked.txt; then exit 1; fi
