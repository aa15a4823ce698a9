// Which lists of cues an overlay can be built with.

import overlays { Cue, Overlay, Rect, Span }
import sim
import tasks
import ./stories { captions, high, low }

// Building a value outside its type's limits panics.
fn is_refused(times: List<(Int, Int)>, rects: List<Rect>? = none, pin: Int? = none) -> Bool {
  sim.allow_panics(1)
  _ = tasks.isolated(() => captions(times, rects, pin)) catch _ { return true }
  false
}

test "cues may touch, reach both ends of the overlay's time, or be none at all" {
  expect captions([(0, 10), (10, 11), (90, 100)]).cues?.size == 3
  expect captions([]).cues?.size == 0
}

test "cues are refused if they overlap or are out of order" {
  expect is_refused([(0, 10), (9, 20)])
  expect is_refused([(20, 30), (0, 10)])
  expect is_refused([(0, 10), (20, 30), (29, 40)])
}

test "a cue is refused if it's empty or outside the overlay's time" {
  expect is_refused([each((5, 5), (90, 101), (-1, 10))])
}

test "a cue's rectangles are refused unless there's one for each position" {
  expect not is_refused([(0, 10)], [low, high])
  expect is_refused([(0, 10)], [])
  expect is_refused([(0, 10)], [low])
  expect is_refused([(0, 10)], [low, high, high])
}

test "a cue's rectangle is refused if any edge is outside its own position" {
  expect is_refused([(0, 10)], [Rect { x: 0, y: 79, width: 100, height: 10 }, high])
  expect is_refused([(0, 10)], [high, low])
  expect is_refused([(0, 10)], [low, Rect { ..high, x: each(-1, 1) }])
  expect is_refused([(0, 10)], [low, Rect { ..high, height: 21 }])
}

test "a cue's rectangle may have no area, but still has to be inside" {
  expect not is_refused([(0, 10)], [low, Rect { ..high, x: 100, width: 0 }])
  expect is_refused([(0, 10)], [low, Rect { ..high, x: 101, width: 0 }])
}

test "a pin is refused unless the overlay has that position" {
  rects: List<Rect>? = if each(false, true) { [low, high] } else { none }
  for pin in [0, 1] { expect not is_refused([(0, 10)], rects, pin) }
  expect is_refused([(0, 10)], rects, each(2, -1, 1 << 56))
}

type Edit = pin(Int) | rects(List<Rect>) | add(Int, Int) | drop_position | end_at(Int)

fn edited(take overlay: Overlay, change: Edit) -> Overlay {
  match change {
    :pin(position) => if edit overlay.cues is some(all) { all[1].pin = position }
    :rects(rects) => if edit overlay.cues is some(all) { all[1].rects = rects }
    :add(start, end) => if edit overlay.cues is some(all) {
      all.push(Cue { during: Span { start, end } })
    }
    :drop_position => overlay.positions.truncate(1)
    :end_at(end) => overlay.during.end = end
  }

  overlay
}

fn is_edit_refused(take overlay: Overlay, take change: Edit) -> Bool {
  sim.allow_panics(1)
  _ = tasks.isolated(() => edited(overlay, change)) catch _ { return true }
  false
}

test "an edit to a built overlay is refused at once, if it breaks a limit" {
  overlay = captions([(0, 10), (10, 20), (20, 30)], pin: 1)
  expect is_edit_refused(
    overlay,
    each<Edit>(
      :pin(2),
      :rects([low]),
      :rects([high, low]),
      :add(29, 40),
      :add(90, 101),
      :drop_position,
      :end_at(29),
    ),
  )
}

test "an edit to a built overlay is accepted, if it keeps the limits" {
  overlay = captions([(0, 10), (10, 20), (20, 30)], pin: 0)
  change = each<Edit>(:pin(1), :rects([low, high]), :add(30, 100), :drop_position, :end_at(30))
  expect edited(overlay, change) != overlay
}

test "a cue with its own three rectangles can't be pinned to a fourth position afterwards" {
  positions: List<Rect> = [low, high, Rect { ..high, y: 40 }]
  cues = List.filled_by(3, t => Cue { during: Span { start: t, end: t + 1 }, rects: positions })
  overlay = Overlay { ..captions([]), positions, cues }
  expect not is_edit_refused(overlay, :pin(2))
  expect is_edit_refused(overlay, :pin(3))
}
