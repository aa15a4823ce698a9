// Plans 27,000 words among marks that last to the end of the video. Marks that start later share
// less time with the words than marks that start at 0, so they mustn't take longer. It's 1,000
// marks unless an argument gives the number.

import overlays { Rect, Region, Span }
import ./support/timing { check_time }
import ./support/videos { boxes, check_totals, frames, timed_plan, words }

// No position touches it.
fn mark(start: Int) -> Region {
  Region { rect: Rect { x: 0, y: 0, width: 9, height: 9 }, during: Span { start, end: frames } }
}

fn main() {
  count = if Env.args() is [arg] { arg.to_int() else panic("give a number of marks") } else { 1000 }

  (plain, _) = timed_plan(boxes(), words())
  check_totals(plain, 141_200, 125)

  (early, early_time) = timed_plan(boxes() + List.filled(count, mark(0)), words())
  marked = boxes() + List.filled_by(count, i => mark(i * frames / count))
  (late, late_time) = timed_plan(marked, words())
  if early != plain or late != plain { panic("the marks changed the plan") }

  // The half is for noise.
  check_time("Planning among {count} marks", late_time, early_time * 3 / 2)

  figure = Region {
    rect: Rect { x: 360, y: 940, width: 1200, height: 100 },
    during: Span { start: 135_005, end: frames },
  }

  (dodging, dodging_time) = timed_plan(marked + [figure], words())
  check_totals(dodging, 1_406_000, 157)
  check_time("Planning with a figure too", dodging_time, late_time * 2)
}
