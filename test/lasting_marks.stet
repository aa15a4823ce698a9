// Plans 27,000 words among marks that last to the end of the video. Marks that start later share
// less time with the words than marks that start at 0, so they mustn't take longer. It's 1,000
// marks unless an argument gives the number.

import overlays { Rect, Region, Span }
import ./support/arguments
import ./support/timing { check_time }
import ./support/videos { boxes, check_totals, frames, planned, time_to_plan, words }

// No position touches it.
fn mark(start: Int) -> Region {
  Region { rect: Rect { x: 0, y: 0, width: 9, height: 9 }, during: Span { start, end: frames } }
}

fn main() {
  count = arguments.number_or(1000)

  shown = words()
  early = boxes() + List.filled(count, mark(0))
  late = boxes() + List.filled_by(count, i => mark(i * frames / count))
  plan = planned(late, shown)
  check_totals(plan, 141_200, 125)
  if plan != planned(boxes(), shown) or plan != planned(early, shown) {
    panic("the marks changed the plan")
  }

  check_time(
    "Planning among {count} marks",
    () => time_to_plan(late, shown),
    () => time_to_plan(early, shown),
  )

  figure = Region {
    rect: Rect { x: 360, y: 940, width: 1200, height: 100 },
    during: Span { start: 135_005, end: frames },
  }

  check_totals(planned(late + [figure], shown), 1_406_000, 157)
  check_time(
    "Planning with a figure too",
    () => time_to_plan(late + [figure], shown),
    () => time_to_plan(late, shown) * 2,
  )
}
