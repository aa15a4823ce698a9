// Plans labels whose cues are spread through the video, and are never on screen together. The time
// between a label's cues mustn't slow it.

import overlays { Cue, Overlay, Span }
import ./support/timing { check_time }
import ./support/videos { boxes, check_totals, planned, rows, time_to_plan, whole_video }

// Each one's time is from its first cue's start to its last one's end.
fn labels(count: Int, cues_each: Int) -> List<Overlay> {
  List.filled_by(count, i => {
    starts = List.filled_by(cues_each, k => (k * count + i) * 50)
    Overlay {
      name: "label {i}",
      during: Span { start: starts[0], end: starts[cues_each - 1] + 40 },
      positions: rows([940, 40, 340, 640]),
      cues: starts.map(start => Cue { during: Span { start, end: start + 40 } }),
    }
  })
}

fn main() {
  (regions, brief) = (boxes(), labels(5400, 1))
  for (count, cues_each) in [(100, 54), (540, 10), (5400, 1)] {
    shown = labels(count, cues_each)
    stretched = shown.map(label => Overlay { ..label, during: whole_video })
    check_time(
      "Planning {count} labels of {cues_each} cues",
      () => time_to_plan(regions, shown),
      () => time_to_plan(regions, brief) * 3,
    )
    check_time(
      "Giving each the whole video",
      () => time_to_plan(regions, stretched),
      () => time_to_plan(regions, brief) * 3,
    )

    plan = planned(regions, shown)
    if count == 100 { check_totals(plan, 2_005_600, 2312) }
    if count == 5400 { check_totals(plan, 112_960, 656) }
    if planned(regions, stretched) != plan { panic("the labels' times changed the plan") }
  }
}
