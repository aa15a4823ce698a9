// Plans a logo, a caption bar and the speaker's picture for a one-minute talk, in 1280 by 720 at 25
// frames a second. A tick is a frame.

import overlays { MoveCosts, Overlay, Rect, Region, Span, Timeline }

const frame_rate = 25

// Hiding a region of weight 100 for a second costs 2,500. So a move has to save as much as two
// seconds of that, or a fifth of a second where the slide changes.
const move_costs = MoveCosts { mid_scene: 5000, at_scene_change: 500 }

fn seconds(start: Int, end: Int) -> Span {
  Span { start: start * frame_rate, end: end * frame_rate }
}

fn rect(x: Int, y: Int, width: Int, height: Int) -> Rect { Rect { x, y, width, height } }

// What matters on the slides, each with a name for the report.
fn highlights() -> List<(Text, Region)> {
  [
    ("the title", Region { rect: rect(240, 30, 800, 90), during: seconds(0, 15) }),
    (
      "the key figure",
      Region { rect: rect(400, 600, 300, 90), during: seconds(22, 40), weight: 500 },
    ),
    ("the legend", Region { rect: rect(1020, 520, 240, 160), during: seconds(28, 40) }),
    ("the table", Region { rect: rect(0, 0, 1000, 560), during: seconds(40, 60) }),
    ("a footnote", Region { rect: rect(300, 660, 500, 30), during: seconds(50, 53), weight: 20 }),
  ]
}

fn wanted() -> List<Overlay> {
  [
    Overlay {
      name: "logo",
      during: seconds(0, 60),
      positions: [rect(20, 20, 120, 60), rect(1140, 20, 120, 60)],
      is_still: true,
      priority: 2,
    },
    Overlay {
      name: "captions",
      during: seconds(0, 60),
      positions: [rect(290, 620, 700, 80), rect(290, 20, 700, 80)],
      min_hold: 5 * frame_rate,
      priority: 1,
    },
    Overlay {
      name: "speaker",
      during: seconds(5, 60),
      positions: [rect(1020, 540, 240, 160), rect(1020, 20, 240, 160), rect(20, 540, 240, 160)],
      min_hold: 10 * frame_rate,
    },
  ]
}

fn in_seconds(span: Span) -> Text {
  "from {F64(span.start) / F64(frame_rate)} s to {F64(span.end) / F64(frame_rate)} s"
}

fn report() -> List<Text> {
  (named, shown) = (highlights(), wanted())
  timeline = Timeline {
    regions: named.map(((_, region)) => region),
    scene_changes: [15 * frame_rate, 40 * frame_rate],
  }

  plan = overlays.plan(timeline, shown, move_costs)

  var lines = List<Text>()
  for index, track in plan.tracks {
    lines.push("{shown[index].name}, at a cost of {track.cost}:")
    for placement in track.placements {
      lines.push("  at ({placement.rect.x}, {placement.rect.y}) {in_seconds(placement.during)}")
    }
  }

  for cover in plan.covers {
    lines.push(
      "{named[cover.region].0} stays under {shown[cover.overlay].name} {in_seconds(cover.during)}"
    )
  }

  lines
}

fn main() {
  for line in report() { Console.print(line) }
}
