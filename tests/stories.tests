// What the small, handwritten tests are built from.

import overlays { Cue, MoveCosts, Overlay, Plan, Rect, Region, Span, Tick, Timeline, Track }

pub const low = Rect { x: 0, y: 80, width: 100, height: 20 }
pub const high = Rect { x: 0, y: 0, width: 100, height: 20 }

pub fn span(start: Int, end: Int) -> Span { Span { start, end } }

pub fn region(rect: Rect, start: Int, end: Int, weight: Int = 100) -> Region {
  Region { rect, during: span(start, end), weight }
}

// An overlay that has just one position.
pub fn fixed(name: Str, rect: Rect, start: Int, end: Int) -> Overlay {
  Overlay { name, during: span(start, end), positions: [rect] }
}

// An overlay that may be low or high, with a cue for each of these times.
pub fn captions(times: [(Int, Int)], rects: List<Rect>? = none, pin: Int? = none) -> Overlay {
  cues = times.map(((start, end)) => {
    Cue { during: span(start, end), rects, pin: pin.map(position => Size(position)) }
  })

  Overlay { name: "captions", during: span(0, 100), positions: [low, high], cues }
}

// The arguments are in the order that `plan` takes them.
pub fn planned(regions: [Region], shown: [Overlay], scene_changes: List<Tick> = []) -> Plan {
  costs = MoveCosts { mid_scene: 50, at_scene_change: 10 }
  overlays.plan(Timeline { regions, scene_changes }, shown, costs)
}

// Writes a track as in "0-10 low, 20-30 high for 50", with each placement and then the cost. It's
// for an overlay whose positions are low and then high.
pub fn path(track: Track) -> Text {
  names = ["low", "high"]
  placements =
    track.placements.map(each => "{each.during.start}-{each.during.end} {names[each.position]}")
  "{placements.join(", ")} for {track.cost}"
}
