// Random inputs on a tiny screen, where things often overlap and costs often tie.

import overlays { Cue, MoveCosts, Overlay, Rect, Region, Span, Timeline }
import random { Rng }

pub data World { timeline: Timeline, shown: List<Overlay>, costs: MoveCosts }

// Everything happens between tick 0 and `ticks`.
pub fn random_world(edit rng: Rng, ticks: Int, max_positions: Int) -> World {
  var timeline = Timeline {}, shown = List<Overlay>()
  for _ in 0..rng.below(5) { timeline.scene_changes.push(rng.below(ticks + 1)) }
  for index in 0..1 + rng.below(5) {
    var positions = List<Rect>()
    for _ in 0..max(1 + rng.below(max_positions), 1 + rng.below(max_positions)) {
      positions.push(random_rect(edit rng, 3))
    }

    start = if rng.below(3) == 0 { rng.below(ticks + 1) } else { 0 }
    end = if rng.below(3) == 0 { ticks - rng.below(ticks - start + 1) } else { ticks }
    shown.push(Overlay {
      name: "overlay {index}",
      during: Span { start, end },
      positions,
      min_hold: rng.below(3 + ticks / (1 + rng.below(12))),
      is_still: rng.below(8) == 0,
      priority: rng.below(3) - 1,
    })
  }

  // Most regions are right where some overlay may go, so that it has a reason to move.
  places = shown.flat_map(overlay => copy overlay.positions)
  for _ in 0..rng.below(8 * places.size) {
    start = rng.below(ticks + 1)
    length = rng.below(2 + ticks / (2 + rng.below(8)))
    timeline.regions.push(Region {
      rect: if rng.below(4) == 0 {
        random_rect(edit rng, 5)
      } else {
        places[rng.below(places.size)]
      },
      during: Span { start, end: min(start + length, ticks) },
      weight: rng.below(if rng.below(2) == 0 { 4 } else { 40 }),
    })
  }

  mid_scene = rng.below(if rng.below(3) == 0 { 30 } else { 4 })
  World {
    timeline,
    shown,
    costs: MoveCosts { mid_scene, at_scene_change: rng.below(mid_scene + 1) },
  }
}

// The same, but about two overlays in three have cues, which are up to `longest` ticks long.
pub fn cued_world(edit rng: Rng, ticks: Int, max_positions: Int, longest: Int) -> World {
  var world = random_world(edit rng, ticks, max_positions)
  for edit overlay in world.shown {
    if rng.below(3) > 0 { overlay.cues = random_cues(edit rng, overlay, longest) }
  }

  world
}

// The same, but some of the cues are pinned. That's anything from a few of an overlay's to all.
pub fn pinned_world(edit rng: Rng, ticks: Int, max_positions: Int, longest: Int) -> World {
  var world = cued_world(edit rng, ticks, max_positions, longest)
  for edit overlay in world.shown {
    var cues = overlay.cues else continue
    rarity = 1 + rng.below(12)
    for edit cue in cues {
      if rng.below(rarity) == 0 { cue.pin = Size(rng.below(overlay.positions.size)) }
    }

    overlay.cues = cues
  }

  world
}

// About half of them touch the one before, and half have rectangles of their own.
fn random_cues(edit rng: Rng, overlay: Overlay, longest: Int) -> List<Cue> {
  var cues = List<Cue>(), end = overlay.during.start
  loop {
    start = end + rng.below(2) * (1 + rng.below(longest))
    end = start + 1 + rng.below(longest)
    if end > overlay.during.end { return cues }
    rects = overlay.positions.map(position => random_part(edit rng, position))
    cues.push(Cue {
      during: Span { start, end },
      rects: if rng.below(2) == 0 { rects } else { none },
    })
  }
}

fn random_part(edit rng: Rng, whole: Rect) -> Rect {
  (width, height) =
    (whole.width - rng.below(2) * rng.below(whole.width + 1), 1 + rng.below(whole.height))
  Rect {
    x: whole.x + rng.below(whole.width - width + 1),
    y: whole.y + rng.below(whole.height - height + 1),
    width,
    height,
  }
}

// Two overlays have the same long row of positions, and most of it is important at any time.
pub fn roomy_world(edit rng: Rng) -> World {
  ticks = 16
  positions = row(9 + rng.below(70))
  var timeline = Timeline { scene_changes: [rng.below(ticks), rng.below(ticks)] }
  for rect in positions {
    for _ in 0..6 {
      start = rng.below(ticks + 4) - 4
      during = Span { start, end: start + 8 }
      timeline.regions.push(Region { rect, during, weight: rng.below(40) })
    }
  }

  shown = List.filled_by(2, index => Overlay {
    name: "overlay {index}",
    during: Span { start: 0, end: ticks },
    positions,
    min_hold: rng.below(6),
  })

  World { timeline, shown, costs: MoveCosts { mid_scene: 5, at_scene_change: 1 } }
}

// A new overlay appears at each tick, and they all want the same end of a row that has room for
// them. So where each one ends up shows which went before it.
pub fn crowded_world(edit rng: Rng, count: Int) -> World {
  // Some of these differ only beyond 32 bits, or by less than a float can tell.
  bases = [Int.min_value(), -(1 << 32), -1, 1, 1000, 1 << 32, Int.max_value() - 2]
  var shown = List<Overlay>()
  for index in 0..count {
    shown.push(Overlay {
      name: "overlay {index}",
      during: Span { start: index, end: index + 1 + rng.below(6) },
      positions: row(6),
      priority: bases[rng.below(bases.size)] + rng.below(3),
    })
  }

  rng.shuffle(edit shown)
  World { timeline: Timeline {}, shown, costs: MoveCosts { mid_scene: 1, at_scene_change: 1 } }
}

pub fn row(count: Int) -> List<Rect> {
  List.filled_by(count, x => Rect { x, y: 0, width: 1, height: 1 })
}

// One in twenty has no area.
fn random_rect(edit rng: Rng, max_extent: Int) -> Rect {
  Rect {
    x: rng.below(4) - 2,
    y: rng.below(4) - 2,
    width: if rng.below(20) == 0 { 0 } else { 1 + rng.below(max_extent) },
    height: 1 + rng.below(max_extent),
  }
}

// Counts the pixels that are in both rectangles, one by one.
pub fn shared_pixels(a: Rect, b: Rect) -> Int {
  var count = 0
  for x in a.x..a.x + a.width {
    for y in a.y..a.y + a.height {
      if b.x <= x < b.x + b.width and b.y <= y < b.y + b.height { count += 1 }
    }
  }

  count
}
