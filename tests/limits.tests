// Plans with values from the ends of their types' ranges.

import overlays { Cue, MoveCosts, NoRoom, Overlay, Rect, Region, Span, Tick, Timeline }
import random { Rng }

const ticks: List<Tick> = [
  -(1 << 61),
  1 - (1 << 61),
  -(1 << 60),
  -1,
  0,
  7,
  1 << 60,
  (1 << 61) - 1,
  1 << 61,
]

fn one_of(edit rng: Rng, values: [Int]) -> Int { values[rng.below(values.size)] }

fn extreme_span(edit rng: Rng) -> Span {
  (a, b) = (ticks[rng.below(ticks.size)], ticks[rng.below(ticks.size)])
  Span { start: min(a, b), end: max(a, b) }
}

fn extreme_rect(edit rng: Rng) -> Rect {
  Rect {
    x: one_of(edit rng, [-(1 << 31), -1, (1 << 31) - 1, 1 << 31]),
    y: one_of(edit rng, [-(1 << 31), -1]),
    width: one_of(edit rng, [0, 1, 1 << 31, 1 << 31]),
    height: 1 << 31,
  }
}

// Cuts the time at some of the extreme ticks, and leaves out some of the pieces.
fn extreme_cues(edit rng: Rng, during: Span, has_pins: Bool) -> List<Cue> {
  var cues = List<Cue>(), start = during.start
  for end in ticks {
    if end <= start or end > during.end or rng.below(4) == 0 { continue }
    pin: Size? = if has_pins and rng.below(2) == 0 { Size(rng.below(3)) } else { none }
    if rng.below(4) > 0 { cues.push(Cue { during: Span { start, end }, pin }) }
    start = end
  }

  cues
}

// Works out what a track costs from each pair of a placement and a region.
fn itemized_cost(track: overlays.Track, timeline: Timeline, costs: MoveCosts) -> i128 {
  var total: i128 = 0
  for index, placement in track.placements {
    if track.placements.get(index - 1) is some(before) and before.position != placement.position {
      is_cut =
        timeline.scene_changes.any(tick => before.during.end <= tick <= placement.during.start)
      total += if is_cut { costs.at_scene_change } else { costs.mid_scene }
    }

    for region in timeline.regions {
      both = placement.during.intersection(region.during) else continue
      total += i128(region.cost_per_tick(placement.rect)) * both.length()
    }
  }

  total
}

test "any mix of extreme values gets a refusal, or a plan whose costs add up" {
  var rng = random.new(each(0..2000)), timeline = Timeline {}, shown = List<Overlay>()
  for _ in 0..rng.below(4) { timeline.scene_changes.push(ticks[rng.below(ticks.size)]) }
  for _ in 0..rng.below(40) {
    timeline.regions.push(Region {
      rect: extreme_rect(edit rng),
      during: extreme_span(edit rng),
      weight: one_of(edit rng, [0, 1, 1 << 32, 1 << 32]),
    })
  }

  for _ in 0..1 + rng.below(3) {
    shown.push(Overlay {
      name: "overlay",
      during: extreme_span(edit rng),
      positions: [extreme_rect(edit rng), extreme_rect(edit rng), extreme_rect(edit rng)],
      min_hold: one_of(edit rng, [0, 2, 1 << 59, 1 << 61, Int.max_value()]),
      priority: one_of(edit rng, [Int.min_value(), Int.max_value()]),
    })
  }

  mid_scene = one_of(edit rng, [0, 1, Int.max_value()])
  costs = MoveCosts { mid_scene, at_scene_change: one_of(edit rng, [0, mid_scene]) }
  if each(false, true) {
    has_pins = each(false, true)
    for edit overlay in shown {
      overlay.cues = extreme_cues(edit rng, overlay.during, has_pins)
    }
  }

  plan = overlays.plan(timeline, shown, costs) catch NoRoom(refusal) {
    expect shown[refusal.overlay].during.has(refusal.at)
    expect shown[refusal.blocker].during.has(refusal.at)
    return
  }

  for track in plan.tracks { expect track.cost == itemized_cost(track, timeline, costs) }
}
