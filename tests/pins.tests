// Small stories about pinned cues.

import overlays { Cover, Cue, NoRoom, Overlay, Placement, Rect }
import ./stories { captions, fixed, high, low, path, planned, region, span }

// Has a cue of 10 ticks for each word, which is "low" or "high" if it's pinned, and otherwise "-".
fn with_pins(pins: Str) -> Overlay {
  var cues = List<Cue>()
  for word in pins.words() {
    pin: Size? = match word {
      "low" => 0
      "high" => 1
      else => none
    }

    cues.push(Cue { during: span(cues.size * 10, cues.size * 10 + 10), pin })
  }

  Overlay { ..captions([]), cues }
}

test "the other cues follow a pinned one" {
  expect path(planned([], [with_pins("- - -")]).tracks[0]) == "0-10 low, 10-20 low, 20-30 low for 0"
  expect path(planned([], [with_pins("- high -")]).tracks[0])
    == "0-10 high, 10-20 high, 20-30 high for 0"
}

test "what a pinned cue covers is paid for and reported" {
  regions = [region(high, 0, 30)]
  over = planned(regions, [with_pins("- high -")])
  expect path(over.tracks[0]) == "0-10 low, 10-20 high, 20-30 low for 1100"
    and over.covered == [span(10, 20)]
  expect over.covers == [Cover { overlay: 0, region: 0, during: span(10, 20) }]

  clear = planned(regions, [with_pins("- low -")])
  expect path(clear.tracks[0]) == "0-10 low, 10-20 low, 20-30 low for 0"
  expect clear == planned(regions, [with_pins("- - -")])
}

test "the move between two pins comes as late as it can, or else at a scene change" {
  pinned = with_pins("low - high")
  expect path(planned([], [pinned]).tracks[0]) == "0-10 low, 10-20 low, 20-30 high for 50"
  expect path(planned([], [pinned], scene_changes: [10]).tracks[0])
    == "0-10 low, 10-20 high, 20-30 high for 10"
}

test "a pinned cue fills its own rectangle for that position" {
  (during, line) = (span(0, 10), Rect { ..high, height: 10 })
  cue = Cue { during, rects: [Rect { ..low, y: 90, height: 10 }, line], pin: 1 }
  plan = planned([region(Rect { ..line, y: 10 }, 0, 10)], [Overlay { ..captions([]), cues: [cue] }])
  expect plan.tracks[0].placements == [Placement { during, rect: line, position: 1 }]
  expect plan.tracks[0].cost == 0 and plan.covered == []
}

test "a later overlay makes way for a pinned cue" {
  during = span(0, 30)
  inset = Overlay { name: "inset", during, positions: [high, low] }
  (free, pinned) =
    (planned([], [with_pins("- - -"), inset]), planned([], [with_pins("- high -"), inset]))
  expect path(free.tracks[0]) == "0-10 low, 10-20 low, 20-30 low for 0"
  expect free.tracks[1].placements == [Placement { during, rect: high, position: 0 }]
  expect path(pinned.tracks[0]) == "0-10 high, 10-20 high, 20-30 high for 0"
  expect pinned.tracks[1].placements == [Placement { during, rect: low, position: 1 }]
  for plan in [free, pinned] { expect plan.tracks[1].cost == 0 and plan.covered == [] }
}

test "a pin is refused if an earlier overlay is in its way, though either could go elsewhere" {
  inset = Overlay { name: "inset", during: span(15, 30), positions: [high, low] }
  expect planned([], [inset, with_pins("- high -")]) fails NoRoom {
    overlay: 1,
    blocker: 0,
    at: 15,
    ..,
  }

  first = Overlay { ..with_pins("- high -"), priority: 1 }
  expect path(planned([], [inset, first]).tracks[1]) == "0-10 high, 10-20 high, 20-30 high for 0"
}

test "a pinned cue takes its neighbors along, if a stay has to last that long" {
  regions = [region(high, 0, 100, 1)]
  held = Overlay { ..with_pins("low - - high - - low"), min_hold: 20 }
  expect path(planned(regions, [held]).tracks[0])
    == "0-10 low, 10-20 low, 20-30 low, 30-40 high, 40-50 high, 50-60 low, 60-70 low for 120"

  still = Overlay { ..with_pins("- high -"), is_still: true }
  expect path(planned(regions, [still]).tracks[0]) == "0-10 high, 10-20 high, 20-30 high for 30"
}

test "pins are refused if they need too short a stay, or a still overlay to move" {
  pinned = with_pins("low high low")
  expect path(planned([], [Overlay { ..pinned, min_hold: 10 }]).tracks[0])
    == "0-10 low, 10-20 high, 20-30 low for 100"

  held = each(Overlay { ..pinned, min_hold: 11 }, Overlay { ..pinned, is_still: true })
  expect planned([], [held]) fails NoRoom {
    overlay: 0,
    name: "captions",
    blocker: 0,
    blocker_name: "captions",
    at: 10,
  }
}

test "pins that can't all be kept are reported ahead of an overlay that's in the way" {
  strap = fixed("strap", low, 0, 30)
  still = Overlay { ..with_pins("low high low"), is_still: true }
  _ = planned([], [strap, still]) catch refusal {
    expect refusal.overlay == 1 and refusal.blocker == 1
    expect "{refusal}"
      == "\"captions\" can't move enough to keep all its pins, such as the one at tick 10"
    return
  }

  panic("it wasn't refused")
}

test "a pin is kept even if that means colliding at every tick that there is" {
  during = span(-(1 << 61), 1 << 61)
  strap = Overlay { name: "strap", during, positions: [high] }
  pinned = Overlay { ..captions([]), during, cues: [Cue { during, pin: 1 }] }
  expect planned([], [strap, pinned]) fails NoRoom { overlay: 1, blocker: 0, .. }
}

test "going between two equal positions is still a move" {
  twice = Overlay { ..with_pins("low high"), during: span(0, 20), positions: [low, low] }
  track = planned([], [twice]).tracks[0]
  expect track.cost == 50
    and track.placements == [
      Placement { during: span(0, 10), rect: low, position: 0 },
      Placement { during: span(10, 20), rect: low, position: 1 },
    ]
}

test "a refusal points at the odd pin out" {
  still = Overlay { ..with_pins("low high high high"), during: span(0, 40), is_still: true }
  expect planned([], [still]) fails NoRoom { overlay: 0, blocker: 0, at: 0, .. }
}
