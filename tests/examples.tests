// Small stories, told through the package's public names.

import overlays { MoveCosts, NoRoom, Overlay, Rect, Region, Span, Timeline, Track }
import ./worlds { row }

const bottom = Rect { x: 0, y: 80, width: 100, height: 20 }
const top = Rect { x: 0, y: 0, width: 100, height: 20 }
const costs = MoveCosts { mid_scene: 500, at_scene_change: 50 }
const caption = Overlay { name: "caption", during: span(0, 100), positions: [bottom, top] }

// Something is at the top early on, and at the bottom later.
const slides = Timeline {
  regions: [
    Region { rect: bottom, during: span(60, 100) },
    Region { rect: top, during: span(0, 30) },
  ],
}

fn span(start: Int, end: Int) -> Span { Span { start, end } }

// Writes a track as in "0-60@0 60-100@1", with each placement's time and position.
fn path(track: Track) -> Text {
  track.placements.map(each => "{each.during.start}-{each.during.end}@{each.position}").join(" ")
}

fn paths(timeline: Timeline, shown: [Overlay]) -> List<Text> {
  overlays.plan(timeline, shown, costs).tracks.map(path)
}

test "no overlays make an empty plan" { expect paths(slides, []) == [] }

test "a caption dodges a figure just as it appears" {
  track = overlays.plan(slides, [caption], costs).tracks[0]
  expect path(track) == "0-60@0 60-100@1" and track.cost == 500
  expect track.rect_at(0) == bottom and track.rect_at(59) == bottom
  expect track.rect_at(60) == top and track.rect_at(99) == top
  expect track.rect_at(-1) is none and track.rect_at(100) is none
}

test "a caption moves at a scene change if there's one to use" {
  track = overlays.plan(
    Timeline { ..slides, scene_changes: [200, 45, 45, 0] },
    [caption],
    costs,
  ).tracks[0]
  expect path(track) == "0-45@0 45-100@1" and track.cost == 50
}

test "a still overlay takes the position that covers least" {
  track = overlays.plan(slides, [Overlay { ..caption, is_still: true }], costs).tracks[0]
  expect path(track) == "0-100@1" and track.cost == 3000
}

test "a minimum time makes a caption move early" {
  expect paths(slides, [Overlay { ..caption, min_hold: 48 }]) == ["0-52@0 52-100@1"]
}

test "an overlay that's shown for less than its minimum time doesn't move" {
  expect paths(slides, [Overlay { ..caption, min_hold: each(101, Int.max_value()) }]) == ["0-100@1"]
}

test "an overlay that's shown for no time has no placements, and is in nobody's way" {
  flash = Overlay { ..caption, during: span(5, 5), positions: [bottom] }
  expect paths(Timeline {}, [flash, caption]) == ["", "0-100@0"]
}

test "the higher priority chooses first, and otherwise the one that's listed first" {
  expect paths(Timeline {}, [caption, caption]) == ["0-100@0", "0-100@1"]
  expect paths(Timeline {}, [caption, Overlay { ..caption, priority: 1 }]) == ["0-100@1", "0-100@0"]
  last = Overlay { ..caption, priority: Int.min_value() }
  expect paths(Timeline {}, [last, caption]) == ["0-100@1", "0-100@0"]
}

test "the one clear position is found, however far down the list it is" {
  (positions, clear) = (row(1100), each(8, 64, 256, 1099))
  regions =
    positions.filter(rect => rect.x != clear).map(rect => Region { rect, during: span(0, 9) })
  expect paths(Timeline { regions }, [Overlay { ..caption, positions }]) == ["0-100@{clear}"]
}

test "two overlays can swap places on the same tick" {
  expect paths(slides, [caption, caption]) == ["0-60@0 60-100@1", "0-60@1 60-100@0"]
}

test "an overlay with no room is refused, with what's in its way" {
  logo = Overlay { ..caption, name: "logo", is_still: true }
  refusal = NoRoom { overlay: 1, name: "logo", blocker: 0, blocker_name: "caption", at: 60 }
  expect paths(slides, [caption, logo]) fails NoRoom { overlay: 1, blocker: 0, at: 60, .. }
  expect "{refusal}" == "there's no room for \"logo\": \"caption\" is in its way at tick 60"
}

test "the longest timeline and the highest costs don't overflow" {
  (start, end) = (-(1 << 61), 1 << 61)
  regions = [
    Region { rect: top, during: span(start, 7), weight: 1 << 32 },
    Region { rect: bottom, during: span(7, end), weight: 1 << 32 },
  ]

  dear = MoveCosts { mid_scene: Int.max_value(), at_scene_change: Int.max_value() }
  always_on = Overlay { ..caption, during: span(start, end), min_hold: each(0, 1, 2, 1 << 60) }
  tracks = overlays.plan(Timeline { regions }, [always_on, always_on], dear).tracks
  expect tracks.map(path) == ["{start}-7@0 7-{end}@1", "{start}-7@1 7-{end}@0"]
  expect tracks[0].cost == Int.max_value() and tracks[1].cost == (i128(1) << 94) + Int.max_value()
}
