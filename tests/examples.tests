// Small stories, told through the package's public names.

import overlays { MoveCosts, NoRoom, Overlay, Placement, Timeline }
import ./stories { high, low, path, region, span }
import ./worlds { row }

const costs = MoveCosts { mid_scene: 500, at_scene_change: 50 }
const caption = Overlay { name: "caption", during: span(0, 100), positions: [low, high] }

// Something is high on the screen early on, and low later.
const slides = Timeline { regions: [region(low, 60, 100), region(high, 0, 30)] }

fn paths(timeline: Timeline, shown: [Overlay]) -> List<Text> {
  overlays.plan(timeline, shown, costs).tracks.map(path)
}

test "no overlays make an empty plan" { expect paths(slides, []) == [] }

test "a caption dodges a figure just as it appears" {
  track = overlays.plan(slides, [caption], costs).tracks[0]
  expect path(track) == "0-60 low, 60-100 high for 500"
  expect track.rect_at(0) == low and track.rect_at(59) == low
  expect track.rect_at(60) == high and track.rect_at(99) == high
  expect track.rect_at(-1) is none and track.rect_at(100) is none
}

test "a caption moves at a scene change if there's one to use" {
  track = overlays.plan(
    Timeline { ..slides, scene_changes: [200, 45, 45, 0] },
    [caption],
    costs,
  ).tracks[0]
  expect path(track) == "0-45 low, 45-100 high for 50"
}

test "a still overlay takes the position that covers least" {
  track = overlays.plan(slides, [Overlay { ..caption, is_still: true }], costs).tracks[0]
  expect path(track) == "0-100 high for 3000"
}

test "a minimum time makes a caption move early" {
  expect paths(slides, [Overlay { ..caption, min_hold: 48 }]) == ["0-52 low, 52-100 high for 500"]
}

test "an overlay that's shown for less than its minimum time doesn't move" {
  expect paths(slides, [Overlay { ..caption, min_hold: each(101, Int.max_value()) }])
    == ["0-100 high for 3000"]
}

test "an overlay that's shown for no time has no placements, and is in nobody's way" {
  flash = Overlay { ..caption, during: span(5, 5), positions: [low] }
  expect paths(Timeline {}, [flash, caption]) == [" for 0", "0-100 low for 0"]
}

test "the higher priority chooses first, and otherwise the one that's listed first" {
  expect paths(Timeline {}, [caption, caption]) == ["0-100 low for 0", "0-100 high for 0"]
  expect paths(Timeline {}, [caption, Overlay { ..caption, priority: 1 }])
    == ["0-100 high for 0", "0-100 low for 0"]
  last = Overlay { ..caption, priority: Int.min_value() }
  expect paths(Timeline {}, [last, caption]) == ["0-100 high for 0", "0-100 low for 0"]
}

test "the one clear position is found, however far down the list it is" {
  (positions, clear) = (row(1100), each(8, 64, 256, 1099))
  regions = positions.filter(rect => rect.x != clear).map(rect => region(rect, 0, 9))
  track = overlays.plan(Timeline { regions }, [Overlay { ..caption, positions }], costs).tracks[0]
  expect track.placements
    == [Placement { during: span(0, 100), rect: positions[clear], position: clear }]
}

test "two overlays can swap places on the same tick" {
  expect paths(slides, [caption, caption])
    == ["0-60 low, 60-100 high for 500", "0-60 high, 60-100 low for 7500"]
}

test "an overlay with no room is refused, with what's in its way" {
  logo = Overlay { ..caption, name: "logo", is_still: true }
  refusal = NoRoom { overlay: 1, name: "logo", blocker: 0, blocker_name: "caption", at: 60 }
  expect paths(slides, [caption, logo]) fails NoRoom { overlay: 1, blocker: 0, at: 60, .. }
  expect "{refusal}" == "there's no room for \"logo\": \"caption\" is in its way at tick 60"
}

test "the longest timeline and the highest costs don't overflow" {
  (start, end) = (-(1 << 61), 1 << 61)
  regions = [region(high, start, 7, 1 << 32), region(low, 7, end, 1 << 32)]
  dear = MoveCosts { mid_scene: Int.max_value(), at_scene_change: Int.max_value() }
  always_on = Overlay { ..caption, during: span(start, end), min_hold: each(0, 1, 2, 1 << 60) }
  tracks = overlays.plan(Timeline { regions }, [always_on, always_on], dear).tracks
  expect tracks.map(path) == [
    "{start}-7 low, 7-{end} high for {Int.max_value()}",
    "{start}-7 high, 7-{end} low for {(i128(1) << 94) + Int.max_value()}",
  ]
}
