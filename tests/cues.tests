// Small stories about a track of cues.

import overlays { Cover, Cue, NoRoom, Overlay, Placement, Plan, Rect, Tick, Track }
import ./stories { captions, fixed, high, low, path, planned, region, span }

test "in a gap, captions are off screen and cover nothing" {
  plan = planned([region(low, 10, 20)], [captions([(0, 10), (20, 30)])])
  track = plan.tracks[0]
  expect path(track) == "0-10 low, 20-30 low for 0" and plan.covered == [] and plan.covers == []
  expect track.rect_at(each(0, 9, 20, 29)) == low
  expect track.rect_at(each(10, 19, 30)) is none
}

test "another overlay fits in a gap, whichever is placed first" {
  (regions, gapped) = ([region(low, 10, 20)], captions([(0, 10), (20, 30)]))
  strap = fixed("strap", low, 10, 20)
  expect path(planned(regions, [gapped, strap]).tracks[0]) == "0-10 low, 20-30 low for 0"
  expect path(planned(regions, [strap, gapped]).tracks[1]) == "0-10 low, 20-30 low for 0"
  expect planned(regions, [gapped, fixed("strap", low, 9, 20)]) fails NoRoom {
    overlay: 1,
    blocker: 0,
    at: 9,
    ..,
  }
}

test "a cue doesn't move while it's being read" {
  regions = [region(high, 0, 15, 10), region(low, 15, 20)]
  plan = planned(regions, [captions([(0, 10), (10, 20)])])
  expect path(plan.tracks[0]) == "0-10 low, 10-20 high for 100" and plan.covered == [span(10, 15)]
}

test "a move is cheaper if the scene changes in the gap, or at either end of it" {
  (regions, gapped) = ([region(high, 0, 10), region(low, 20, 30, 3)], captions([(0, 10), (20, 30)]))
  moved = planned(regions, [gapped], [Tick(each(10, 15, 20))])
  expect path(moved.tracks[0]) == "0-10 low, 20-30 high for 10" and moved.covered == []
  kept = planned(regions, [gapped], [Tick(each(9, 21))])
  expect path(kept.tracks[0]) == "0-10 low, 20-30 low for 30" and kept.covered == [span(20, 30)]
}

test "a stay lasts from its first cue until the next stay, gaps included" {
  regions = [region(high, 10, 15), region(low, 30, 55)]
  free = captions([(10, 15), (30, 35), (40, 55)])
  expect path(planned(regions, [Overlay { ..free, min_hold: 20 }]).tracks[0])
    == "10-15 low, 30-35 high, 40-55 high for 50"

  held = each(Overlay { ..free, min_hold: 21 }, Overlay { ..free, is_still: true })
  plan = planned(regions, [held])
  expect path(plan.tracks[0]) == "10-15 high, 30-35 high, 40-55 high for 500"
  expect plan.covered == [span(10, 15)]
}

test "the shortest hold is at most the time from the first cue to the end of the last" {
  free = captions([(10, 15), (40, 55)])
  expect Overlay { ..free, min_hold: 20 }.shortest_hold() == 20
  expect Overlay { ..free, min_hold: 99 }.shortest_hold() == 45
  expect Overlay { ..free, is_still: true }.shortest_hold() == 45
  expect captions([]).shortest_hold() == 0
}

test "only a cue's own rectangle covers a region or meets another overlay" {
  (first_line, second_line) = (Rect { ..low, height: 10 }, Rect { ..low, y: 90, height: 10 })
  cues: List<Cue> = [
    Cue { during: span(0, 10), rects: [second_line, Rect { ..high, height: 10 }] },
    Cue { during: span(10, 20) },
  ]

  regions = [region(first_line, 0, 20, 2), region(high, 0, 20)]
  plan = planned(regions, [Overlay { ..captions([]), cues }, fixed("strap", first_line, 0, 10)])
  expect plan.tracks[0].placements == [
    Placement { during: span(0, 10), rect: second_line, position: 0 },
    Placement { during: span(10, 20), rect: low, position: 0 },
  ]

  expect plan.tracks[0].cost == 20 and plan.tracks[1].rect_at(0) == first_line
  expect planned(regions, [Overlay { ..captions([]), cues }]).covered == [span(10, 20)]
}

test "of paths that tie, the last stay starts as late as it can" {
  regions = [region(high, 0, 10), region(low, 20, 30)]
  expect path(planned(regions, [captions([(0, 10), (10, 20), (20, 30)])]).tracks[0])
    == "0-10 low, 10-20 low, 20-30 high for 50"
}

test "a cue that has no clear position is refused, though two cues would fit" {
  (strap, logo) = (fixed("strap", low, 0, 5), fixed("logo", high, 5, 12))
  expect planned([], [strap, logo, captions([(0, 12)])]) fails NoRoom {
    overlay: 2,
    blocker: 0,
    at: 0..=4,
    ..,
  }

  expect path(planned([], [strap, logo, captions([(0, 5), (5, 12)])]).tracks[2])
    == "0-5 high, 5-12 low for 50"
}

test "with an empty list of cues, an overlay is never on screen" {
  plan = planned([region(low, 0, 100), region(high, 0, 100)], [captions([])])
  expect plan == Plan { tracks: [Track { placements: [], cost: 0 }], covered: [], covers: [] }
}

test "what's covered is joined across cues that touch, but not across a gap" {
  plan =
    planned([region(low, 0, 99, 1), region(high, 0, 99)], [captions([(0, 5), (5, 9), (10, 20)])])
  expect plan.covered == [span(0, 9), span(10, 20)]
  expect plan.covers == plan.covered.map(during => Cover { overlay: 0, region: 0, during })
}

test "an overlay that's in the way for one tick moves a whole cue" {
  gapped = Overlay { ..captions([(0, 10), (10, 20), (40, 50)]), during: span(0, 50) }
  plan = planned([region(high, 0, 50, 6)], [fixed("flash", low, 12, 13), gapped], [30])
  expect path(plan.tracks[1]) == "0-10 low, 10-20 high, 40-50 low for 120"
  expect plan.covered == [span(10, 20)]
}
