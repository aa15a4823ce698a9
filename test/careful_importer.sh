#!/bin/sh
# Releases a program that may not panic, and whose own claims rest on the package's. A claim that's
# proved in the package may not be in an importer, which supposes less.
set -eu
. test/importing.inc

cat > src/main.stet <<'END'
must not panic

import video/overlays { Cue, MoveCosts, Overlay, Plan, Rect, Region, Span, Timeline, Track }

pub fn planned(timeline: Timeline, shown: [Overlay], costs: MoveCosts) -> Plan {
  claim never panics
  claim terminates
  claim if succeeds { result.tracks.size == shown.size }
  claim if succeeds {
    every i in 0..shown.size { not shown[i].is_still or never_moves(shown[i], result.tracks[i]) }
  }

  claim if succeeds {
    every j in 0..shown.size {
      every i in 0..j { never_overlap(result.tracks[i], result.tracks[j]) }
    }
  }

  overlays.plan(timeline, shown, costs)
}

spec fn never_moves(overlay: Overlay, track: Track) -> Bool {
  all = track.placements
  cues = overlay.cues else return all.size <= 1
  all.size == cues.size and every each in all { each.position == all[0].position }
}

spec fn never_overlap(first: Track, second: Track) -> Bool {
  every a in first.placements {
    every b in second.placements { not (a.during.overlaps(b.during) and a.rect.overlaps(b.rect)) }
  }
}

// Calls each of the package's other functions, for any values.
pub fn described(overlay: Overlay, track: Track, region: Region) -> Text {
  (span, rect) = (region.during, overlay.positions[0])
  "{overlay.shortest_hold()} {region.cost_per_tick(rect)} {track.during() == span}"
    + " {track.rect_at(span.start) == rect} {track.placements_during(span).size}"
    + " {span.length()} {span.has(0)} {span.overlaps(overlay.during)}"
    + " {span.intersection(overlay.during) == span} {rect.area()} {rect.has(0, 0)}"
    + " {rect.overlaps(region.rect)} {rect.intersection(region.rect) == rect}"
}

fn main() {
  (rect, during) = (Rect { x: 0, y: 0, width: 9, height: 9 }, Span { start: 0, end: 9 })
  (region, logo) = (Region { rect, during }, Overlay { name: "logo", during, positions: [rect] })
  captions = Overlay {
    name: "captions",
    during: Span { start: 0, end: 30 },
    positions: [rect],
    cues: [
      Cue { during: Span { start: 9, end: 15 } },
      Cue { during: Span { start: 20, end: 30 }, rects: [Rect { ..rect, height: 4 }] },
    ],
  }

  costs = MoveCosts { mid_scene: 1, at_scene_change: 0 }
  plan = planned(Timeline { regions: [region] }, [logo, captions], costs)
  for track in plan.tracks { Console.print(described(logo, track, region)) }
}
END

release
test "$(out/main)" = "1 100 true true 1 9 true true true 81 true true true
1 100 false false 0 9 true true true 81 true true true"
