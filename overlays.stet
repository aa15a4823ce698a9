// Plans where captions, logos and inset pictures sit throughout a timeline, so that they avoid
// what's important and seldom move.

pub module

import ./planner/coverage
import ./planner/geometry
import ./planner/moves { MovePrices }
import ./planner/overlay as model
import ./planner/placing { Obstacle }
import ./planner/rules
import ./planner/span_index { SpanIndex }
import ./planner/timeline as picture

pub type Tick = geometry.Tick
pub type Coordinate = geometry.Coordinate
pub type Extent = geometry.Extent
pub type Span = geometry.Span
pub type Rect = geometry.Rect
pub type Weight = picture.Weight
pub type Region = picture.Region
pub type Timeline = picture.Timeline
pub type MoveCost = moves.MoveCost
pub type MoveCosts = moves.MoveCosts
pub type Ticks = model.Ticks
pub type Overlay = model.Overlay
pub type Placement = model.Placement
pub type Track = model.Track
pub type Cover = coverage.Cover

pub data Plan {
  // A track for each overlay, in the order that they were given.
  tracks: List<Track>,
  // The times when something important stays covered, in order. No two of them meet.
  covered: List<Span>,
  // Which overlay covers which region then, in order of start, and then of overlay and of region.
  covers: List<Cover>,
}

// Every path that an overlay may take runs into one that was placed before it. The path that does
// so for the least time meets `blocker` at the tick `at`. Both overlays are given by index and by
// name.
pub data NoRoom { overlay: Size, name: Text, blocker: Size, blocker_name: Text, at: Tick }

NoRoom is Shown {
  fn text(self) -> Text {
    "there's no room for \"{@name}\": \"{@blocker_name}\" is in its way at tick {@at}"
  }
}

// Takes the overlays in priority order, and gives each the cheapest path that stays clear of those
// before it.
pub fn plan(timeline: Timeline, overlays: [Overlay], move_costs: MoveCosts) -> Plan fails NoRoom {
  // Each overlay is shown for all of its time, in permitted positions that it holds for long
  // enough. A still one never moves.
  claim if succeeds { result.tracks.size == overlays.size }
  claim if succeeds {
    every i in 0..overlays.size { rules.keeps_own_rules(overlays[i], result.tracks[i]) }
  }

  // No two overlays ever overlap.
  claim if succeeds {
    every i in 0..overlays.size {
      every j in 0..overlays.size {
        i == j or rules.stay_apart(result.tracks[i], result.tracks[j])
      }
    }
  }

  // `covered` has just the ticks at which an overlay is over something important.
  claim if succeeds {
    every tick: Tick {
      rules.includes(result.covered, tick)
        == rules.hides_anything(result.tracks, timeline.regions, tick)
    }
  }

  region_times = SpanIndex.new(timeline.regions.map(region => region.during))
  tracks = place_all(timeline, region_times, overlays, move_costs)
  covers = coverage.find_covers(tracks, timeline.regions, region_times)
  Plan { tracks, covered: coverage.covered_spans(covers), covers }
}

fn place_all(
  timeline: Timeline,
  region_times: SpanIndex,
  overlays: [Overlay],
  move_costs: MoveCosts,
) -> List<Track> {
  claim if succeeds { result.size == overlays.size }
  claim if succeeds {
    every i in 0..overlays.size { rules.keeps_own_rules(overlays[i], result[i]) }
  }

  claim if succeeds { all_stay_apart(result) }

  prices = MovePrices.new(move_costs, timeline.scene_changes)
  overlay_times = SpanIndex.new(overlays.map(overlay => overlay.during))
  var tracks = List.filled(overlays.size, Track { placements: [], cost: 0 })
  order = priority_order(overlays)
  for turn, index in order {
    invariant tracks.size == overlays.size
    invariant every i in order[..turn] { rules.keeps_own_rules(overlays[i], tracks[i]) }
    invariant are_within(tracks, overlay_times.spans)
    invariant all_stay_apart(tracks)

    overlay = overlays[index]
    regions = region_times.overlapping(overlay.during).map(at => timeline.regions[at])
    obstacles = obstacles_during(overlay.during, overlay_times, tracks)
    track = placing.best_track(overlay, regions, obstacles, prices)
    if placing.find_collision(track, obstacles) is some(collision) {
      fail NoRoom {
        overlay: index,
        name: overlay.name,
        blocker: collision.overlay,
        blocker_name: overlays[collision.overlay].name,
        at: collision.at,
      }
    }

    tracks[index] = track
  }

  tracks
}

fn priority_order(overlays: [Overlay]) -> List<Size> {
  claim every i in 0..overlays.size { result.has(i) }
  claim every i in result { i < overlays.size }

  var order = List.filled_by(overlays.size, index => Size(index))
  order.sort_with((a, b) => overlays[a].priority > overlays[b].priority)
  order
}

// An overlay that isn't placed yet has an empty track.
fn obstacles_during(span: Span, overlay_times: SpanIndex, tracks: [Track]) -> List<Obstacle> {
  proved require are_within(tracks, overlay_times.spans)
  claim every i in 0..tracks.size {
    every placement in tracks[i].placements {
      if placement.during.overlaps(span) { result.has(Obstacle { overlay: i, placement }) }
    }
  }

  overlay_times.overlapping(span).flat_map(overlay => {
    tracks[overlay].placements_during(span).map(placement => Obstacle { overlay, placement })
  })
}

spec fn all_stay_apart(tracks: [Track]) -> Bool {
  every i in 0..tracks.size {
    every j in 0..tracks.size { i == j or rules.stay_apart(tracks[i], tracks[j]) }
  }
}

spec fn are_within(tracks: [Track], spans: [Span]) -> Bool {
  tracks.size == spans.size and every i in 0..tracks.size {
    every placement in tracks[i].placements {
      spans[i].start <= placement.during.start and placement.during.end <= spans[i].end
    }
  }
}
