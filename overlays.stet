// Plans where captions, logos and inset pictures sit throughout a timeline, so that they avoid
// what's important and seldom move.

pub module

import ./planner/coverage
import ./planner/geometry
import ./planner/moves
import ./planner/overlay as model
import ./planner/refusal
import ./planner/rules
import ./planner/span_index { SpanIndex }
import ./planner/timeline as picture
import ./planner/turns

pub type Tick = geometry.Tick
pub type Coordinate = geometry.Coordinate
pub type Extent = geometry.Extent
pub type Span = geometry.Span
pub type Rect = geometry.Rect
pub type Weight = picture.Weight
pub type Region = picture.Region
pub type Timeline = picture.Timeline
pub type MoveCost = moves.MoveCost
pub type MoveCosts = moves.MoveCosts
pub type Ticks = model.Ticks
pub type Cue = model.Cue
pub type Overlay = model.Overlay
pub type Placement = model.Placement
pub type Track = model.Track
pub type Cover = coverage.Cover
pub type NoRoom = refusal.NoRoom

pub data Plan {
  // A track for each overlay, in the order that they were given.
  tracks: List<Track>,
  // The times when something important stays covered, in order. No two of them meet.
  covered: List<Span>,
  // Which overlay covers which region then, in order of start, and then of overlay and of region.
  covers: List<Cover>,
}

// Takes the overlays in priority order, and gives each the cheapest path that stays clear of those
// before it.
pub fn plan(timeline: Timeline, overlays: [Overlay], move_costs: MoveCosts) -> Plan fails NoRoom {
  spec job = rules.Job { timeline, overlays, move_costs }

  // Each overlay is shown for all of its time, or else for just its cues, in permitted positions
  // that it holds for long enough. A still one never moves.
  claim if succeeds { result.tracks.size == overlays.size }
  claim if succeeds {
    every i in 0..overlays.size { rules.keeps_own_rules(overlays[i], result.tracks[i]) }
  }

  // Nothing strays outside its position. A cue is drawn for exactly its time, and never moves while
  // it's being read.
  claim if succeeds {
    every i in 0..overlays.size {
      rules.is_in_own_positions(overlays[i], result.tracks[i])
        and rules.is_drawn_for_its_cues(overlays[i], result.tracks[i])
    }
  }

  // A pinned cue is placed and drawn in that position, and nowhere else.
  claim if succeeds {
    every i in 0..overlays.size {
      rules.keeps_pins(overlays[i], result.tracks[i])
        and rules.is_drawn_at_its_pins(overlays[i], result.tracks[i])
    }
  }

  // No two overlays ever overlap.
  claim if succeeds { rules.all_stay_apart(result.tracks) }

  // Each overlay takes the cheapest path that those before it leave open.
  claim if succeeds {
    every i in 0..overlays.size { job.is_cheapest(result.tracks, i) }
  }

  // One is only refused if they or its pins leave it no path, and never if it has a position to
  // itself and no pin to another.
  claim if fails NoRoom(refused) { refusal.is_justified(refused, job) }
  claim if every i in 0..overlays.size { rules.has_own_place(overlays, i) } { succeeds }

  // `covered` has just the ticks at which an overlay is over something important.
  claim if succeeds {
    every tick: Tick {
      rules.includes(result.covered, tick)
        == rules.hides_anything(result.tracks, timeline.regions, tick)
    }
  }

  claim if succeeds { rules.is_in_order_with_gaps(result.covered) }
  claim if succeeds { rules.has_no_empty_span(result.covered) }

  // `covers` says just which overlay is over which region then, in order and with its spans joined.
  claim if succeeds {
    coverage.are_exact(result.covers, result.tracks, timeline.regions)
  }

  claim if succeeds {
    coverage.are_in_order(result.covers) and coverage.are_joined(result.covers)
  }

  claim terminates
  claim never panics

  region_times = SpanIndex.new(timeline.regions.map(region => region.during))
  tracks = turns.place_all(timeline, region_times, overlays, move_costs)
  prove every i in 0..overlays.size {
    rules.is_in_own_positions(overlays[i], tracks[i])
      and rules.is_drawn_for_its_cues(overlays[i], tracks[i])
  } by {
    rules.path_is_drawn_for_its_cues(overlays[i], tracks[i])
  }

  // Each track is an open path, and so it keeps its pins.
  prove every i in 0..overlays.size {
    rules.keeps_pins(overlays[i], tracks[i]) and rules.is_drawn_at_its_pins(overlays[i], tracks[i])
  } by {
    // A path that keeps its pins is also drawn there.
    rules.path_is_drawn_at_its_pins(overlays[i], tracks[i])
  }

  covers = coverage.find_covers(tracks, timeline.regions, region_times)
  Plan { tracks, covered: coverage.covered_spans(covers), covers }
}
