// Gives each overlay its turn to be placed, in priority order.

part proofs/turns

import ./cue_placing { BrokenPin, best_cue_track }
import ./geometry { Rect, Span, Tick, are_in_sequence }
import ./moves { MoveCosts, MovePrices }
import ./obstacle { Obstacle, is_blocked, misses_all, time_blocked }
import ./overlay { Overlay, Placement, Track }
import ./plain_placing { best_plain_track }
import ./ranking
import ./refusal { NoRoom, is_justified }
import ./rules { Job, goes_before }
import ./screen { Screen, is_near }
import ./span_index { SpanIndex }
import ./timeline { Region, Timeline, max_regions }

// Returns a track for each overlay. `region_times` is an index of the timeline's regions.
pub fn place_all(
  timeline: Timeline,
  region_times: SpanIndex,
  overlays: [Overlay],
  move_costs: MoveCosts,
) -> List<Track> {
  spec job = Job { timeline, overlays, move_costs }
  proved require region_times.spans == timeline.regions.map(region => region.during)
  claim if succeeds { result.size == overlays.size }
  claim if succeeds {
    every i in 0..overlays.size { rules.keeps_own_rules(overlays[i], result[i]) }
  }

  claim if succeeds { rules.all_stay_apart(result) }
  claim if succeeds {
    every i in 0..overlays.size { job.is_cheapest(result, i) }
  }

  claim if fails NoRoom(refused) {
    is_justified(refused, job) and not rules.has_own_place(overlays, refused.overlay)
  }

  prices = MovePrices.new(move_costs, timeline.scene_changes)
  var tracks = List.filled(overlays.size, Track { placements: [], cost: 0 }), screen = Screen.new()
  order = priority_order(overlays)
  for turn, index in order {
    invariant has_placed(job, screen, tracks, order, turn)

    around = surroundings_of(overlays[index], timeline.regions, region_times, screen)
    proof turn_begins(job, screen, tracks, order, turn, around, prices)
    track = clear_track(overlays, index, around, prices)
    proof turn_ends(job, tracks, order, turn, around, prices, track)
    screen.add(index, track)
    tracks[index] = track
  }

  tracks
}

fn priority_order(overlays: [Overlay]) -> List<Size> {
  claim every i in 0..overlays.size { result.has(i) }
  claim every i in result { i < overlays.size }
  claim is_in_turn(overlays, result)

  var order = List.filled_by(overlays.size, index => Size(index))
  order.sort_with((a, b) => overlays[a].priority > overlays[b].priority)
  order
}

// The regions and obstacles that can affect where one overlay goes.
data Surroundings { regions: List<Region>, obstacles: List<Obstacle> }

fn surroundings_of(
  overlay: Overlay,
  regions: [Region],
  region_times: SpanIndex,
  screen: Screen,
) -> Surroundings {
  proved require region_times.spans == regions.map(region => region.during)
  claim result.regions.size <= regions.size
  claim are_around(result, overlay, regions, screen)

  times = overlay.times_on_screen()
  Surroundings {
    regions: regions_during(times, region_times, regions),
    obstacles: screen.obstacles_near(overlay.positions, times),
  }
}

fn regions_during(times: [Span], region_times: SpanIndex, regions: [Region]) -> List<Region> {
  proved require region_times.spans == regions.map(region => region.during)
  proved require are_in_sequence(times)
  claim result.size <= regions.size
  claim cost_the_same(result, regions, times)

  nearby = region_times.overlapping(times)
  found = nearby.map(at => regions[at])
  prove every rect: Rect {
    every time in times {
      every tick in time.start..time.end {
        rules.covering_at(found, rect, tick) == rules.covering_at(regions, rect, tick)
      }
    }
  } by {
    other_regions_cost_nothing(regions, nearby, found, rect, tick)
  }

  found
}

// Returns the best track for the overlay at `index`, or fails if that breaks a pin or runs into an
// obstacle.
fn clear_track(overlays: [Overlay], index: Size, around: Surroundings, prices: MovePrices) -> Track
    fails NoRoom {
  proved require index < overlays.size and around.regions.size <= max_regions
  proved require every each in around.obstacles { each.overlay < overlays.size }
  claim never panics
  claim if succeeds { is_clear_track(result, overlays[index], around, prices) }
  claim if fails NoRoom(refused) { is_refusal_of(refused, overlays, index, around, prices) }

  Surroundings { regions, obstacles } = around
  track = best_track(overlays[index], regions, obstacles, prices) catch BrokenPin { at } {
    fail refusal.for_pin(overlays, index, at)
  }

  if refusal.for_collision(overlays, index, track, obstacles) is some(refused) { fail refused }
  track
}

fn best_track(
  overlay: Overlay,
  regions: [Region],
  obstacles: [Obstacle],
  prices: MovePrices,
) -> Track fails BrokenPin {
  proved require regions.size <= max_regions
  claim never panics
  claim if succeeds { ranking.is_best(overlay, result, regions, obstacles, prices) }
  claim if fails BrokenPin(broken) { rules.is_overpinned(overlay, broken.at) }

  cues = overlay.cues else return best_plain_track(overlay, regions, obstacles, prices)
  best_cue_track(overlay, cues, regions, obstacles, prices)
}
