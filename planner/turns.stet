// Gives each overlay its turn to be placed, in priority order.

part proofs/turns

import ./cue_placing { BrokenPin, best_cue_track }
import ./geometry { Rect, Span, Tick, are_in_sequence }
import ./moves { MoveCosts, MovePrices }
import ./obstacle { Collision, Obstacle, find_collisions, is_blocked, runs_into, time_blocked }
import ./overlay { Overlay, Placement, Track }
import ./plain_placing { best_plain_track }
import ./ranking
import ./rules { Job, goes_before }
import ./screen { Screen, is_near }
import ./span_index { SpanIndex }
import ./timeline { Region, Timeline, max_regions }

// Every path that an overlay may take runs into one that was placed before it. The path that does
// so for the least time meets `blocker` at the tick `at`. Both overlays are given by index and by
// name.
//
// If its pins need a move that it may not make, it's its own blocker. `at` is then the start of a
// cue whose pin is broken, on a path that breaks the fewest.
pub data NoRoom { overlay: Size, name: Text, blocker: Size, blocker_name: Text, at: Tick }

NoRoom is Shown {
  fn text(self) -> Text {
    if @blocker == @overlay {
      return "\"{@name}\" can't move enough to keep all its pins, such as the one at tick {@at}"
    }

    "there's no room for \"{@name}\": \"{@blocker_name}\" is in its way at tick {@at}"
  }
}

// All that the refusal says is true.
pub spec fn is_justified(refusal: NoRoom, job: Job) -> Bool {
  job.overlays.get(refusal.overlay)?.name == refusal.name
    and job.overlays.get(refusal.blocker)?.name == refusal.blocker_name
    and any tracks: List<Track> {
      job.has_no_room(tracks, refusal.overlay)
        and if refusal.blocker == refusal.overlay {
          rules.is_overpinned(job.overlays[refusal.overlay], refusal.at)
        } else {
          job.is_in_the_way(tracks, refusal.overlay, refusal.blocker, refusal.at)
        }
    }
}

// Returns a track for each overlay. `region_times` is an index of the timeline's regions.
pub fn place_all(
  timeline: Timeline,
  region_times: SpanIndex,
  overlays: [Overlay],
  move_costs: MoveCosts,
) -> List<Track> {
  spec job = Job { timeline, overlays, move_costs }
  proved require region_times.spans == timeline.regions.map(region => region.during)
  claim if succeeds { result.size == overlays.size }
  claim if succeeds {
    every i in 0..overlays.size { rules.keeps_own_rules(overlays[i], result[i]) }
  }

  claim if succeeds { rules.all_stay_apart(result) }
  claim if succeeds {
    every i in 0..overlays.size { job.is_cheapest(result, i) }
  }

  claim if fails NoRoom(refusal) {
    is_justified(refusal, job) and not rules.has_own_place(overlays, refusal.overlay)
  }

  prices = MovePrices.new(move_costs, timeline.scene_changes)
  var tracks = List.filled(overlays.size, Track { placements: [], cost: 0 }), screen = Screen.new()
  order = priority_order(overlays)
  for turn, index in order {
    invariant tracks.size == overlays.size
    invariant every i in order[..turn] { rules.keeps_own_rules(overlays[i], tracks[i]) }
    invariant shows_all(screen, tracks)
    invariant rules.all_stay_apart(tracks)
    invariant every i in order[..turn] { job.is_cheapest(tracks, i) }
    invariant every i in order[turn..] { tracks[i].placements.size == 0 }

    overlay = overlays[index]
    times = overlay.times_on_screen()
    regions = regions_during(times, region_times, timeline.regions)
    obstacles = screen.obstacles_near(overlay.positions, times)
    prove has_turn(job, tracks, index) by { turn_has_come(job, tracks, order, turn) }
    prove times == times_of(overlay)
    prove every other in 0..tracks.size {
      every placement in tracks[other].placements {
        if is_near(placement, overlay.positions, times) {
          obstacles.has(Obstacle { overlay: other, placement })
        }
      }
    }

    prove are_obstacles_of(job, tracks, index, obstacles)
    track = best_track(overlay, regions, obstacles, prices) catch BrokenPin { at } {
      proof pins_leave_no_room(job, tracks, index, at)
      proof own_place_is_room(job, tracks, index)
      name = overlay.name
      fail NoRoom { overlay: index, name, blocker: index, blocker_name: name, at }
    }

    if collision_to_report(find_collisions(track, obstacles), overlays) is some(collision) {
      proof refusal_is_right(job, tracks, index, regions, obstacles, prices, track, collision)
      proof own_place_is_room(job, tracks, index)
      fail NoRoom {
        overlay: index,
        name: overlay.name,
        blocker: collision.overlay,
        blocker_name: overlays[collision.overlay].name,
        at: collision.at,
      }
    }

    proof track_is_cheapest(job, tracks, index, regions, obstacles, prices, track)
    proof open_paths_miss_all(job, tracks, index, obstacles, track)
    proof all_still_stay_apart(job, tracks, index, track)
    prove every i in order[..turn] { job.is_cheapest(tracks.with_item_at(index, track), i) } by {
      later_track_changes_nothing(job, tracks, i, index, track)
    }

    screen.add(index, track)
    tracks[index] = track
  }

  tracks
}

fn best_track(
  overlay: Overlay,
  regions: [Region],
  obstacles: [Obstacle],
  prices: MovePrices,
) -> Track fails BrokenPin {
  proved require regions.size <= max_regions
  claim never panics
  claim if succeeds { ranking.is_best(overlay, result, regions, obstacles, prices) }
  claim if fails BrokenPin(broken) { rules.is_overpinned(overlay, broken.at) }

  cues = overlay.cues else return best_plain_track(overlay, regions, obstacles, prices)
  best_cue_track(overlay, cues, regions, obstacles, prices)
}

// Picks the overlay whose time starts first, and then the first tick at which it's in the way.
fn collision_to_report(collisions: [Collision], overlays: [Overlay]) -> Collision? {
  proved require every each in collisions { each.overlay < overlays.size }
  claim never panics
  claim (result is none) == collisions.is_empty()
  claim if result is some(chosen) { collisions.has(chosen) }

  collisions.min_by(each => (overlays[each.overlay].during.start, each.overlay, each.at))
}

fn priority_order(overlays: [Overlay]) -> List<Size> {
  claim every i in 0..overlays.size { result.has(i) }
  claim every i in result { i < overlays.size }
  claim is_in_turn(overlays, result)

  var order = List.filled_by(overlays.size, index => Size(index))
  order.sort_with((a, b) => overlays[a].priority > overlays[b].priority)
  order
}

fn regions_during(times: [Span], region_times: SpanIndex, regions: [Region]) -> List<Region> {
  proved require region_times.spans == regions.map(region => region.during)
  proved require are_in_sequence(times)
  claim result.size <= regions.size
  claim cost_the_same(result, regions, times)

  nearby = region_times.overlapping(times)
  found = nearby.map(at => regions[at])
  prove every rect: Rect {
    every time in times {
      every tick in time.start..time.end {
        rules.covering_at(found, rect, tick) == rules.covering_at(regions, rect, tick)
      }
    }
  } by {
    other_regions_cost_nothing(regions, nearby, found, rect, tick)
  }

  found
}
