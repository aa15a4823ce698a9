// What a caller is told when an overlay has no room, and which overlay is named as its blocker.

import ./geometry { Tick }
import ./obstacle { Obstacle, misses_all }
import ./overlay { Overlay, Placement, Track }
import ./rules { Job }

// Every path that an overlay may take runs into one that was placed before it. The path that does
// so for the least time meets `blocker` at the tick `at`. Both overlays are given by index and by
// name.
//
// If its pins need a move that it may not make, it's its own blocker. `at` is then the start of a
// cue whose pin is broken, on a path that breaks the fewest.
pub data NoRoom { overlay: Size, name: Text, blocker: Size, blocker_name: Text, at: Tick }

NoRoom is Shown {
  fn text(self) -> Text {
    if @blocker == @overlay {
      return "\"{@name}\" can't move enough to keep all its pins, such as the one at tick {@at}"
    }

    "there's no room for \"{@name}\": \"{@blocker_name}\" is in its way at tick {@at}"
  }
}

// All that the refusal says is true.
pub spec fn is_justified(refusal: NoRoom, job: Job) -> Bool {
  has_right_names(refusal, job.overlays) and any tracks: List<Track> {
    job.has_no_room(tracks, refusal.overlay)
      and if refusal.blocker == refusal.overlay {
        rules.is_overpinned(job.overlays[refusal.overlay], refusal.at)
      } else {
        job.is_in_the_way(tracks, refusal.overlay, refusal.blocker, refusal.at)
      }
  }
}

pub spec fn has_right_names(refusal: NoRoom, overlays: [Overlay]) -> Bool {
  overlays.get(refusal.overlay)?.name == refusal.name
    and overlays.get(refusal.blocker)?.name == refusal.blocker_name
}

// The track meets an obstacle of the overlay `blocker` at this tick.
pub spec fn meets(track: Track, obstacles: [Obstacle], blocker: Int, tick: Int) -> Bool {
  any each in obstacles {
    each.overlay == blocker and runs_into(track, each.placement, tick)
  }
}

spec fn runs_into(track: Track, other: Placement, tick: Int) -> Bool {
  other.during.has(tick)
    and any each in track.placements { each.during.has(tick) and other.rect.overlaps(each.rect) }
}

// Refuses the overlay at `index`, for the pin of the cue that starts at `at`.
pub fn for_pin(overlays: [Overlay], index: Size, at: Tick) -> NoRoom {
  proved require index < overlays.size
  claim never panics
  claim has_right_names(result, overlays)
  claim result.overlay == index and result.blocker == index and result.at == at

  name = overlays[index].name
  NoRoom { overlay: index, name, blocker: index, blocker_name: name, at }
}

// Refuses the overlay at `index` if its best track runs into any obstacle. Of the overlays that it
// meets, the blocker is the one whose time starts first, or of equals the one that's listed first.
pub fn for_collision(
  overlays: [Overlay],
  index: Size,
  track: Track,
  obstacles: [Obstacle],
) -> NoRoom? {
  proved require index < overlays.size and every each in obstacles { each.overlay < overlays.size }
  claim never panics
  claim (result is none) == misses_all(track.placements, obstacles)
  claim if result is some(refusal) {
    has_right_names(refusal, overlays)
      and refusal.overlay == index
      and meets(track, obstacles, refusal.blocker, refusal.at)
  }

  collisions = find_collisions(track, obstacles)
  first =
    try collisions.min_by(each => (overlays[each.overlay].during.start, each.overlay, each.at))
  NoRoom {
    overlay: index,
    name: overlays[index].name,
    blocker: first.overlay,
    blocker_name: overlays[first.overlay].name,
    at: first.at,
  }
}

// An earlier overlay that a track runs into, and when.
data Collision { overlay: Size, at: Tick }

// Returns the first collision with each obstacle that the track runs into.
fn find_collisions(track: Track, obstacles: [Obstacle]) -> List<Collision> {
  claim result.is_empty() == misses_all(track.placements, obstacles)
  claim every each in result { meets(track, obstacles, each.overlay, each.at) }

  obstacles.filter_map(obstacle => first_collision(track, obstacle))
}

fn first_collision(track: Track, obstacle: Obstacle) -> Collision? {
  claim (result is none)
    == every placement in track.placements { not rules.collide(placement, obstacle.placement) }
  claim if result is some(collision) {
    obstacle.overlay == collision.overlay and runs_into(track, obstacle.placement, collision.at)
  }

  for placement in track.placements_during(obstacle.placement.during) {
    both = placement.during.intersection(obstacle.placement.during) else continue
    if placement.rect.overlaps(obstacle.placement.rect) {
      return Collision { overlay: obstacle.overlay, at: both.start }
    }
  }

  none
}
