// The rules that every plan keeps, as the claims on `plan` state them.

import ./geometry { Rect, Span, Tick }
import ./moves { MoveCosts }
import ./overlay { Cue, Overlay, Placement, Track }
import ./timeline { Region, Timeline }

// The placements follow each other with no gaps, from the overlay's start to its end.
pub spec fn is_shown_throughout(overlay: Overlay, track: Track) -> Bool {
  all = track.placements
  if all.size == 0 { return overlay.during.start == overlay.during.end }
  all[0].during.start == overlay.during.start
    and all[all.size - 1].during.end == overlay.during.end
    and every i in 1..all.size { all[i - 1].during.end == all[i].during.start }
}

pub spec fn uses_permitted_positions(overlay: Overlay, track: Track) -> Bool {
  every placement in track.placements {
    overlay.positions.get(placement.position) == placement.rect
  }
}

// Only an overlay that never moves can have a shorter placement, since it's shown for no longer.
pub spec fn holds_long_enough(overlay: Overlay, track: Track) -> Bool {
  track.placements.size <= 1 or every placement in track.placements {
    placement.during.end - placement.during.start >= overlay.min_hold
  }
}

// There's one placement for each cue, in order.
pub spec fn shows_cues(overlay: Overlay, cues: [Cue], placements: [Placement]) -> Bool {
  placements.size == cues.size
    and every i in 0..cues.size { shows_cue(overlay, cues[i], placements[i]) }
}

// It has the cue's time and a permitted position. It fills the cue's rectangle for that position,
// or else all of the position.
pub spec fn shows_cue(overlay: Overlay, cue: Cue, placement: Placement) -> Bool {
  placement.during == cue.during
    and placement.position < overlay.positions.size
    and (cue.rects else overlay.positions).get(placement.position) == placement.rect
}

// The cue at this index is in a different position from the one before it.
pub spec fn moves_at(placements: [Placement], at: Int) -> Bool {
  1 <= at < placements.size and placements[at].position != placements[at - 1].position
}

// Each move comes at least the minimum time after the first cue's start and any earlier move, and
// that long before the last cue's end.
pub spec fn stays_long_enough(overlay: Overlay, placements: [Placement]) -> Bool {
  every at in 1..placements.size {
    if moves_at(placements, at) {
      start = placements[at].during.start
      placements[placements.size - 1].during.end - start >= overlay.min_hold
        and every earlier in 0..at {
          if earlier == 0 or moves_at(placements, earlier) {
            start - placements[earlier].during.start >= overlay.min_hold
          }
        }
    }
  }
}

// All but its pins, which may ask for more than these allow.
pub spec fn keeps_own_rules(overlay: Overlay, track: Track) -> Bool {
  all = track.placements
  (every placement in all {
    overlay.during.start <= placement.during.start and placement.during.end <= overlay.during.end
  })
    and if overlay.cues is some(cues) {
      shows_cues(overlay, cues, all)
        and stays_long_enough(overlay, all)
        and (not overlay.is_still or every each in all { each.position == all[0].position })
    } else {
      is_shown_throughout(overlay, track)
        and uses_permitted_positions(overlay, track)
        and holds_long_enough(overlay, track)
        and (not overlay.is_still or all.size <= 1)
    }
}

// The cue at this index is pinned to one position, and placed in another.
pub spec fn breaks_pin(overlay: Overlay, placements: [Placement], at: Int) -> Bool {
  cues = overlay.cues else return false
  0 <= at < min(cues.size, placements.size)
    and cues[at].pin is some(pinned)
    and placements[at].position != pinned
}

pub spec fn keeps_pins(overlay: Overlay, track: Track) -> Bool {
  every at in 0..track.placements.size { not breaks_pin(overlay, track.placements, at) }
}

pub spec fn pins_broken(overlay: Overlay, placements: [Placement]) -> Int {
  range_list(0, placements.size).count(at => breaks_pin(overlay, placements, at))
}

pub spec fn breaks_fewest_pins(overlay: Overlay, track: Track) -> Bool {
  keeps_own_rules(overlay, track) and every rival: Track {
    if keeps_own_rules(overlay, rival) {
      pins_broken(overlay, track.placements) <= pins_broken(overlay, rival.placements)
    }
  }
}

// The overlay has no path even on an empty screen. A track that breaks the fewest pins breaks that
// of the cue which starts at `tick`.
pub spec fn is_overpinned(overlay: Overlay, tick: Int) -> Bool {
  (every path: Track { not is_path(overlay, path) }) and any track: Track {
    breaks_fewest_pins(overlay, track) and any at in 0..track.placements.size {
      breaks_pin(overlay, track.placements, at) and track.placements[at].during.start == tick
    }
  }
}

// No pixel that it fills is outside the position that it's in.
pub spec fn is_in_own_positions(overlay: Overlay, track: Track) -> Bool {
  every each in track.placements {
    each.position < overlay.positions.size and every x: Int, y: Int {
      if each.rect.has(x, y) { overlay.positions[each.position].has(x, y) }
    }
  }
}

// What a viewer sees: something during each cue, which doesn't move, and nothing at any other time.
pub spec fn is_drawn_for_its_cues(overlay: Overlay, track: Track) -> Bool {
  cues = overlay.cues else return true
  (every tick: Tick {
    (track.rect_at(tick) is not none) == any cue in cues { cue.during.has(tick) }
  })
    and every cue in cues {
      every tick: Tick {
        if cue.during.has(tick) { track.rect_at(tick) == track.rect_at(cue.during.start) }
      }
    }
}

// What a viewer sees throughout a pinned cue is its rectangle for that position.
pub spec fn is_drawn_at_its_pins(overlay: Overlay, track: Track) -> Bool {
  cues = overlay.cues else return true
  every cue in cues {
    every tick: Tick {
      if cue.pin is some(pinned) and cue.during.has(tick) {
        track.rect_at(tick) == (cue.rects else overlay.positions).get(pinned)
      }
    }
  }
}

pub proof fn path_is_drawn_for_its_cues(overlay: Overlay, track: Track) {
  require keeps_own_rules(overlay, track)
  claim is_drawn_for_its_cues(overlay, track)
}

pub proof fn path_is_drawn_at_its_pins(overlay: Overlay, track: Track) {
  require keeps_own_rules(overlay, track), keeps_pins(overlay, track)
  claim is_drawn_at_its_pins(overlay, track)
}

// It's one of the ways that the overlay could be shown, if nothing else were on the screen.
pub spec fn is_path(overlay: Overlay, track: Track) -> Bool {
  keeps_own_rules(overlay, track)
    and keeps_pins(overlay, track)
    and every placement in track.placements { placement.during.start < placement.during.end }
}

// What it costs to fill `rect` for one tick.
pub spec fn covering_at(regions: [Region], rect: Rect, tick: Int) -> Int {
  claim 0 <= result <= regions.size << 32

  regions.sum(region => if region.during.start <= tick < region.during.end {
    region.hidden_weight(rect)
  } else {
    0
  })
}

pub spec fn covering(regions: [Region], rect: Rect, start: Int, end: Int) -> Int {
  range_list(start, end).sum(tick => covering_at(regions, rect, tick))
}

// Each placement pays for what it covers. Without cues, all but the first pay for a move.
pub spec fn cost_of(
  overlay: Overlay,
  placements: [Placement],
  regions: [Region],
  scene_changes: [Tick],
  costs: MoveCosts,
) -> Int {
  if overlay.cues is not none {
    return range_list(0, placements.size)
      .sum(at => cost_of_cue(placements, at, regions, scene_changes, costs))
  }

  placements.sum(placement => {
    Span { start, end } = placement.during
    move = if start == overlay.during.start { 0 } else { costs.at(scene_changes, start) }
    move + covering(regions, placement.rect, start, end)
  })
}

pub spec fn cost_of_cue(
  placements: [Placement],
  at: Int,
  regions: [Region],
  scene_changes: [Tick],
  costs: MoveCosts,
) -> Int {
  if not (0 <= at < placements.size) { return 0 }
  Span { start, end } = placements[at].during
  move = if moves_at(placements, at) {
    costs.between(scene_changes, placements[at - 1].during.end, start)
  } else {
    0
  }

  move + covering(regions, placements[at].rect, start, end)
}

pub spec fn moves_of(overlay: Overlay, placements: [Placement]) -> Int {
  if overlay.cues is none { return max(placements.size - 1, 0) }
  range_list(0, placements.size).count(at => moves_at(placements, at))
}

// There's a tick at which both are shown and share a pixel.
pub spec fn collide(a: Placement, b: Placement) -> Bool {
  a.during.overlaps(b.during) and a.rect.overlaps(b.rect)
}

pub spec fn stay_apart(first: Track, second: Track) -> Bool {
  every a in first.placements {
    every b in second.placements { not collide(a, b) }
  }
}

pub spec fn all_stay_apart(tracks: [Track]) -> Bool {
  every i in 0..tracks.size {
    every j in 0..tracks.size { i == j or stay_apart(tracks[i], tracks[j]) }
  }
}

// What `plan` was asked for.
pub spec data Job { timeline: Timeline, overlays: List<Overlay>, move_costs: MoveCosts }

// A higher priority goes first, and equals go in the order that they're listed.
pub spec fn goes_before(overlays: [Overlay], first: Int, second: Int) -> Bool {
  0 <= first < overlays.size
    and 0 <= second < overlays.size
    and (overlays[first].priority > overlays[second].priority
      or (overlays[first].priority == overlays[second].priority and first < second))
}

pub spec fn Job.cost(self, overlay: Overlay, path: Track) -> Int {
  cost_of(overlay, path.placements, @timeline.regions, @timeline.scene_changes, @move_costs)
}

// The overlay at `index` could take this path, given the tracks of those that go before it.
pub spec fn Job.is_open(self, tracks: [Track], index: Int, path: Track) -> Bool {
  0 <= index < @overlays.size
    and is_path(@overlays[index], path)
    and every other in 0..tracks.size {
      if goes_before(@overlays, other, index) { stay_apart(path, tracks[other]) }
    }
}

// The track at `index` is an open path, and reports its true cost. No other open path is cheaper,
// and none that's as cheap moves less.
pub spec fn Job.is_cheapest(self, tracks: [Track], index: Int) -> Bool {
  if not (0 <= index < tracks.size == @overlays.size) { return false }
  (overlay, track) = (@overlays[index], tracks[index])
  @is_open(tracks, index, track) and track.cost == @cost(overlay, track) and every rival: Track {
    if @is_open(tracks, index, rival) {
      track.cost < @cost(overlay, rival)
        or (track.cost == @cost(overlay, rival)
          and moves_of(overlay, track.placements) <= moves_of(overlay, rival.placements))
    }
  }
}

// Those that go before the overlay at `index` have their cheapest paths, and leave it none.
pub spec fn Job.has_no_room(self, tracks: [Track], index: Int) -> Bool {
  0 <= index < tracks.size == @overlays.size
    and (every other in 0..tracks.size {
      if goes_before(@overlays, other, index) { @is_cheapest(tracks, other) }
    })
    and every path: Track { not @is_open(tracks, index, path) }
}

// A path that collides for the least time meets the overlay `blocker` at the tick `at`.
pub spec fn Job.is_in_the_way(self, tracks: [Track], index: Int, blocker: Int, at: Int) -> Bool {
  tracks.size == @overlays.size and goes_before(@overlays, blocker, index) and any path: Track {
    @collides_least(tracks, index, path) and any placement in path.placements {
      placement.during.start <= at < placement.during.end
        and is_over(tracks[blocker], placement.rect, at)
    }
  }
}

pub spec fn Job.collides_least(self, tracks: [Track], index: Int, path: Track) -> Bool {
  0 <= index < @overlays.size and is_path(@overlays[index], path) and every rival: Track {
    if is_path(@overlays[index], rival) {
      @time_colliding(tracks, index, path) <= @time_colliding(tracks, index, rival)
    }
  }
}

pub spec fn Job.time_colliding(self, tracks: [Track], index: Int, path: Track) -> Int {
  path.placements.sum(each => {
    range_list(each.during.start, each.during.end)
      .count(tick => @is_taken(tracks, index, each.rect, tick))
  })
}

pub spec fn Job.is_taken(self, tracks: [Track], index: Int, rect: Rect, tick: Int) -> Bool {
  any other in 0..tracks.size {
    goes_before(@overlays, other, index) and is_over(tracks[other], rect, tick)
  }
}

pub spec fn is_over(track: Track, rect: Rect, tick: Int) -> Bool {
  any each in track.placements {
    each.during.start <= tick < each.during.end and each.rect.overlaps(rect)
  }
}

// No overlay that goes before the one at `index`, and shares its time, is permitted to touch
// `rect`.
pub spec fn is_reserved(overlays: [Overlay], index: Int, rect: Rect) -> Bool {
  every other in 0..overlays.size {
    if goes_before(overlays, other, index)
        and overlays[other].during.overlaps(overlays[index].during) {
      every position in overlays[other].positions { not rect.overlaps(position) }
    }
  }
}

// None of the overlay's cues is pinned anywhere else.
pub spec fn may_stay_in(overlay: Overlay, position: Int) -> Bool {
  cues = overlay.cues else return true
  every cue in cues {
    if cue.pin is some(pinned) { pinned == position }
  }
}

pub spec fn has_own_place(overlays: [Overlay], index: Int) -> Bool {
  0 <= index < overlays.size and any at in 0..overlays[index].positions.size {
    is_reserved(overlays, index, overlays[index].positions[at]) and may_stay_in(overlays[index], at)
  }
}

// At this tick, the track is over at least one pixel of a region that has some weight.
pub spec fn hides(track: Track, region: Region, tick: Int) -> Bool {
  any placement in track.placements { placement_hides(placement, region, tick) }
}

pub spec fn placement_hides(placement: Placement, region: Region, tick: Int) -> Bool {
  region.weight > 0
    and region.during.has(tick)
    and placement.during.has(tick)
    and region.rect.overlaps(placement.rect)
}

pub spec fn hides_anything(tracks: [Track], regions: [Region], tick: Int) -> Bool {
  any track in tracks {
    any region in regions { hides(track, region, tick) }
  }
}

pub spec fn includes(spans: [Span], tick: Int) -> Bool {
  any span in spans { span.has(tick) }
}

pub spec fn is_in_order_with_gaps(spans: [Span]) -> Bool {
  every j in 0..spans.size {
    every i in 0..j { spans[i].end < spans[j].start }
  }
}

pub spec fn has_no_empty_span(spans: [Span]) -> Bool {
  every span in spans { span.start < span.end }
}
