// Why the best track among what shares an overlay's time is the cheapest in the whole job.

part of turns

spec fn is_in_turn(overlays: [Overlay], order: [Size]) -> Bool {
  every j in 0..order.size {
    every i in 0..j { goes_before(overlays, order[i], order[j]) }
  }
}

// Just the overlays that go before this one have been placed.
spec fn has_turn(job: Job, tracks: [Track], index: Int) -> Bool {
  0 <= index < tracks.size == job.overlays.size and every other in 0..tracks.size {
    if goes_before(job.overlays, other, index) {
      job.is_cheapest(tracks, other)
    } else {
      tracks[other].placements.size == 0
    }
  }
}

spec fn shows_all(screen: Screen, tracks: [Track]) -> Bool {
  every each: Obstacle {
    screen.has(each)
      == (each.overlay < tracks.size and tracks[each.overlay].placements.has(each.placement))
  }
}

spec fn are_obstacles_of(job: Job, tracks: [Track], index: Int, obstacles: [Obstacle]) -> Bool {
  0 <= index < tracks.size == job.overlays.size
    and (every each in obstacles {
      goes_before(job.overlays, each.overlay, index)
        and tracks[each.overlay].placements.has(each.placement)
    })
    and every other in 0..tracks.size {
      every placement in tracks[other].placements {
        if is_near(placement, job.overlays[index].positions, times_of(job.overlays[index])) {
          any each in obstacles { each.placement == placement }
        }
      }
    }
}

spec fn cost_the_same(nearby: [Region], all: [Region], times: [Span]) -> Bool {
  every rect: Rect {
    every time in times {
      every tick in time.start..time.end {
        rules.covering_at(nearby, rect, tick) == rules.covering_at(all, rect, tick)
      }
    }
  }
}

spec fn times_of(overlay: Overlay) -> [Span] {
  if overlay.cues is some(cues) { cues.map(cue => cue.during) } else { [overlay.during] }
}

// These are all that the search needs to know of the timeline, to place this overlay.
spec fn is_view_of(job: Job, overlay: Overlay, regions: [Region], prices: MovePrices) -> Bool {
  cost_the_same(regions, job.timeline.regions, times_of(overlay))
    and (every tick: Tick {
      prices.cost_at(tick) == job.move_costs.at(job.timeline.scene_changes, tick)
    })
    and have_same_gap_prices(job, prices)
}

spec fn have_same_gap_prices(job: Job, prices: MovePrices) -> Bool {
  every from: Tick, to: Tick {
    prices.cost_between(from, to) == job.move_costs.between(job.timeline.scene_changes, from, to)
  }
}

// The overlays before this turn have their cheapest tracks, which are on the screen. The rest have
// none yet.
spec fn has_placed(job: Job, screen: Screen, tracks: [Track], order: [Size], turn: Int) -> Bool {
  shows_all(screen, tracks) and are_right_until(job, tracks, order, turn)
}

spec fn are_right_until(job: Job, tracks: [Track], order: [Size], turn: Int) -> Bool {
  0 <= turn <= order.size
    and tracks.size == job.overlays.size
    and rules.all_stay_apart(tracks)
    and (every i in order[..turn] { job.is_cheapest(tracks, i) })
    and every i in order[turn..] { i < tracks.size and tracks[i].placements.size == 0 }
}

spec fn are_around(
  around: Surroundings,
  overlay: Overlay,
  regions: [Region],
  screen: Screen,
) -> Bool {
  cost_the_same(around.regions, regions, times_of(overlay))
    and (every each in around.obstacles { screen.has(each) })
    and every each: Obstacle {
      if screen.has(each) and is_near(each.placement, overlay.positions, times_of(overlay)) {
        around.obstacles.has(each)
      }
    }
}

spec fn is_clear_track(
  track: Track,
  overlay: Overlay,
  around: Surroundings,
  prices: MovePrices,
) -> Bool {
  ranking.is_best(overlay, track, around.regions, around.obstacles, prices)
    and misses_all(track.placements, around.obstacles)
}

// The overlay can't keep its pins, or else its best track meets the blocker.
spec fn is_refusal_of(
  refused: NoRoom,
  overlays: [Overlay],
  index: Int,
  around: Surroundings,
  prices: MovePrices,
) -> Bool {
  0 <= index < overlays.size
    and refused.overlay == index
    and refusal.has_right_names(refused, overlays)
    and ((refused.blocker == index and rules.is_overpinned(overlays[index], refused.at))
      or any track: Track {
        is_best_but_blocked(track, refused, overlays[index], around, prices)
      })
}

spec fn is_best_but_blocked(
  track: Track,
  refused: NoRoom,
  overlay: Overlay,
  around: Surroundings,
  prices: MovePrices,
) -> Bool {
  ranking.is_best(overlay, track, around.regions, around.obstacles, prices)
    and not misses_all(track.placements, around.obstacles)
    and refusal.meets(track, around.obstacles, refused.blocker, refused.at)
}

spec fn are_refusals_justified(
  job: Job,
  index: Int,
  around: Surroundings,
  prices: MovePrices,
) -> Bool {
  every refused: NoRoom {
    if is_refusal_of(refused, job.overlays, index, around, prices) {
      is_justified(refused, job) and not rules.has_own_place(job.overlays, index)
    }
  }
}

// The surroundings stand for the whole job, so a refusal that's right for them is justified.
proof fn turn_begins(
  job: Job,
  screen: Screen,
  tracks: [Track],
  order: [Size],
  turn: Int,
  around: Surroundings,
  prices: MovePrices,
) {
  require 0 <= turn < order.size,
    is_in_turn(job.overlays, order),
    has_placed(job, screen, tracks, order, turn)
  require every i in 0..tracks.size { order.has(i) }, every i in order { i < tracks.size }
  require tracks.size <= Size.max_items()

  spec index = order[turn]

  require are_around(around, job.overlays[index], job.timeline.regions, screen)

  claim has_turn(job, tracks, index) and are_obstacles_of(job, tracks, index, around.obstacles)
  claim are_refusals_justified(job, index, around, prices)

  overlay = job.overlays[index]

  // The overlays that have been placed are just those that go before this one.
  turn_has_come(job, tracks, order, turn)
  prove every other in 0..tracks.size {
    every placement in tracks[other].placements {
      if is_near(placement, overlay.positions, times_of(overlay)) {
        around.obstacles.has(Obstacle { overlay: other, placement })
      }
    }
  }

  refusals_are_justified(job, tracks, index, around, prices)
}

proof fn refusals_are_justified(
  job: Job,
  tracks: [Track],
  index: Int,
  around: Surroundings,
  prices: MovePrices,
) {
  require has_turn(job, tracks, index), are_obstacles_of(job, tracks, index, around.obstacles)
  require tracks.size <= Size.max_items()
  claim are_refusals_justified(job, index, around, prices)

  overlay = job.overlays[index]
  prove every refused: NoRoom, track: Track {
    if is_best_but_blocked(track, refused, overlay, around, prices) {
      job.has_no_room(tracks, index)
        and job.is_in_the_way(tracks, index, refused.blocker, refused.at)
    }
  } by {
    blocker_is_in_the_way(
      job, tracks, index, around.regions, around.obstacles, prices, track, refused,
    )
  }

  if job.has_no_room(tracks, index) { own_place_is_room(job, tracks, index) }
}

// A track that's best in its surroundings is cheapest in the whole job, and the earlier ones still
// are.
proof fn turn_ends(
  job: Job,
  tracks: [Track],
  order: [Size],
  turn: Int,
  around: Surroundings,
  prices: MovePrices,
  track: Track,
) {
  require 0 <= turn < order.size,
    is_in_turn(job.overlays, order),
    are_right_until(job, tracks, order, turn)

  spec index = order[turn]

  require has_turn(job, tracks, index), are_obstacles_of(job, tracks, index, around.obstacles)
  require is_view_of(job, job.overlays[index], around.regions, prices)
  require is_clear_track(track, job.overlays[index], around, prices)

  claim are_right_until(job, tracks.with_item_at(index, track), order, turn + 1)

  track_is_cheapest(job, tracks, index, around.regions, around.obstacles, prices, track)

  // Missing the obstacles means missing every earlier track.
  open_paths_miss_all(job, tracks, index, around.obstacles, track)
  all_still_stay_apart(job, tracks, index, track)
  prove every i in order[..turn] { job.is_cheapest(tracks.with_item_at(index, track), i) } by {
    // An overlay only has to stay clear of those before it.
    later_track_changes_nothing(job, tracks, i, index, track)
  }
}

proof fn turn_has_come(job: Job, tracks: [Track], order: [Size], turn: Int) {
  require 0 <= turn < order.size, tracks.size == job.overlays.size, is_in_turn(job.overlays, order)
  require every i in 0..tracks.size { order.has(i) }, every i in order { i < tracks.size }
  require every i in order[..turn] { job.is_cheapest(tracks, i) }
  require every i in order[turn..] { tracks[i].placements.size == 0 }
  claim has_turn(job, tracks, order[turn])
}

proof fn sum_of_picked(terms: [Int], picked: [Size]) {
  require every i in picked { i < terms.size and picked.count_of(i) <= 1 }
  require every i in 0..terms.size { terms[i] == 0 or picked.has(i) }
  claim picked.sum(i => terms[i]) == terms.sum()
  decreases picked.size

  if picked.size > 0 {
    (rest, last) = (picked[..picked.size - 1], picked[picked.size - 1])
    others = terms.with_item_at(last, 0)
    sum_of_picked(others, rest)
  }
}

proof fn other_regions_cost_nothing(
  all: [Region],
  picked: [Size],
  nearby: [Region],
  rect: Rect,
  tick: Int,
) {
  require every i in picked { i < all.size and picked.count_of(i) <= 1 }
  require every i in 0..all.size {
    if all[i].during.start <= tick < all[i].during.end { picked.has(i) }
  }

  require nearby == picked.map(i => all[i])
  claim rules.covering_at(nearby, rect, tick) == rules.covering_at(all, rect, tick)

  terms = all.map(region => if region.during.start <= tick < region.during.end {
    region.hidden_weight(rect)
  } else {
    0
  })

  sum_of_picked(terms, picked)
}

proof fn costs_agree(
  job: Job,
  overlay: Overlay,
  regions: [Region],
  prices: MovePrices,
  path: Track,
) {
  require is_view_of(job, overlay, regions, prices), rules.is_path(overlay, path)
  claim job.cost(overlay, path)
    == rules.cost_of(overlay, path.placements, regions, prices.scene_changes, prices.costs)

  prove every each in path.placements {
    rules.covering(regions, each.rect, each.during.start, each.during.end)
      == rules.covering(job.timeline.regions, each.rect, each.during.start, each.during.end)
  }

  if overlay.cues is not none {
    cue_costs_agree(job, overlay, regions, prices, path.placements)
  }
}

proof fn cue_costs_agree(
  job: Job,
  overlay: Overlay,
  regions: [Region],
  prices: MovePrices,
  placements: [Placement],
) {
  spec timeline = job.timeline

  require overlay.cues is not none, have_same_gap_prices(job, prices)
  require every each in placements {
    rules.covering(regions, each.rect, each.during.start, each.during.end)
      == rules.covering(timeline.regions, each.rect, each.during.start, each.during.end)
  }

  claim rules.cost_of(overlay, placements, timeline.regions, timeline.scene_changes, job.move_costs)
    == rules.cost_of(overlay, placements, regions, prices.scene_changes, prices.costs)

  // Without this step, the proof takes an importer a long search.
  prove every at in 0..placements.size {
    rules.cost_of_cue(placements, at, timeline.regions, timeline.scene_changes, job.move_costs)
      == rules.cost_of_cue(placements, at, regions, prices.scene_changes, prices.costs)
  }
}

proof fn missing_all_takes_no_time(placements: [Placement], obstacles: [Obstacle]) {
  spec time =
    placements.sum(each => time_blocked(obstacles, each.rect, each.during.start, each.during.end))
  claim time >= 0 and (time == 0) == misses_all(placements, obstacles)

  prove every each in placements {
    (time_blocked(obstacles, each.rect, each.during.start, each.during.end) == 0)
      == every obstacle in obstacles { not rules.collide(each, obstacle.placement) }
  } by {
    placement_misses_all(each, obstacles)
  }
}

proof fn placement_misses_all(placement: Placement, obstacles: [Obstacle]) {
  spec (start, end) = (placement.during.start, placement.during.end)
  claim (time_blocked(obstacles, placement.rect, start, end) == 0)
    == every obstacle in obstacles { not rules.collide(placement, obstacle.placement) }

  if obstacles.first_where(each => rules.collide(placement, each.placement)) is some(hit) {
    tick = max(start, hit.placement.during.start)
    prove range_list(start, end)[tick - start] == tick
      and is_blocked(obstacles, placement.rect, tick)
  }
}

proof fn open_paths_miss_all(
  job: Job,
  tracks: [Track],
  index: Int,
  obstacles: [Obstacle],
  path: Track,
) {
  require are_obstacles_of(job, tracks, index, obstacles), rules.is_path(job.overlays[index], path)
  claim job.is_open(tracks, index, path) == misses_all(path.placements, obstacles)

  only_near_ones_collide(job.overlays[index], path)
}

proof fn only_near_ones_collide(overlay: Overlay, path: Track) {
  require rules.keeps_own_rules(overlay, path)
  claim every own in path.placements {
    every other: Placement {
      if rules.collide(own, other) { is_near(other, overlay.positions, times_of(overlay)) }
    }
  }
}

proof fn all_still_stay_apart(job: Job, tracks: [Track], index: Int, track: Track) {
  require has_turn(job, tracks, index),
    rules.all_stay_apart(tracks),
    job.is_open(tracks, index, track)
  claim rules.all_stay_apart(tracks.with_item_at(index, track))
}

proof fn track_is_cheapest(
  job: Job,
  tracks: [Track],
  index: Int,
  regions: [Region],
  obstacles: [Obstacle],
  prices: MovePrices,
  track: Track,
) {
  require are_obstacles_of(job, tracks, index, obstacles)

  spec overlay = job.overlays[index]

  require is_view_of(job, overlay, regions, prices), misses_all(track.placements, obstacles)
  require ranking.is_best(overlay, track, regions, obstacles, prices)

  claim job.is_cheapest(tracks.with_item_at(index, track), index)

  placed = tracks.with_item_at(index, track)
  open_paths_miss_all(job, tracks, index, obstacles, track)
  missing_all_takes_no_time(track.placements, obstacles)
  costs_agree(job, overlay, regions, prices, track)
  prove every rival: Track {
    if job.is_open(placed, index, rival) {
      track.cost < job.cost(overlay, rival)
        or (track.cost == job.cost(overlay, rival)
          and rules.moves_of(overlay, track.placements)
            <= rules.moves_of(overlay, rival.placements))
    }
  } by {
    // An open rival collides for no time, so it can only lose on cost or on moves.
    open_paths_miss_all(job, tracks, index, obstacles, rival)
    missing_all_takes_no_time(rival.placements, obstacles)
  }
}

proof fn later_track_changes_nothing(
  job: Job,
  tracks: [Track],
  index: Int,
  later: Int,
  track: Track,
) {
  require job.is_cheapest(tracks, index), goes_before(job.overlays, index, later)
  claim job.is_cheapest(tracks.with_item_at(later, track), index)
}

proof fn collision_times_agree(
  job: Job,
  tracks: [Track],
  index: Int,
  obstacles: [Obstacle],
  path: Track,
) {
  require are_obstacles_of(job, tracks, index, obstacles), rules.is_path(job.overlays[index], path)
  require has_turn(job, tracks, index)
  claim job.time_colliding(tracks, index, path) == path.placements.sum(
    each => time_blocked(obstacles, each.rect, each.during.start, each.during.end)
  )

  prove every each in path.placements {
    every tick in each.during.start..each.during.end {
      job.is_taken(tracks, index, each.rect, tick) == is_blocked(obstacles, each.rect, tick)
    }
  }
}

proof fn blocker_is_in_the_way(
  job: Job,
  tracks: [Track],
  index: Int,
  regions: [Region],
  obstacles: [Obstacle],
  prices: MovePrices,
  track: Track,
  refused: NoRoom,
) {
  require has_turn(job, tracks, index), are_obstacles_of(job, tracks, index, obstacles)

  spec overlay = job.overlays[index]

  require ranking.is_best(overlay, track, regions, obstacles, prices),
    not misses_all(track.placements, obstacles)
  require refusal.meets(track, obstacles, refused.blocker, refused.at)

  claim job.has_no_room(tracks, index)
  claim job.is_in_the_way(tracks, index, refused.blocker, refused.at)

  missing_all_takes_no_time(track.placements, obstacles)
  prove every path: Track {
    if rules.is_path(overlay, path) { not job.is_open(tracks, index, path) }
  } by {
    // An open path would collide for less time than the best track does.
    open_paths_miss_all(job, tracks, index, obstacles, path)
    missing_all_takes_no_time(path.placements, obstacles)
  }

  collision_times_agree(job, tracks, index, obstacles, track)

  // Collisions count before cost, so the best track has the fewest.
  prove every rival: Track {
    if rules.is_path(overlay, rival) {
      job.time_colliding(tracks, index, track) <= job.time_colliding(tracks, index, rival)
    }
  }

  prove job.collides_least(tracks, index, track)
}

// Keeping still in a position of its own would be an open path.
proof fn own_place_is_room(job: Job, tracks: [Track], index: Int) {
  require job.has_no_room(tracks, index)
  claim not rules.has_own_place(job.overlays, index)

  overlay = job.overlays[index]
  if range_list(0, overlay.positions.size).first_where(each => {
    rules.is_reserved(job.overlays, index, overlay.positions[each])
      and rules.may_stay_in(overlay, each)
  }) is some(at) {
    still = still_track(overlay, Size(at))
    prove every other in 0..tracks.size {
      if goes_before(job.overlays, other, index) { rules.stay_apart(still, tracks[other]) }
    } by {
      own_place_is_clear(overlay, Size(at), still, job.overlays[other], tracks[other])
    }
  }
}

proof fn own_place_is_clear(
  overlay: Overlay,
  position: Size,
  still: Track,
  other: Overlay,
  track: Track,
) {
  require position < overlay.positions.size
  require rules.keeps_own_rules(overlay, still), rules.keeps_own_rules(other, track)
  require every each in still.placements { each.position == position }
  require not other.during.overlaps(overlay.during)
    or every rect in other.positions { not overlay.positions[position].overlaps(rect) }
  claim rules.stay_apart(still, track)

  // Without this step, the proof comes close to taking an importer a long search.
  prove every a in still.placements {
    every b in track.placements {
      if a.rect.overlaps(b.rect) {
        overlay.positions[position].overlaps(other.positions[b.position])
      }
    }
  }
}

spec fn still_track(overlay: Overlay, position: Size) -> Track {
  require position < overlay.positions.size, rules.may_stay_in(overlay, position)
  claim rules.is_path(overlay, result)
  claim every each in result.placements { each.position == position }

  if overlay.cues is some(cues) {
    placements = cues.map(cue => Placement {
      during: cue.during,
      rect: (cue.rects else overlay.positions)[position],
      position,
    })

    return Track { placements, cost: 0 }
  }

  placement = Placement { during: overlay.during, rect: overlay.positions[position], position }
  Track { placements: if overlay.during.length() == 0 { [] } else { [placement] }, cost: 0 }
}
