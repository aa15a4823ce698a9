// Why the search's score for a path is the one that the rules give it.

part of plain_placing

spec fn is_tariff_of(tariff: Tariff, rect: Rect, regions: [Region], obstacles: [Obstacle]) -> Bool {
  every tick: Tick {
    tariff.rate_at(tick) == Total {
      penalty: Int(is_blocked(obstacles, rect, tick)),
      cost: rules.covering_at(regions, rect, tick),
    }
  }
}

spec fn is_problem_of(
  problem: PlainProblem,
  overlay: Overlay,
  regions: [Region],
  obstacles: [Obstacle],
) -> Bool {
  overlay.cues is none
    and problem.during == overlay.during
    and problem.min_hold == overlay.shortest_hold()
    and problem.tariffs.size == overlay.positions.size
    and every i in 0..overlay.positions.size {
      is_tariff_of(problem.tariffs[i], overlay.positions[i], regions, obstacles)
    }
}

proof fn totals_agree(
  tariff: Tariff,
  rect: Rect,
  regions: [Region],
  obstacles: [Obstacle],
  start: Tick,
  end: Tick,
) {
  require is_tariff_of(tariff, rect, regions, obstacles), start <= end
  claim tariff.total_before(end).minus(tariff.total_before(start)) == Total {
    penalty: time_blocked(obstacles, rect, start, end),
    cost: rules.covering(regions, rect, start, end),
  }

  decreases end - start

  if start < end {
    totals_agree(tariff, rect, regions, obstacles, start, Tick(end - 1))
  }
}

proof fn scores_agree(
  problem: PlainProblem,
  overlay: Overlay,
  regions: [Region],
  obstacles: [Obstacle],
  stays: [Stay],
  placements: [Placement],
) {
  require is_problem_of(problem, overlay, regions, obstacles), stays.size == placements.size
  require every i in 0..stays.size {
    stays[i].during == placements[i].during
      and (stays[i].during.start == overlay.during.start) == (i == 0)
      and overlay.positions.get(stays[i].position) == placements[i].rect
  }

  claim problem.score_of(stays)
    == ranking.score_of(overlay, placements, regions, obstacles, problem.prices)
  decreases stays.size

  if stays.size > 0 {
    last = stays.size - 1
    Span { start, end } = stays[last].during
    scores_agree(problem, overlay, regions, obstacles, stays[..last], placements[..last])
    totals_agree(
      problem.tariffs[stays[last].position],
      placements[last].rect,
      regions,
      obstacles,
      start,
      end,
    )
  }
}

proof fn no_rival_beats_best(
  problem: PlainProblem,
  overlay: Overlay,
  regions: [Region],
  obstacles: [Obstacle],
  rival: Track,
) {
  require is_problem_of(problem, overlay, regions, obstacles), rules.is_path(overlay, rival)
  claim problem.best(problem.during.end)
    .is_at_most(ranking.score_of(overlay, rival.placements, regions, obstacles, problem.prices))

  stays = rival.placements.map(each => Stay { position: each.position, during: each.during })
  no_path_beats_best(problem, problem.during.end, stays)
  scores_agree(problem, overlay, regions, obstacles, stays, rival.placements)
}

proof fn tariff_follows_regions(
  tariff: Tariff,
  rect: Rect,
  regions: [Region],
  obstacles: [Obstacle],
) {
  require is_tariff_of(tariff, rect, regions, obstacles)
  claim follows(tariff, regions)
}
