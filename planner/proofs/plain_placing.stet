// Why the search's score for a path is the one that the rules give it.

part of plain_placing

import ../obstacle
import ../ranking

spec fn is_tariff_of(tariff: Tariff, rect: Rect, regions: [Region], obstacles: [Obstacle]) -> Bool {
  every tick: Tick {
    tariff.rate_at(tick) == Total {
      collisions: Int(is_blocked(obstacles, rect, tick)),
      cost: rules.covering_at(regions, rect, tick),
    }
  }
}

spec fn is_problem_of(
  problem: Problem,
  overlay: Overlay,
  regions: [Region],
  obstacles: [Obstacle],
) -> Bool {
  overlay.cues is none
    and problem.during == overlay.during
    and problem.min_hold == overlay.shortest_hold()
    and problem.tariffs.size == overlay.positions.size
    and every i in 0..overlay.positions.size {
      is_tariff_of(problem.tariffs[i], overlay.positions[i], regions, obstacles)
    }
}

proof fn totals_agree(
  tariff: Tariff,
  rect: Rect,
  regions: [Region],
  obstacles: [Obstacle],
  start: Tick,
  end: Tick,
) {
  require is_tariff_of(tariff, rect, regions, obstacles), start <= end
  claim tariff.total_before(end).minus(tariff.total_before(start)) == Total {
    collisions: time_blocked(obstacles, rect, start, end),
    cost: rules.covering(regions, rect, start, end),
  }

  decreases end - start

  if start < end {
    totals_agree(tariff, rect, regions, obstacles, start, Tick(end - 1))
  }
}

proof fn scores_agree(
  problem: Problem,
  overlay: Overlay,
  regions: [Region],
  obstacles: [Obstacle],
  holds: [Hold],
  placements: [Placement],
) {
  require is_problem_of(problem, overlay, regions, obstacles), holds.size == placements.size
  require every i in 0..holds.size {
    holds[i].during == placements[i].during
      and (holds[i].during.start == overlay.during.start) == (i == 0)
      and overlay.positions.get(holds[i].position) == placements[i].rect
  }

  claim problem.score_of(holds)
    == ranking.score_of(overlay, placements, regions, obstacles, problem.prices)
  decreases holds.size

  if holds.size > 0 {
    last = holds.size - 1
    Span { start, end } = holds[last].during
    scores_agree(problem, overlay, regions, obstacles, holds[..last], placements[..last])
    totals_agree(
      problem.tariffs[holds[last].position],
      placements[last].rect,
      regions,
      obstacles,
      start,
      end,
    )
  }
}

proof fn no_rival_beats_best(
  problem: Problem,
  overlay: Overlay,
  regions: [Region],
  obstacles: [Obstacle],
  rival: Track,
) {
  require is_problem_of(problem, overlay, regions, obstacles), rules.is_path(overlay, rival)
  claim problem.best(problem.during.end)
    .is_at_most(ranking.score_of(overlay, rival.placements, regions, obstacles, problem.prices))

  holds = rival.placements.map(each => Hold { position: each.position, during: each.during })
  no_path_beats_best(problem, problem.during.end, holds)
  scores_agree(problem, overlay, regions, obstacles, holds, rival.placements)
}

proof fn tariff_follows_regions(
  tariff: Tariff,
  rect: Rect,
  regions: [Region],
  obstacles: [Obstacle],
) {
  require is_tariff_of(tariff, rect, regions, obstacles)
  claim follows(tariff, regions)
}
