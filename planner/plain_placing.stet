// Places a *plain* overlay, which is one without cues, by giving each position a tariff.

part proofs/plain_placing

import ./geometry { Rect, Span, Tick }
import ./moves { MovePrices }
import ./obstacle { Obstacle, blocked_spans, is_blocked, time_blocked }
import ./overlay { Overlay, Placement, Track }
import ./plain_problem { PlainProblem, Stay, follows, no_path_beats_best }
import ./plain_search
import ./ranking
import ./rules
import ./score { Rate }
import ./tariff { Charge, Tariff, charged_at }
import ./timeline { Region, max_regions }
import ./total { Total }

// Returns the cheapest track that avoids the obstacles. If none does, it returns one that overlaps
// them for the least time.
pub fn best_plain_track(
  overlay: Overlay,
  regions: [Region],
  obstacles: [Obstacle],
  prices: MovePrices,
) -> Track {
  proved require regions.size <= max_regions and overlay.cues is none
  claim never panics
  claim ranking.is_best(overlay, result, regions, obstacles, prices)

  if overlay.during.length() == 0 { return Track { placements: [], cost: 0 } }

  tariffs = overlay.positions.map(rect => tariff_at(rect, regions, obstacles))
  problem = PlainProblem {
    during: overlay.during,
    min_hold: overlay.shortest_hold(),
    tariffs,
    prices,
    regions: proof_only(regions),
  }

  prove every i in 0..tariffs.size { follows(tariffs[i], regions) } by {
    tariff_follows_regions(tariffs[i], overlay.positions[i], regions, obstacles)
  }

  route = plain_search.best_route(problem)
  placements = route.stays.map(stay => Placement {
    during: stay.during,
    rect: overlay.positions[stay.position],
    position: stay.position,
  })

  proof scores_agree(problem, overlay, regions, obstacles, route.stays, placements)
  prove every rival: Track {
    if rules.is_path(overlay, rival) {
      route.score.exact()
        .is_at_most(ranking.score_of(overlay, rival.placements, regions, obstacles, prices))
    }
  } by {
    no_rival_beats_best(problem, overlay, regions, obstacles, rival)
  }

  Track { placements, cost: route.score.cost }
}

fn tariff_at(rect: Rect, regions: [Region], obstacles: [Obstacle]) -> Tariff {
  proved require regions.size <= max_regions
  claim never panics
  claim is_tariff_of(result, rect, regions, obstacles)

  var charges = List<Charge>()
  for at, region in regions {
    invariant charges.sum(charge => charge.rate.cost) <= at << 32
    invariant every tick: Tick {
      charged_at(charges, tick) == Total { cost: rules.covering_at(regions[..at], rect, tick) }
    }

    cost = region.cost_per_tick(rect)
    if cost > 0 {
      charges.push(Charge { during: region.during, rate: Rate { cost } })
    }
  }

  blocked = blocked_spans(rect, obstacles)
  for at, during in blocked {
    invariant charges.sum(charge => charge.rate.cost) <= regions.size << 32
    invariant every tick: Tick {
      charged_at(charges, tick) == Total {
        penalty: Int(rules.includes(blocked[..at], tick)),
        cost: rules.covering_at(regions, rect, tick),
      }
    }

    charges.push(Charge { during, rate: Rate { penalty: 1 } })
  }

  Tariff.new(charges)
}
