import ./moves { MoveCosts, MovePrices }
import ./score { Rate }
import ./tariff { Charge, Tariff }
import ./timeline { Weight }

fn tariff_of(costs: [(Tick, Tick, Weight)]) -> Tariff {
  Tariff.new(costs.map(((start, end, cost)) => Charge {
    during: Span { start, end },
    rate: Rate { cost },
  }))
}

// Searches ticks 0 to 100, where a move costs 50, or 5 at a scene change. Returns when each stay
// starts, and where.
fn starts(min_hold: Int, tariffs: [Tariff], scene_changes: [Tick]) -> List<(Int, Int)> {
  prices = MovePrices.new(MoveCosts { mid_scene: 50, at_scene_change: 5 }, scene_changes)
  route =
    best_route(PlainProblem { during: Span { start: 0, end: 100 }, min_hold, tariffs, prices })
  route.stays.map(stay => (Int(stay.during.start), Int(stay.position)))
}

test "with nothing to dodge, it stays in the first position" {
  expect starts(10, [tariff_of([]), tariff_of([])], [50]) == [(0, 0)]
}

test "it moves only if that saves something, and not before it has to" {
  early = tariff_of([(0, 20, 9)])
  expect starts(10, [tariff_of([(75, 100, 2)]), early], []) == [(0, 0)]
  expect starts(10, [tariff_of([(74, 100, 2)]), early], []) == [(0, 0), (74, 1)]
}

test "it moves early to use a scene change" {
  tariffs = [tariff_of([(74, 100, 2)]), tariff_of([(0, 20, 9)])]
  expect starts(10, tariffs, [90, 40, 3]) == [(0, 0), (40, 1)]
}

test "a minimum time can put a move where nothing else happens" {
  first = tariff_of([(40, 45, 99), (45, 70, 1)])
  second = tariff_of([(0, 25, 99), (25, 40, 2), (45, 100, 99)])
  expect starts(1, [first, second], []) == [(0, 0), (40, 1), (45, 0)]
  expect starts(12, [first, second], []) == [(0, 0), (33, 1), (45, 0)]
}

test "the first and last stays last the minimum time too" {
  tariffs = [tariff_of([(98, 100, 999)]), tariff_of([(0, 2, 999), (2, 98, 1)])]
  expect starts(30, tariffs, []) == [(0, 0), (70, 1)]
  expect starts(50, tariffs, []) == [(0, 0), (50, 1)]
  expect starts(51, tariffs, []) == [(0, 0)]
}

// The second position becomes worth a move at tick 50, when no rate changes.
test "one minimum time can push back the stay before it" {
  first = tariff_of([(65, 100, 99)])
  second = tariff_of([(0, 95, 1), (95, 100, 99)])
  third = tariff_of([(0, 85, 9)])
  expect starts(20, [first, second, third], []) == [(0, 0), (60, 1), (80, 2)]
}
