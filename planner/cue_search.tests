import ./geometry { Tick }
import ./moves { MoveCost }

// Searches cues that start 10 ticks apart, where a move costs 5. Each row has what the cues cost in
// one position.
fn route(min_hold: Int, rows: [List<Int>]) -> CueRoute {
  count = rows[0].size
  best_route(CueProblem {
    times: List.filled_by(count + 1, cue => Tick(cue * 10)),
    min_hold,
    move_costs: List.filled<MoveCost>(count - 1, 5),
    totals: rows.map(row => List.filled_by(count + 1, end => Score { cost: row[..end].sum() })),
  })
}

test "with nothing to dodge, the cues stay in the first position" {
  expect route(1, [[0, 0, 0], [0, 0, 0]]) == CueRoute { positions: [0, 0, 0], score: Score {} }
}

test "they move only if that saves something, and not before they have to" {
  expect route(1, [[0, 0, 5], [9, 0, 0]]).positions == [0, 0, 0]
  expect route(1, [[0, 0, 6], [9, 0, 0]])
    == CueRoute { positions: [0, 0, 1], score: Score { cost: 5, moves: 1 } }
}

test "a stay in the middle lasts the minimum time" {
  rows: List<List<Int>> = [[0, 0, 0, 99, 0, 0], [99, 99, 1, 0, 2, 99]]
  expect route(10, rows).positions == [0, 0, 0, 1, 0, 0]
  expect route(11, rows).positions == [0, 0, 1, 1, 0, 0]
}

test "the first and last stays last the minimum time too" {
  expect route(20, [[0, 1, 1, 99], [98, 0, 0, 0]]).positions == [0, 0, 1, 1]
  expect route(20, [[0, 0, 0, 99], [98, 1, 1, 0]]).positions == [0, 0, 1, 1]
  expect route(each(21, 999), [[0, 1, 1, 99], [98, 0, 0, 0]]).positions == [1, 1, 1, 1]
}
