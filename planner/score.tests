type Small = Int where -6 <= it <= 6

data SmallLine { penalty: Small, cost: Small, moves: Small, rate: (Small, Small) }

fn SmallLine.line(self) -> Line {
  Line {
    base: Score { penalty: @penalty, cost: @cost, moves: @moves },
    rate: Rate { penalty: @rate.0, cost: @rate.1 },
  }
}

test "a penalty outweighs any cost, and cost outweighs any number of moves" {
  expect Score { cost: 1 << 100 } < Score { penalty: 1 }
  expect Score { moves: 1 << 60 } < Score { cost: 1 }
  expect Score { moves: 1 } < Score { moves: 2 }
}

test "a rising line stays under a flat one until it reaches it" {
  rising = Line { rate: Rate { cost: 3 } }
  expect rising.keeps_order_until(Line { base: Score { cost: 30 } }, 0, 99) == 10
  expect rising.keeps_order_until(Line { base: Score { cost: 31 } }, 0, 99) == 11
  expect rising.keeps_order_until(Line { base: Score { cost: 31 } }, 11, 99) == 99
  expect rising.keeps_order_until(Line { base: Score { penalty: 1 } }, 0, 99) == 99
}

test "lines keep their order for as long as promised" (x: SmallLine, y: SmallLine, now: Small) {
  (a, b) = (x.line(), y.line())
  for tick in now..a.keeps_order_until(b, now, 20) {
    expect (a.at(tick) < b.at(tick)) == (a.at(now) < b.at(now))
    expect (a.at(tick) > b.at(tick)) == (a.at(now) > b.at(now))
  }
}

test "a delayed line has the same scores later" (small: SmallLine, tick: Small, delay: Small) {
  expect small.line().delayed(delay).at(tick + delay) == small.line().at(tick)
}
