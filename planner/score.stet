// How good a path is, and how that changes from tick to tick.

import ./geometry { first_tick, last_tick }
import ./total { Total, max_int }

// Scores are compared field by field, and the lower one is better. `penalty` is for what no plan
// may do: 1 for each tick spent over an earlier overlay, and `pin_penalty` for each broken pin. No
// saving makes up for it, so the best path only has a penalty if every path does.
pub data Score { penalty: i128 = 0, cost: i128 = 0, moves: Int = 0 }
Score is Ordered

// This is more than there are ticks. So the best path breaks as few pins as it can, whatever it
// runs into.
pub const pin_penalty: i128 = 1 << 63

// What each tick adds to a score.
pub data Rate { penalty: Int = 0, cost: Int = 0 }

// A score that grows at a steady rate, and is `base` at tick 0.
pub data Line { base: Score = Score {}, rate: Rate = Rate {} }

pub spec fn Score.exact(self) -> Total { Total { penalty: @penalty, cost: @cost, moves: @moves } }

pub spec fn Rate.exact(self) -> Total { Total { penalty: @penalty, cost: @cost } }

pub spec fn Line.exact_at(self, tick: Int) -> Total {
  Total {
    penalty: @base.penalty + @rate.penalty * tick,
    cost: @base.cost + @rate.cost * tick,
    moves: @base.moves,
  }
}

// The search's lines stay this small, which leaves room to subtract them and to follow them to any
// tick.
pub spec fn Line.is_small_at(self, tick: Int) -> Bool {
  @exact_at(tick).is_between(-(1 << 123), 5 << 123)
    and -(1 << 61) <= @base.moves <= 1 << 62
    and @rate.exact().is_between(-(3 << 61), 3 << 61)
}

pub spec fn is_near(a: Rate, b: Rate) -> Bool {
  a.exact().minus(b.exact()).is_between(-max_int, max_int)
}

pub proof fn base_is_small(line: Line, tick: Int) {
  require first_tick <= tick <= last_tick, line.is_small_at(tick)
  claim line.base.exact().is_between(-(5 << 122), 13 << 122)
}

pub fn Score.plus(self, other: Score) -> Score {
  Score { penalty: @penalty + other.penalty, cost: @cost + other.cost, moves: @moves + other.moves }
}

pub fn Score.minus(self, other: Score) -> Score {
  Score { penalty: @penalty - other.penalty, cost: @cost - other.cost, moves: @moves - other.moves }
}

pub fn Rate.plus(self, other: Rate) -> Rate {
  Rate { penalty: @penalty + other.penalty, cost: @cost + other.cost }
}

pub fn Rate.negated(self) -> Rate { Rate { penalty: -@penalty, cost: -@cost } }

pub fn Rate.over(self, ticks: Int) -> Score {
  Score { penalty: i128(@penalty) * ticks, cost: i128(@cost) * ticks }
}

pub fn Rate.is_rising(self) -> Bool { (@penalty, @cost) > (0, 0) }

pub fn Line.at(self, tick: Int) -> Score {
  claim result.exact() == @exact_at(tick)

  @base.plus(@rate.over(tick))
}

pub fn Line.plus(self, other: Line) -> Line {
  claim every tick: Int {
    result.exact_at(tick) == @exact_at(tick).plus(other.exact_at(tick))
  }

  Line { base: @base.plus(other.base), rate: @rate.plus(other.rate) }
}

pub fn Line.minus(self, other: Line) -> Line {
  claim every tick: Int {
    result.exact_at(tick) == @exact_at(tick).minus(other.exact_at(tick))
  }

  Line { base: @base.minus(other.base), rate: @rate.plus(other.rate.negated()) }
}

pub fn Line.raised(self, by: Score) -> Line {
  claim every tick: Int { result.exact_at(tick) == @exact_at(tick).plus(by.exact()) }

  Line { ..self, base: @base.plus(by) }
}

// Returns the line that has each of this one's scores `ticks` later.
pub fn Line.delayed(self, ticks: Int) -> Line {
  proved require -(1 << 62) <= ticks <= 1 << 62
  proved require @base.exact().is_between(-(1 << 126), 1 << 126)
  proved require @rate.exact().is_between(-(3 << 61), 3 << 61)
  claim never panics
  claim every tick: Int { result.exact_at(tick) == @exact_at(tick - ticks) }

  Line { ..self, base: @at(-ticks) }
}

// Returns a tick after `now`, and no later than `limit`, before which the two lines stay in the
// order that they have now.
pub fn Line.keeps_order_until(self, other: Line, now: Int, limit: Int) -> Int {
  require now < limit
  proved require first_tick <= now and limit <= last_tick + 1
  proved require @is_small_at(now) and other.is_small_at(now) and is_near(@rate, other.rate)
  claim never panics
  claim now < result <= limit
  claim every tick in now..result {
    @is_at_most(other, tick) == @is_at_most(other, now)
      and other.is_at_most(self, tick) == other.is_at_most(self, now)
  }

  proof base_is_small(self, now)
  proof base_is_small(other, now)
  @minus(other).keeps_sign_until(now, limit)
}

fn Line.keeps_sign_until(self, now: Int, limit: Int) -> Int {
  require now < limit
  proved require first_tick <= now and limit <= last_tick + 1
  proved require @exact_at(now).is_between(-(6 << 123), 6 << 123)
  claim never panics
  claim now < result <= limit
  claim every tick in now..result { @exact_at(tick).sign() == @exact_at(now).sign() }

  score = @at(now)
  ticks = if score.penalty != 0 or @rate.penalty != 0 {
    ticks_with_same_sign(score.penalty, @rate.penalty, limit - now)
  } else {
    ticks_with_same_sign(score.cost, @rate.cost, limit - now)
  }

  now + ticks
}

pub spec fn Line.is_at_most(self, other: Line, tick: Int) -> Bool {
  @exact_at(tick).is_at_most(other.exact_at(tick))
}

// Counts the ticks, up to `limit`, for which a number keeps its sign as it changes by `rate` a
// tick.
fn ticks_with_same_sign(value: i128, rate: Int, limit: Int) -> Int {
  require limit > 0
  proved require -(6 << 123) <= value <= 6 << 123 and limit <= (1 << 62) + 1
  claim never panics
  claim 0 < result <= limit
  claim every ticks in 0..result { is_same_sign(value, value + rate * ticks) }
  claim result == limit or not is_same_sign(value, value + rate * result)

  if (value + i128(rate) * (limit - 1)).sign() == value.sign() { return limit }
  if value == 0 { return 1 }
  Int((value.abs() - 1) / i128(rate).abs() + 1)
}

spec fn is_same_sign(a: Int, b: Int) -> Bool { (a < 0) == (b < 0) and (a > 0) == (b > 0) }
