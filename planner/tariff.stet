// What it costs to sit in one position, as time goes by.

part proofs/tariff

import ./geometry { Span, Tick, first_tick, last_tick }
import ./score { Line, Rate }
import ./total { Total, max_int }

// The most that one tick in one position can cost.
pub const max_rate = (1 << 61) - 1

// A rate that applies for a while. Charges that apply at the same time add up.
pub data Charge { during: Span, rate: Rate }

pub spec fn charged_at(charges: [Charge], tick: Int) -> Total {
  Total {
    penalty: charges.sum(each => if each.during.start <= tick < each.during.end {
      each.rate.penalty
    } else {
      0
    }),
    cost: charges.sum(each => if each.during.start <= tick < each.during.end {
      each.rate.cost
    } else {
      0
    }),
  }
}

pub spec fn is_in_range(rate: Total) -> Bool {
  0 <= rate.penalty <= 1 and 0 <= rate.cost <= max_rate
}

data Change { at: Tick, by: Rate }

pub type Tariff { changes: List<Change> }
  claim @changes.sorted((a, b) => a.at <= b.at)
  claim every tick: Tick { is_in_range(rate_after(@changes, tick)) }

pub spec fn Tariff.rate_at(self, tick: Int) -> Total {
  opaque

  claim result.moves == 0
  claim if first_tick <= tick <= last_tick { is_in_range(result) }

  rate_after(@changes, tick)
}

// The sum of the rates for all the ticks before this one.
pub spec fn Tariff.total_before(self, tick: Int) -> Total {
  decreases tick - first_tick
  claim result.moves == 0
  claim if first_tick <= tick <= last_tick {
    0 <= result.penalty <= tick - first_tick and 0 <= result.cost <= max_rate * (tick - first_tick)
  }

  if tick <= first_tick { Total {} } else { @total_before(tick - 1).plus(@rate_at(tick - 1)) }
}

pub fn Tariff.new(charges: [Charge]) -> Tariff {
  proved require every charge in charges { is_in_range(charge.rate.exact()) }
  proved require charges.sum(charge => charge.rate.cost) <= max_rate
  proved require every tick: Tick { is_in_range(charged_at(charges, tick)) }
  claim never panics
  claim every tick: Tick { result.rate_at(tick) == charged_at(charges, tick) }

  var edges = List<Change>()
  for index, charge in charges {
    invariant edges.sum(size_of) <= 2 * (index + charges[..index].sum(each => each.rate.cost))
    invariant every tick: Tick {
      rate_after(edges, tick) == charged_at(charges[..index], tick)
    }

    edges.push(Change { at: charge.during.start, by: charge.rate })
    edges.push(Change { at: charge.during.end, by: charge.rate.negated() })
  }

  spec unsorted = edges
  edges.sort_by_int(edge => edge.at)
  prove every tick: Tick { rate_after(edges, tick) == rate_after(unsorted, tick) }
  Tariff { changes: net_changes(edges) }
}

// A tracker gives a new region for each frame, often with the same cost as the last. Dropping the
// changes that cancel out saves the search a step for each.
fn net_changes(edges: [Change]) -> List<Change> {
  proved require edges.sorted((a, b) => a.at < b.at)
  proved require edges.sum(size_of) <= max_int
  claim never panics
  claim result.sorted((a, b) => a.at <= b.at)
  claim every tick: Tick { rate_after(result, tick) == rate_after(edges, tick) }

  var changes = List<Change>(), sum = Rate {}
  for index, edge in edges {
    invariant sum == Rate {} or (0 < index < edges.size and edges[index - 1].at == edges[index].at)
    invariant sum.penalty.abs() + sum.cost.abs() <= edges[..index].sum(size_of)
    invariant index == edges.size or every change in changes { change.at < edges[index].at }
    invariant every tick: Tick {
      rate_after(edges[..index], tick) == rate_after(changes, tick)
        .plus(if index > 0 and edges[index - 1].at <= tick { sum.exact() } else { Total {} })
    }

    prove edges[..index].sum(size_of) + size_of(edge) <= edges.sum(size_of)
    sum = sum.plus(edge.by)
    if edges.get(index + 1)?.at == edge.at { continue }
    if sum != Rate {} { changes.push(Change { at: edge.at, by: sum }) }
    sum = Rate {}
  }

  changes
}

// Reads one tariff, going forward in time. From the tick that it has reached until the next change,
// `total` gives the sum of the charges for all earlier ticks.
pub type Meter { pub readonly total: Line, passed: Size }

pub fn Meter.new() -> Meter {
  claim every tariff: Tariff { result.can_read(tariff, first_tick) }

  Meter { total: Line {}, passed: 0 }
}

// The meter is one of this tariff's, and hasn't gone beyond `now`.
pub spec fn Meter.can_read(self, tariff: Tariff, now: Int) -> Bool {
  @has_added(tariff) and @reached(tariff) <= now
}

pub spec fn is_small(total: Line) -> Bool {
  is_in_range(total.rate.exact())
    and total.base.moves == 0
    and -(1 << 122) <= total.base.penalty <= 3 << 122
    and -(1 << 122) <= total.base.cost <= 3 << 122
}

// Moves on to `now`, and returns the time of the next change, if there is one.
pub fn Meter.advance(edit self, tariff: Tariff, now: Tick) -> Tick? {
  proved require @can_read(tariff, now)
  claim never panics
  claim if result is some(next) { next > now }
  claim is_small(@total)
  claim @can_read(tariff, now)
  claim @total.rate.exact() == tariff.rate_at(now)
  claim every tick in now..=(result else last_tick) {
    @total.exact_at(tick) == tariff.total_before(tick)
  }

  loop {
    invariant @can_read(tariff, now)
    decreases tariff.changes.size - @passed

    proof reads_until_next_change(self, tariff)
    proof total_is_small(self, tariff)
    change = try tariff.changes.get(@passed)
    if change.at > now { return change.at }
    proof change_is_small(self, tariff)
    @total = @total.plus(Line { rate: change.by }.delayed(change.at))
    @passed += 1
  }
}
