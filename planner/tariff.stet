// What it costs to sit in one position, as time goes by.

import ./geometry { Span, Tick }
import ./score { Line, Rate }

// A rate that applies for a while. Charges that apply at the same time add up.
pub data Charge { during: Span, rate: Rate }

data Change { at: Tick, by: Rate }

// The changes are in order of time.
pub type Tariff { changes: List<Change> }

pub fn Tariff.new(charges: [Charge]) -> Tariff {
  var edges = List<Change>()
  for charge in charges {
    edges.push(Change { at: charge.during.start, by: charge.rate })
    edges.push(Change { at: charge.during.end, by: charge.rate.negated() })
  }

  edges.sort_by_int(edge => edge.at)

  // A tracker gives a new region for each frame, often with the same cost as the last. Dropping the
  // changes that cancel out saves the search a step for each.
  var changes = List<Change>(), sum = Rate {}
  for index, edge in edges {
    sum = sum.plus(edge.by)
    if edges.get(index + 1)?.at == edge.at { continue }
    if sum != Rate {} { changes.push(Change { at: edge.at, by: sum }) }
    sum = Rate {}
  }

  Tariff { changes }
}

// Reads one tariff, going forward in time. From the tick that it has reached until the next change,
// `total` gives the sum of the charges for all earlier ticks.
pub type Meter { pub readonly total: Line, passed: Size }

pub fn Meter.new() -> Meter { Meter { total: Line {}, passed: 0 } }

// Moves on to `now`, and returns the time of the next change, if there is one.
pub fn Meter.advance(edit self, tariff: Tariff, now: Int) -> Tick? {
  claim if result is some(next) { next > now }

  loop {
    decreases tariff.changes.size - @passed

    change = try tariff.changes.get(@passed)
    if change.at > now { return change.at }
    @total = @total.plus(Line { rate: change.by }.delayed(change.at))
    @passed += 1
  }
}
