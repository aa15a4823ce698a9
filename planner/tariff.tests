import ./score { Score }

type Small = Int where 0 <= it <= 6

fn charge(start: Tick, end: Tick, cost: Int) -> Charge {
  Charge { during: Span { start, end }, rate: Rate { cost } }
}

test "a meter adds up each tick of each charge" (drawn: List<(Small, Small, Small)>) {
  charges = drawn.map(((start, length, cost)) => charge(start - 3, start - 3 + length, cost))
  tariff = Tariff.new(charges)
  var meter = Meter.new(), sum = 0, due: Tick? = -4
  for now in -4..12 {
    if due == now { due = meter.advance(tariff, now) }
    expect meter.total.at(now) == Score { cost: sum }
    sum += charges.filter(each => each.during.has(now)).sum(each => each.rate.cost)
  }
}

test "a charge that carries on where an equal one ends isn't a change" {
  tariff = Tariff.new([charge(5, 9, 2), charge(0, 5, 2)])
  var meter = Meter.new()
  expect meter.advance(tariff, 0) == 9
  expect meter.advance(tariff, 9) is none
}
