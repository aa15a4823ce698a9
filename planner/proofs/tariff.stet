// Why a meter reads its tariff's total.

part of tariff

spec fn rate_after(changes: [Change], tick: Int) -> Total {
  Total {
    penalty: changes.sum(change => if change.at <= tick { change.by.penalty } else { 0 }),
    cost: changes.sum(change => if change.at <= tick { change.by.cost } else { 0 }),
  }
}

spec fn sum_of(changes: [Change]) -> Total {
  Total {
    penalty: changes.sum(change => change.by.penalty),
    cost: changes.sum(change => change.by.cost),
  }
}

spec fn size_of(change: Change) -> Int {
  claim result >= 0

  change.by.penalty.abs() + change.by.cost.abs()
}

// The time of the last change that the meter has passed.
spec fn Meter.reached(self, tariff: Tariff) -> Int {
  if 0 < @passed <= tariff.changes.size { tariff.changes[@passed - 1].at } else { first_tick }
}

// The time of the first change that it hasn't.
spec fn Meter.due(self, tariff: Tariff) -> Int {
  if @passed < tariff.changes.size { tariff.changes[@passed].at } else { last_tick + 1 }
}

spec fn Meter.has_added(self, tariff: Tariff) -> Bool {
  @passed <= tariff.changes.size
    and @total.rate.exact() == sum_of(tariff.changes[..@passed])
    and @total.exact_at(@reached(tariff)) == tariff.total_before(@reached(tariff))
}

proof fn rate_between_changes(changes: [Change], passed: Int, tick: Int) {
  require 0 <= passed <= changes.size
  require every i in 0..changes.size { (changes[i].at <= tick) == (i < passed) }
  claim rate_after(changes, tick) == sum_of(changes[..passed])
  decreases changes.size

  if changes.size > 0 {
    rate_between_changes(changes[..changes.size - 1], min(passed, changes.size - 1), tick)
  }
}

proof fn reads_until_next_change(meter: Meter, tariff: Tariff) {
  require meter.has_added(tariff)

  spec from = meter.reached(tariff)
  spec to = meter.due(tariff)
  claim every tick in from..to { tariff.rate_at(tick) == meter.total.rate.exact() }
  claim every tick in from..=to { meter.total.exact_at(tick) == tariff.total_before(tick) }

  prove every tick in from..to { tariff.rate_at(tick) == meter.total.rate.exact() } by {
    rate_between_changes(tariff.changes, meter.passed, tick)
  }
}

proof fn total_is_small(meter: Meter, tariff: Tariff) {
  require meter.has_added(tariff)
  claim is_small(meter.total)

  if meter.passed > 0 {
    rate_between_changes(tariff.changes, meter.passed, meter.reached(tariff))
  }
}

proof fn change_is_small(meter: Meter, tariff: Tariff) {
  require meter.has_added(tariff), meter.passed < tariff.changes.size
  claim is_in_range(meter.total.rate.exact().plus(tariff.changes[meter.passed].by.exact()))

  rate_between_changes(tariff.changes, meter.passed + 1, meter.due(tariff))
}
