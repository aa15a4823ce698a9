// A score as the proofs see it, with numbers that can't overflow.

// Claims say this for `Int.max_value()`, since an importer's proofs don't know that a call returns.
pub const max_int = Int.max_value()

pub spec data Total { penalty: Int = 0, cost: Int = 0, moves: Int = 0 }

pub spec fn Total.plus(self, other: Total) -> Total {
  Total { penalty: @penalty + other.penalty, cost: @cost + other.cost, moves: @moves + other.moves }
}

pub spec fn Total.minus(self, other: Total) -> Total {
  Total { penalty: @penalty - other.penalty, cost: @cost - other.cost, moves: @moves - other.moves }
}

// It has a lower penalty, or else a lower cost, or else no more moves.
pub spec fn Total.is_at_most(self, other: Total) -> Bool {
  if @penalty != other.penalty { return @penalty < other.penalty }
  if @cost != other.cost { return @cost < other.cost }
  @moves <= other.moves
}

pub spec fn Total.is_between(self, low: Int, high: Int) -> Bool {
  low <= @penalty <= high and low <= @cost <= high
}

pub spec fn Total.sign(self) -> Int {
  if self == Total {} { 0 } else if @is_at_most(Total {}) { -1 } else { 1 }
}

pub spec fn lower(a: Total, b: Total) -> Total {
  if a.is_at_most(b) { a } else { b }
}
