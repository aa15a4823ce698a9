// What the caller knows about the picture: what's important when, and where the scenes change.

import ./geometry { Rect, Span, Tick }

pub type Weight = Int where 0 <= it <= 1 << 32

// Something that shouldn't be covered. `weight` is what hiding all of it for one tick costs.
pub data Region { rect: Rect, during: Span, weight: Weight = 100 }

// With many more of the heaviest regions, the search's rates could overflow an Int.
pub const max_regions = 500_000_000

// Neither list has to be in order.
pub data Timeline { regions: List<Region> = [], scene_changes: List<Tick> = [] }
  where regions.size <= max_regions

// The weight of the regions that have begun by this tick, plus that of the ones that have ended.
pub spec fn weight_changed_by(regions: [Region], tick: Int) -> Int {
  opaque

  claim 0 <= result <= regions.size << 33

  regions.sum(region => {
    (if region.during.start <= tick { region.weight } else { 0 })
      + (if region.during.end <= tick { region.weight } else { 0 })
  })
}

// The share of the weight that `rect` hides, rounded up so that hiding a sliver is never free.
pub spec fn Region.hidden_weight(self, rect: Rect) -> Int {
  opaque

  claim 0 <= result <= @weight

  width = min(@rect.x + @rect.width, rect.x + rect.width) - max(@rect.x, rect.x)
  height = min(@rect.y + @rect.height, rect.y + rect.height) - max(@rect.y, rect.y)
  if width <= 0 or height <= 0 { return 0 }
  share_of(@weight, width * height, @rect.width * @rect.height)
}

spec fn share_of(weight: Int, part: Int, whole: Int) -> Int {
  require 0 <= weight, 0 < part <= whole
  claim 0 <= result <= weight

  (weight * part).ceil_div(whole)
}

// Returns what an overlay at `rect` costs for each tick of this region.
pub fn Region.cost_per_tick(self, rect: Rect) -> Int {
  claim never panics
  claim result == @hidden_weight(rect)
  claim 0 <= result <= @weight
  claim (result > 0) == (@weight > 0 and @rect.overlaps(rect))

  hidden = @rect.intersection(rect) else return 0
  @weight.mul_div(hidden.area(), @rect.area(), :ceiling)
    else panic("a share fits, as the whole does")
}
