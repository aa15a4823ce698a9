// Checks on random videos that planning only takes time for what's on screen together.

import overlays { Overlay, Rect, Region, Span }
import random { Rng }
import ./support/timing { check_time }
import ./support/videos { frames, rows, timed_plan }

fn random_span(edit rng: Rng, longest: Int) -> Span {
  start = rng.below(frames)
  Span { start, end: min(start + 1 + rng.below(longest), frames) }
}

fn random_regions(edit rng: Rng, count: Int, longest: Int) -> List<Region> {
  var regions = List<Region>()
  for _ in 0..count {
    rect = Rect { x: rng.below(1800), y: rng.below(1000), width: 20, height: 20 }
    regions.push(Region { rect, during: random_span(edit rng, longest) })
  }

  regions
}

// Regions take no longer together than each kind does alone, whatever their lengths.
fn check_mixed_regions(edit rng: Rng) {
  shown = List.filled_by(frames / 50, i => Overlay {
    name: "strap",
    during: Span { start: 50 * i, end: 50 * i + 5 },
    positions: rows([940, 40]),
  })

  var mixed = List<Region>(), apart = 0s
  for (count, longest) in [(300_000, 4), (3000, 1000), (300, frames)] {
    regions = random_regions(edit rng, count + rng.below(count), longest)
    mixed.extend(regions)
    apart += timed_plan(regions, shown).1
  }

  check_time("Mixing brief and long regions", timed_plan(mixed, shown).1, apart * 2)
}

fn main() {
  var rng = random.new(1)
  for _ in 0..3 { check_mixed_regions(edit rng) }
}
