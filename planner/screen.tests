import random
import ./geometry { Rect }
import ./overlay { Placement }

test "it finds each placement that's on screen at the times, once" {
  var rng = random.new(each(0..20)), screen = Screen.new(), all = List<Obstacle>()
  for overlay in 0..40 {
    // Most tracks are short or empty, and a few are long.
    var placements = List<Placement>(), end = 0
    for _ in 0..rng.below(if rng.below(8) == 0 { 60 } else { 4 }) {
      start = end + rng.below(10)
      end = start + 1 + rng.below(10)
      rect = Rect { x: 0, y: 0, width: 1, height: 1 }
      placements.push(Placement { during: Span { start, end }, rect, position: 0 })
    }

    screen.add(overlay, Track { placements, cost: 0 })
    all.append(placements.map(placement => Obstacle { overlay, placement }))

    times = [0, 10, 100].map(from => Span { start: from + rng.below(5), end: from + 5 })
    found = screen.obstacles_during(times)
    expect found.sorted_by(each => (each.overlay, each.placement.during.start))
      == all.filter(each => times.any(time => each.placement.during.overlaps(time)))
  }
}
