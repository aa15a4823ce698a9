import random

fn square(x: Int) -> Rect { Rect { x, y: 0, width: 2, height: 2 } }

test "it finds each placement that's near the positions at the times, once" {
  var rng = random.new(each(0..20)), screen = Screen.new(), all = List<Obstacle>()
  for overlay in 0..40 {
    // Most tracks are short or empty, and a few are long.
    var placements = List<Placement>(), end = 0
    for _ in 0..rng.below(if rng.below(8) == 0 { 60 } else { 4 }) {
      start = end + rng.below(10)
      end = start + 1 + rng.below(10)
      placements.push(Placement {
        during: Span { start, end },
        rect: square(rng.below(9)),
        position: 0,
      })
    }

    screen.add(overlay, Track { placements, cost: 0 })
    all.append(placements.map(placement => Obstacle { overlay, placement }))

    times = [0, 10, 100].map(from => Span { start: from + rng.below(5), end: from + 5 })
    positions = [square(rng.below(9)), square(rng.below(9))]
    found = screen.obstacles_near(positions, times)
    expect found.sorted_by(each => (each.overlay, each.placement.during.start))
      == all
        .filter(each => times.any(time => each.placement.during.overlaps(time)))
        .filter(each => positions.any(rect => each.placement.rect.overlaps(rect)))
  }
}
