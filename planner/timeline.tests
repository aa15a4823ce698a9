const figure = Region {
  rect: Rect { x: 0, y: 0, width: 100, height: 100 },
  during: Span { start: 0, end: 1 },
}

test "hiding part of a region costs that share of its weight, rounded up" {
  expect figure.cost_per_tick(Rect { x: -50, y: -50, width: 500, height: 500 }) == 100
  expect figure.cost_per_tick(Rect { x: 50, y: 50, width: 500, height: 500 }) == 25
  expect figure.cost_per_tick(Rect { x: 99, y: 99, width: 500, height: 500 }) == 1
  expect figure.cost_per_tick(Rect { x: 100, y: 0, width: 500, height: 500 }) == 0
}

test "a region with no area or no weight costs nothing" {
  expect Region { ..figure, weight: 0 }.cost_per_tick(figure.rect) == 0
  expect Region { ..figure, rect: Rect { ..figure.rect, width: 0 } }.cost_per_tick(figure.rect) == 0
}

test "the largest and heaviest region can be hidden" {
  rect = Rect { x: 1 << 31, y: -(1 << 31), width: 1 << 31, height: 1 << 31 }
  expect Region { ..figure, rect, weight: 1 << 32 }.cost_per_tick(rect) == 1 << 32
}
