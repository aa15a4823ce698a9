test "spans overlap only where they share a tick" {
  span = Span { start: 2, end: 6 }
  expect span.intersection(Span { start: 5, end: 9 }) == Span { start: 5, end: 6 }
  expect not span.overlaps(Span { start: 6, end: 9 })
  expect not span.overlaps(Span { start: 4, end: 4 })
}

test "rectangles overlap only where they share a pixel" {
  rect = Rect { x: -5, y: 0, width: 10, height: 10 }
  corner = Rect { x: 3, y: 7, width: 20, height: 20 }
  expect rect.intersection(corner) == Rect { x: 3, y: 7, width: 2, height: 3 }
  expect not rect.overlaps(Rect { ..rect, x: 5 })
  expect not rect.overlaps(Rect { ..rect, y: -10 })
  expect not rect.overlaps(Rect { x: 0, y: 2, width: 0, height: 4 })
}
