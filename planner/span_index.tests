import random { Rng }

// Most are short, and a few are long.
fn random_span(edit rng: Rng) -> Span {
  start = rng.below(300)
  Span { start, end: start + rng.below(if rng.below(100) == 0 { 300 } else { 4 }) }
}

test "it finds each overlapping span once" {
  var rng = random.new(each(0..10)), spans = List<Span>()
  for _ in 0..each(0, 1, 3, 128, 129, 1000) { spans.push(random_span(edit rng)) }

  index = SpanIndex.new(spans)
  for _ in 0..100 {
    asked = random_span(edit rng)
    expected = List.filled_by(spans.size, at => Size(at)).filter(at => spans[at].overlaps(asked))
    expect index.overlapping([asked]).sorted() == expected
  }
}

test "it finds the shortest span there is, and the longest" {
  all = Span { start: -(1 << 61), end: 1 << 61 }
  index = SpanIndex.new([all, Span { start: 5, end: 5 }, Span { start: 5, end: 6 }])
  expect index.overlapping([all]).sorted() == [0, 2]
}

test "it finds a span once, however many of the times it overlaps" {
  var rng = random.new(each(0..200)), spans = List<Span>(), times = List<Span>(), end = 0
  for _ in 0..rng.below(600) { spans.push(random_span(edit rng)) }

  // Some of the times touch, and some are empty.
  for _ in 0..rng.below(40) {
    start = end + rng.below(2) * rng.below(30)
    end = start + rng.below(5)
    times.push(Span { start, end })
  }

  expected = List
    .filled_by(spans.size, at => Size(at))
    .filter(at => times.any(time => spans[at].overlaps(time)))
  expect SpanIndex.new(spans).overlapping(times).sorted() == expected
}
