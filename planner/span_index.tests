import random { Rng }

// Most are short, and a few are long.
fn random_span(edit rng: Rng) -> Span {
  start = rng.below(300)
  Span { start, end: start + rng.below(if rng.below(100) == 0 { 300 } else { 4 }) }
}

test "it finds each overlapping span once" {
  var rng = random.new(each(0..10)), spans = List<Span>()
  for _ in 0..each(0, 1, 3, 128, 129, 1000) { spans.push(random_span(edit rng)) }

  index = SpanIndex.new(spans)
  for _ in 0..100 {
    asked = random_span(edit rng)
    expected = List.filled_by(spans.size, at => Size(at)).filter(at => spans[at].overlaps(asked))
    expect index.overlapping(asked).sorted() == expected
  }
}

test "it finds the shortest span there is, and the longest" {
  all = Span { start: -(1 << 61), end: 1 << 61 }
  index = SpanIndex.new([all, Span { start: 5, end: 5 }, Span { start: 5, end: 6 }])
  expect index.overlapping(all).sorted() == [0, 2]
}
