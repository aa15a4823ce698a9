// Joins spans that overlap or meet.

import ./geometry { Span, Tick }
import ./rules { has_no_empty_span, includes, is_in_order_with_gaps }

// Returns the ticks that are in any of the pieces.
pub fn union(take pieces: List<Span>) -> List<Span> {
  claim every tick: Tick { includes(result, tick) == includes(old pieces, tick) }
  claim is_in_order_with_gaps(result)
  claim if has_no_empty_span(old pieces) { has_no_empty_span(result) }

  var joined = List<Span>()
  pieces.sort_by_int(piece => piece.start)
  for at, piece in pieces {
    invariant every tick: Tick { includes(joined, tick) == includes(pieces[..at], tick) }
    invariant joined.size == 0 or (at > 0 and joined[joined.size - 1].start <= pieces[at - 1].start)

    add(edit joined, piece)
  }

  joined
}

// Adds a span, joining it to the last one if it starts during that one or just as it ends.
fn add(edit spans: List<Span>, span: Span) {
  claim every tick: Tick {
    includes(spans, tick) == (includes(old spans, tick) or span.has(tick))
  }

  if spans.last() is some(last) and last.start <= span.start <= last.end {
    spans[spans.size - 1] = Span { start: last.start, end: max(last.end, span.end) }
  } else {
    spans.push(span)
  }
}
