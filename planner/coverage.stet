// Finds when something important stays covered.

import ./geometry { Span }
import ./overlay { Track }
import ./timeline { Region }

// An unbroken time for which an overlay hides some of a region. Both are given by index.
pub data Cover { overlay: Size, region: Size, during: Span }

// Returns the times when a track hides some of a region that has any weight.
pub fn hidden_spans(track: Track, region: Region) -> List<Span> {
  var spans = List<Span>()
  for placement in track.placements_during(region.during) {
    both = placement.during.intersection(region.during) else continue
    if region.cost_per_tick(placement.rect) > 0 { add_span(edit spans, both) }
  }

  spans
}

// Returns the times when anything is covered, in order and with a gap between each and the next.
pub fn covered_spans(covers: [Cover]) -> List<Span> {
  var pieces = covers.map(cover => cover.during), spans = List<Span>()
  pieces.sort_by_int(piece => piece.start)
  for piece in pieces { add_span(edit spans, piece) }
  spans
}

// Adds a span that starts no sooner than the last one does, and joins the two if they meet.
fn add_span(edit spans: List<Span>, span: Span) {
  if spans.last() is some(last) and span.start <= last.end {
    spans[spans.size - 1] = Span { start: last.start, end: max(last.end, span.end) }
  } else {
    spans.push(span)
  }
}
