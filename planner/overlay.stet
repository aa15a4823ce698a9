// An overlay, and the track that's planned for it.

import ./geometry { Rect, Span, Tick, are_in_sequence }

pub type Ticks = Int where it >= 0

// One stretch of an overlay's time on screen, such as a single caption. It never moves.
pub data Cue {
  during: Span,
  // What it fills in each of the overlay's positions. With no list, it fills the whole position.
  rects: List<Rect>? = none,
  // The position that it has to take, as an index into the overlay's `positions`.
  pin: Size? = none,
} where during.start < during.end

// Something to show over the picture.
//
// Each limit on its cues is an `every` of its own, which only reads the fields that it's about. So
// the compiler can see which limits a caller's edit keeps, and needn't test those on every cue.
pub data Overlay {
  name: Text,
  during: Span,
  // Where it may go, with the favorite first. These needn't be the same size.
  positions: List<Rect>,
  // The least time that it stays in a position. If it's shown for less than this, it doesn't move.
  min_hold: Ticks = 0,
  is_still: Bool = false,
  // A higher one is placed first. Equals are placed in the order that they're listed.
  priority: Int = 0,
  // If it has a list of cues, it's only on screen during those.
  cues: List<Cue>? = none,
}
  where positions.size > 0,
    if cues is some(all) {
      every i in 1..all.size { all[i - 1].during.end <= all[i].during.start }
    },
    if cues is some(all) {
      every cue in all {
        during.start <= cue.during.start and cue.during.end <= during.end
      }
    },
    if cues is some(all) {
      every cue in all {
        if cue.rects is some(rects) {
          rects.size == positions.size
            and every i in 0..rects.size { rects[i].is_inside(positions[i]) }
        }
      }
    },
    if cues is some(all) {
      every cue in all {
        if cue.pin is some(position) { position < positions.size }
      }
    }

// A stay in one place, or one cue. `position` is an index into the overlay's `positions`, and
// `rect` is what it fills there.
pub data Placement { during: Span, rect: Rect, position: Size }

// One overlay's path, in order. Its only gaps are those between cues. `cost` is for all that it
// covers and all its moves.
pub data Track { placements: List<Placement>, cost: i128 }
  where every i in 1..placements.size { placements[i - 1].during.end <= placements[i].during.start }

internal fn Overlay.times_on_screen(self) -> List<Span> {
  claim are_in_sequence(result)

  cues = @cues else return [@during]
  cues.map(cue => cue.during)
}

// Returns the least time that a stay in one position may last, including any gaps between cues.
pub fn Overlay.shortest_hold(self) -> Int {
  length = if @cues is some(cues) { length_of(cues) } else { @during.length() }
  if @is_still { length } else { min(max(@min_hold, 1), length) }
}

fn length_of(cues: [Cue]) -> Int {
  if cues.is_empty() { 0 } else { cues[cues.size - 1].during.end - cues[0].during.start }
}

internal fn Track.times_on_screen(self) -> List<Span> {
  claim are_in_sequence(result)

  @placements.map(placement => placement.during)
}

// Returns the time from the first placement's start to the last one's end, if there are any.
pub fn Track.during(self) -> Span? {
  claim every placement in @placements {
    result is some(whole)
      and whole.start <= placement.during.start
      and placement.during.end <= whole.end
  }

  claim if result is some(whole) {
    @placements.any(each => each.during.start == whole.start)
      and @placements.any(each => each.during.end == whole.end)
  }

  (first, last) = (try @placements.first(), try @placements.last())
  Span { start: first.during.start, end: last.during.end }
}

// Returns where the overlay is at this tick, or none if it isn't shown then.
pub fn Track.rect_at(self, tick: Tick) -> Rect? {
  claim every placement in @placements {
    if placement.during.has(tick) { result == placement.rect }
  }

  claim result is none or @placements.any(each => each.during.has(tick))

  placement = try @placements.get(@placements.partition_point(each => each.during.end <= tick))
  if placement.during.has(tick) { placement.rect } else { none }
}

// Returns the placements that end after the span starts, and start before it ends.
pub fn Track.placements_during(self, span: Span) -> [Placement] {
  claim every placement in result {
    @placements.has(placement)
      and span.start < placement.during.end
      and placement.during.start < span.end
  }

  claim every placement in @placements {
    if placement.during.overlaps(span) { result.has(placement) }
  }

  prove are_in_sequence(@placements.map(each => each.during))
  later = @placements[@placements.partition_point(each => each.during.end <= span.start)..]
  later[..later.partition_point(each => each.during.start < span.end)]
}
