// Finds when something important stays covered.

import ./geometry { Span, Tick }
import ./overlay { Track }
import ./rules { has_no_empty_span, hides, includes, is_in_order_with_gaps, placement_hides }
import ./span_index { SpanIndex }
import ./spans
import ./timeline { Region }

// An unbroken time for which an overlay hides some of a region. Both are given by index.
pub data Cover { overlay: Size, region: Size, during: Span }

pub spec fn is_reported(covers: [Cover], tick: Int) -> Bool {
  any cover in covers { cover.during.has(tick) }
}

// One of the covers is by this overlay, of this region, at this tick.
pub spec fn is_listed(covers: [Cover], overlay: Int, region: Int, tick: Int) -> Bool {
  any cover in covers {
    cover.overlay == overlay and cover.region == region and cover.during.has(tick)
  }
}

// The covers say just which overlay hides which region at each tick.
pub spec fn are_exact(covers: [Cover], tracks: [Track], regions: [Region]) -> Bool {
  every overlay: Size, region: Size, tick: Tick {
    is_listed(covers, overlay, region, tick)
      == (overlay < tracks.size
        and region < regions.size
        and hides(tracks[overlay], regions[region], tick))
  }
}

pub spec fn are_in_order(covers: [Cover]) -> Bool {
  every j in 0..covers.size {
    every i in 0..j {
      (a, b) = (covers[i], covers[j])
      (a.during.start, a.overlay, a.region) <= (b.during.start, b.overlay, b.region)
    }
  }
}

// None is empty, and there's a gap between any two that have the same overlay and region.
pub spec fn are_joined(covers: [Cover]) -> Bool {
  (every cover in covers { cover.during.start < cover.during.end }) and every j in 0..covers.size {
    every i in 0..j { are_separate(covers[i], covers[j]) }
  }
}

spec fn are_separate(a: Cover, b: Cover) -> Bool {
  a.overlay != b.overlay
    or a.region != b.region
    or a.during.end < b.during.start
    or b.during.end < a.during.start
}

// Returns all that the tracks cover, in order of start, and then of overlay and of region.
pub fn find_covers(tracks: [Track], regions: [Region], region_times: SpanIndex) -> List<Cover> {
  proved require region_times.spans == regions.map(region => region.during)
  claim are_exact(result, tracks, regions)
  claim are_in_order(result) and are_joined(result)

  var covers = List<Cover>()
  for overlay, track in tracks {
    invariant are_exact(covers, tracks[..overlay], regions)

    // The next overlay's covers never need joining to these.
    invariant every cover in covers { cover.overlay < overlay }

    covers.append(covers_by(overlay, track, regions, region_times))
  }

  covers.sort_by(cover => (cover.during.start, cover.overlay, cover.region))
  covers
}

fn covers_by(
  overlay: Size,
  track: Track,
  regions: [Region],
  region_times: SpanIndex,
) -> List<Cover> {
  proved require region_times.spans == regions.map(region => region.during)
  claim every cover in result { cover.overlay == overlay }
  claim are_joined(result)
  claim every region: Size, tick: Tick {
    is_listed(result, overlay, region, tick)
      == (region < regions.size and hides(track, regions[region], tick))
  }

  nearby = region_times.overlapping(track.times_on_screen())
  prove every region: Size, tick: Tick {
    if region < regions.size and hides(track, regions[region], tick) { nearby.has(region) }
  }

  var covers = List<Cover>()
  for at, region in nearby {
    // The covers so far are those of the regions that are done.
    invariant every each: Size, tick: Tick {
      is_listed(covers, overlay, each, tick)
        == (nearby[..at].has(each) and hides(track, regions[each], tick))
    }

    // Each region comes once, so its covers never need joining to earlier ones.
    invariant are_joined(covers)
    invariant every cover in covers { nearby[..at].has(cover.region) }

    // The index gives no region twice.
    prove not nearby[..at].has(region)
    covers.append(hidden_spans(track, regions[region])
      .map(during => Cover { overlay, region, during }))
  }

  covers
}

// Returns the times when a track hides some of a region that has any weight.
fn hidden_spans(track: Track, region: Region) -> List<Span> {
  claim every tick: Tick { includes(result, tick) == hides(track, region, tick) }
  claim is_in_order_with_gaps(result) and has_no_empty_span(result)

  placements = track.placements_during(region.during)
  var hidden = List<Span>()
  for at, placement in placements {
    invariant every tick: Tick {
      includes(hidden, tick) == any done in placements[..at] { placement_hides(done, region, tick) }
    }

    both = placement.during.intersection(region.during) else continue
    if region.weight > 0 and region.rect.overlaps(placement.rect) { hidden.push(both) }
  }

  spans.union(hidden)
}

// Returns the times when anything is covered, in order and with a gap between each and the next.
pub fn covered_spans(covers: [Cover]) -> List<Span> {
  claim every tick: Tick { includes(result, tick) == is_reported(covers, tick) }
  claim is_in_order_with_gaps(result)
  claim if are_joined(covers) { has_no_empty_span(result) }

  spans.union(covers.map(cover => cover.during))
}
