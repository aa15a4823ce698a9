// Finds when something important stays covered.

import ./geometry { Span, Tick }
import ./overlay { Track }
import ./rules { hides, hides_anything, includes, is_in_order_with_gaps, placement_hides }
import ./span_index { SpanIndex }
import ./spans
import ./timeline { Region }

// An unbroken time for which an overlay hides some of a region. Both are given by index.
pub data Cover { overlay: Size, region: Size, during: Span }

pub spec fn is_reported(covers: [Cover], tick: Int) -> Bool {
  any cover in covers { cover.during.has(tick) }
}

// One of the covers is by this overlay, of this region, at this tick.
pub spec fn is_listed(covers: [Cover], overlay: Int, region: Int, tick: Int) -> Bool {
  any cover in covers {
    cover.overlay == overlay and cover.region == region and cover.during.has(tick)
  }
}

// The covers say just which overlay hides which region at each tick.
pub spec fn are_exact(covers: [Cover], tracks: [Track], regions: [Region]) -> Bool {
  every overlay: Size, region: Size, tick: Tick {
    is_listed(covers, overlay, region, tick)
      == (overlay < tracks.size
        and region < regions.size
        and hides(tracks[overlay], regions[region], tick))
  }
}

// Returns all that the tracks cover, in order of start, and then of overlay and of region.
pub fn find_covers(tracks: [Track], regions: [Region], region_times: SpanIndex) -> List<Cover> {
  proved require region_times.spans == regions.map(region => region.during)
  claim every tick: Tick {
    is_reported(result, tick) == hides_anything(tracks, regions, tick)
  }

  claim are_exact(result, tracks, regions)

  var covers = List<Cover>()
  for overlay, track in tracks {
    invariant are_exact(covers, tracks[..overlay], regions)

    covers.append(covers_by(overlay, track, regions, region_times))
  }

  covers.sort_by(cover => (cover.during.start, cover.overlay, cover.region))
  covers
}

fn covers_by(
  overlay: Size,
  track: Track,
  regions: [Region],
  region_times: SpanIndex,
) -> List<Cover> {
  proved require region_times.spans == regions.map(region => region.during)
  claim every tick: Tick {
    is_reported(result, tick) == any region in regions { hides(track, region, tick) }
  }

  claim every cover in result { cover.overlay == overlay }
  claim every region: Size, tick: Tick {
    is_listed(result, overlay, region, tick)
      == (region < regions.size and hides(track, regions[region], tick))
  }

  shown = track.during() else return []
  nearby = region_times.overlapping(shown)
  var covers = List<Cover>()
  for at, region in nearby {
    invariant every tick: Tick {
      is_reported(covers, tick) == any done in nearby[..at] { hides(track, regions[done], tick) }
    }

    invariant every each: Size, tick: Tick {
      is_listed(covers, overlay, each, tick)
        == (nearby[..at].has(each) and hides(track, regions[each], tick))
    }

    covers.append(hidden_spans(track, regions[region])
      .map(during => Cover { overlay, region, during }))
  }

  covers
}

// Returns the times when a track hides some of a region that has any weight.
fn hidden_spans(track: Track, region: Region) -> List<Span> {
  claim every tick: Tick { includes(result, tick) == hides(track, region, tick) }

  placements = track.placements_during(region.during)
  var hidden = List<Span>()
  for at, placement in placements {
    invariant every tick: Tick {
      includes(hidden, tick) == any done in placements[..at] { placement_hides(done, region, tick) }
    }

    both = placement.during.intersection(region.during) else continue
    if region.cost_per_tick(placement.rect) > 0 { spans.add(edit hidden, both) }
  }

  hidden
}

// Returns the times when anything is covered, in order and with a gap between each and the next.
pub fn covered_spans(covers: [Cover]) -> List<Span> {
  claim every tick: Tick { includes(result, tick) == is_reported(covers, tick) }
  claim is_in_order_with_gaps(result)

  spans.union(covers.map(cover => cover.during))
}
