// Checks on random videos that planning only takes time for what's on screen together.

import overlays { Cue, Overlay, Rect, Region, Span }
import random { Rng }
import ./support/timing { check_time }
import ./support/videos { frames, rows, time_one_by_one, time_to_plan, whole_video }

fn random_span(edit rng: Rng, longest: Int) -> Span {
  start = rng.below(frames)
  Span { start, end: min(start + 1 + rng.below(longest), frames) }
}

fn random_regions(edit rng: Rng, count: Int, longest: Int) -> List<Region> {
  var regions = List<Region>()
  for _ in 0..count {
    rect = Rect { x: rng.below(1800), y: rng.below(1000), width: 20, height: 20 }
    regions.push(Region { rect, during: random_span(edit rng, longest) })
  }

  regions
}

// Regions take no longer together than each kind does alone, whatever their lengths.
fn check_mixed_regions(edit rng: Rng) {
  shown = List.filled_by(frames / 50, i => Overlay {
    name: "strap",
    during: Span { start: 50 * i, end: 50 * i + 5 },
    positions: rows([940, 40]),
  })

  brief = random_regions(edit rng, 300_000 + rng.below(300_000), 4)
  longer = random_regions(edit rng, 3000 + rng.below(3000), 1000)
  lasting = random_regions(edit rng, 300 + rng.below(300), frames)
  check_time(
    "Mixing brief and long regions",
    () => time_to_plan(brief + longer + lasting, shown),
    () => (time_to_plan(brief, shown) + time_to_plan(longer, shown) + time_to_plan(lasting, shown))
      * 2,
  )
}

// Cues of up to `longest` frames, from the start of the video to `end`, with gaps of up to `gap`.
fn random_cues(edit rng: Rng, longest: Int, gap: Int, end: Int) -> List<Cue> {
  var cues = List<Cue>(), start = 0
  while start + longest <= end {
    during = Span { start, end: start + 1 + rng.below(longest) }
    cues.push(Cue { during })
    start = during.end + rng.below(gap + 1)
  }

  cues
}

// It always has room, since no other overlay may take its last position.
fn label(during: Span, take cues: List<Cue>) -> Overlay {
  Overlay { name: "label", during, positions: rows([940, 40, 340, 640]), cues }
}

// Neither the regions nor the earlier overlays in a label's gaps slow it. So cues that are dealt
// out among labels take no longer than with a brief overlay for each.
fn check_gaps(edit rng: Rng, labels: Int) {
  regions = random_regions(edit rng, 300_000, 4)
  earlier: List<Overlay> = [
    Overlay {
      name: "ticker",
      during: whole_video,
      positions: rows([940, 40]),
      cues: random_cues(edit rng, 10, 2, frames),
    },
    Overlay { name: "inset", during: whole_video, positions: rows([940, 40, 340]) },
  ]

  cues = random_cues(edit rng, 40, 40, frames)
  var dealt = List.filled(labels, List<Cue>())
  for cue in cues { dealt[rng.below(labels)].push(cue) }

  brief = earlier + cues.map(cue => label(cue.during, [cue]))
  returning = earlier + dealt.map(own => label(whole_video, own))
  check_time(
    "Dealing cues among {labels} labels",
    () => time_to_plan(regions, returning),
    () => time_to_plan(regions, brief) * 3,
  )
}

// Tracks that share their time but can't meet take little longer together than alone, however many
// positions they have.
fn check_tracks_apart(edit rng: Rng, tracks: Int) {
  var shown = List<Overlay>()
  for row in 0..tracks {
    positions = List.filled_by(10 + rng.below(30), k => Rect {
      x: 40 * k,
      y: 50 * row,
      width: 60,
      height: 50,
    })

    cues = random_cues(edit rng, 1 + rng.below(4), rng.below(3), frames / 10)
    shown.push(Overlay { name: "readout", during: whole_video, positions, cues })
  }

  check_time(
    "Planning {tracks} tracks together",
    () => time_to_plan([], shown),
    () => time_one_by_one(shown) * 3,
  )
}

fn main() {
  var rng = random.new(1)
  for _ in 0..3 { check_mixed_regions(edit rng) }
  for labels in [30, 300, 3000] { check_gaps(edit rng, labels) }
  for tracks in [4, 10, 16] { check_tracks_apart(edit rng, tracks) }
}
