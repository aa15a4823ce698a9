# Reviews

## 2027-01-09, at 1c6e2d4

I found no wrong plan, and one kind of input that takes minutes where under a second would do.

### Bug: many overlays with a few cues each take minutes
**Input.** Three hours in frames, with four boxes tracked in each frame (1,080,000 regions), and
5,400 labels that each have one cue of 40 frames and 4 positions. No two are ever on screen
together. Each label's `during` is the whole video, as in the README's examples of cues.

```stet
import video/overlays { Cue, MoveCosts, Overlay, Rect, Region, Span, Timeline }

const labels = 5400
const cues_each = 1

fn main() {
  var timeline = Timeline {}, shown = List<Overlay>()
  for t in 0..270_000 {
    for k in 0..4 {
      rect = Rect { x: 450 * k, y: (t / 200 * 37 + 250 * k) % 800, width: 300, height: 300 }
      timeline.regions.push(Region { rect, during: Span { start: t, end: t + 1 } })
    }
  }

  positions = [940, 40, 340, 640].map(y => Rect { x: 360, y, width: 1200, height: 100 })
  for i in 0..labels {
    starts = List.filled_by(cues_each, k => (k * labels + i) * 50)
    cues = starts.map(start => Cue { during: Span { start, end: start + 40 } })
    during = Span { start: 0, end: 270_000 }
    shown.push(Overlay { name: "label {i}", during, positions, cues })
  }

  began = Clock.monotonic()
  plan = overlays.plan(timeline, shown, MoveCosts { mid_scene: 1000, at_scene_change: 100 })
  Console.print("{plan.covers.size} covers took {Clock.monotonic() - began}")
}
```

**The right answer** is this plan in a second or two. The README gives under 2 s for a million
regions and 5,400 overlays, and this is none of the three things that it says take far longer.

**What it did.** Every row has the same regions, and the same 5,400 times on screen.

| Overlays | Cues each | Each one's `during` | Time |
|-|-|-|-|
| 5,400 | 1 | the whole video | **211 to 233 s** |
| 5,400 | 1 | just its cue | 0.27 s, for the same plan |
| 1,800 | 3 | its first cue to its last | **77 s** |
| 540 | 10 | its first cue to its last | **36 s** |
| 1 | 5,400 | its first cue to its last | 0.20 s |

So a shorter `during` is no way out for a label that comes back later, such as a name strap or a
product tag.

### For the owner to decide
The README or the notes name each of these gaps, so I don't count them as bugs. I saw each one. LOW,
HIGH, the move costs and the three cues are as in the ticket about pins, and there are no regions.
- **One pin can make the whole call fail, over an overlay that's far from it.** The captions are
  followed by a strap that may only be HIGH, during 20–30. That's planned, until the cue 0–10 is
  pinned to HIGH. Then the other cues follow it, and the strap is refused at tick 20, with nothing
  to say that a pin led to it. Pinning the last cue to LOW too gives a plan.
- **A pin is refused for an earlier overlay that could move for nothing.** An inset during 0–30, with
  positions HIGH and LOW, is listed first, and the second cue is pinned to HIGH. The call fails at
  tick 10, though the inset would cost 0 in LOW. Ties do this without pins too: an overlay with LOW
  and HIGH shuts out a later one that may only be LOW, and with HIGH and LOW it doesn't.
- **Pins that `min_hold` or `is_still` forbids fail the whole call,** as with LOW, HIGH, LOW and a
  `min_hold` of 11. This is the open question in NOTES.md.

### What I tried
All through a separate program that added the package.
- 20,000 small random calls against a new model, written from the spec and the tickets, that tries
  every path. They had cues, pins, many ties, equal and empty positions, and in 5,000 of them,
  values at the ends of the ranges. Every plan, cost, cover and refusal agreed.
- 15,546 plans with some or all cues pinned where they already were, and the scene changes shuffled.
  None changed.
- 40,000 small calls on very fine clocks, with a `min_hold` from 0 up. Each took under a millisecond.
- Three hours of captions in frames and in microseconds, with no pins, every cue pinned, pins that
  conflict, and an inset planned after them. Each took under 0.3 s. Two tracks with a cue for every
  frame took under 3 s.
- Editing a built overlay to break its limits, by a bad pin, by dropping a position or by shortening
  its time. Each edit panicked, as the README says. That program released in 21 s.

## 2027-01-09, at c239a7b

I found no wrong plan either. I found three more kinds of input that take about a minute or more
where seconds would do. Each is far larger than 3,000 captions, and each was seen in a released
program that added the package. The bug above is still open, and these are separate from it.

### Bug 1: several tracks with very many cues take minutes together, even if they can't meet
**Input.** Eight readouts, each with a cue for every frame of three hours and its own row of 25
positions. There are no regions, and no track can ever be in another's way.

```stet
import video/overlays { Cue, MoveCosts, Overlay, Rect, Span, Timeline }

fn main() {
  during = Span { start: 0, end: 270_000 }
  cues = List.filled_by(270_000, t => Cue { during: Span { start: t, end: t + 1 } })
  shown = List.filled_by(8, row => Overlay {
    name: "readout {row}",
    during,
    positions: List.filled_by(25, k => Rect { x: k * 70, y: row * 50, width: 70, height: 50 }),
    cues,
  })

  began = Clock.monotonic()
  plan = overlays.plan(Timeline {}, shown, MoveCosts { mid_scene: 1000, at_scene_change: 100 })
  Console.print("{plan.tracks.size} tracks took {Clock.monotonic() - began}")
}
```

**The right answer** is this plan in a few seconds, since a call for each track gives the same
tracks in that time. It's none of the README's three slow cases.

**What it did.**

| Tracks | Cues each | Positions | A call for each | One call |
|-|-|-|-|-|
| 8 | 270,000 | 25 | 2.8 s | **169 s** |
| 4 | 270,000 | 25 | 1.4 s | **44 s** |
| 8 | 270,000 | 4 | 0.5 s | **27 s** |
| 8 | 27,000 | 25 | 0.3 s | 3.8 s |

With 25 positions that they all share, and a tracked face to dodge, eight tracks took 157 s.

### Bug 2: a few long regions among many brief ones slow every overlay, though none is near them
**Input.** Three hours with four boxes tracked in each frame, and an overlay for each spoken word.
There's also a new mark on a board every 30 frames, which stays to the end. No position touches one.

```stet
import video/overlays { MoveCosts, Overlay, Rect, Region, Span, Timeline }

const marks = 9000

fn main() {
  var timeline = Timeline {}, shown = List<Overlay>()
  for t in 0..270_000 {
    for k in 0..4 {
      rect = Rect { x: 450 * k, y: (t / 200 * 37 + 250 * k) % 800, width: 300, height: 300 }
      timeline.regions.push(Region { rect, during: Span { start: t, end: t + 1 } })
    }
  }

  for i in 0..marks {
    during = Span { start: i * 270_000 / marks, end: 270_000 }
    timeline.regions.push(Region { rect: Rect { x: 0, y: 0, width: 9, height: 9 }, during })
  }

  positions = [940, 40, 500].map(y => Rect { x: 360, y, width: 1200, height: 100 })
  for start in 0..270_000 by 10 {
    shown.push(Overlay { name: "word", during: Span { start, end: start + 10 }, positions })
  }

  began = Clock.monotonic()
  plan = overlays.plan(timeline, shown, MoveCosts { mid_scene: 1000, at_scene_change: 100 })
  Console.print("a cost of {plan.tracks.sum(t => t.cost)} took {Clock.monotonic() - began}")
}
```

**The right answer** is this plan in a few seconds. It resembles the README's third slow case, but
that one is about cues, and grows with the pairs that share some time. This doesn't: starting every
mark at 0 doubles the pairs, and is nine times *faster*.

**What it did.** The cost was 141,200 in every row.

| Marks | Overlays | Time |
|-|-|-|
| none | 27,000 | 0.26 s |
| 9,000 | 27,000 | **53 s** |
| 9,000, all starting at 0 | 27,000 | 6.1 s |
| 1,000 | 27,000 | 9.6 s |
| 9,000 | 5,400 of 50 frames | 10 s |

### Bug 3: pinning the cues of a built overlay in place takes minutes on a very long track
**Input.** An overlay with three positions, whose cues each have `rects`, and then
`if edit captions.cues is some(all) { for edit cue in all { cue.pin = 1 } }`.

**The right answer** is the pinned overlay at once. The README only says to set `pin`, and building
an equal overlay with `Overlay { ..captions, cues: … }` took 0.04 s for 270,000 cues.

**What it did.** It took 0.03 s for 3,000 cues, 4 s for 27,000 and **413 s** for 270,000. Pushing
30,000 cues into a built overlay took 2.3 s. Building the list first avoids both.

### For the owner to decide
I saw each of these, and don't count them as bugs.
- **"5 s or more" can be 15 s and 3.3 GB.** That's the README's 3,000 captions, with 270,000 regions
  of 600 by 600 that last to the end. The plan has 53 million `covers`, and a caller who only wants
  the tracks can't leave them out. The README gives no memory for that case.
- **A wrapper can't export the package's types to Python.** `stet release --lib python` refuses an
  `export fn` that takes a `Timeline`, saying that it "isn't pub, or is in a private module". The
  same wrapper releases for JavaScript and Wasm, and for Python if it only passes JSON text.

### What I tried
- 20,000 random calls too large for a model that tries every path, with up to 600 regions and 2,000
  ticks, and many ties. Each was run again with a cue for every tick, on a clock 40,000 times finer,
  on one 2^49 times finer that starts at the first tick, and with the overlays reversed, the regions
  shuffled and each scene change given twice. Stays, costs, covered times and refusals all agreed.
- 3,000 calls read from JSON, with cues, pins and ticks out to -2^61. Native code, JavaScript and
  Wasm gave the same bytes. Nine requests that each break a limit were refused, with no panic.
- The README's slow case of a fine clock, with 1,785 one-hour videos in microseconds. In each, a box
  swings, sweeps or jumps, at a rhythm on or off `min_hold`. None took over 0.2 s.
- New kinds of importer: a server, a web page and another package. Each released, in under 45 s, and
  `stet prove deps` passed.
