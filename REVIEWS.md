# Reviews

## 2027-01-09, at 1c6e2d4

I found no wrong plan, and one kind of input that takes minutes where under a second would do.

### Bug: many overlays with a few cues each take minutes
**Input.** Three hours in frames, with four boxes tracked in each frame (1,080,000 regions), and
5,400 labels that each have one cue of 40 frames and 4 positions. No two are ever on screen
together. Each label's `during` is the whole video, as in the README's examples of cues.

```stet
import video/overlays { Cue, MoveCosts, Overlay, Rect, Region, Span, Timeline }

const labels = 5400
const cues_each = 1

fn main() {
  var timeline = Timeline {}, shown = List<Overlay>()
  for t in 0..270_000 {
    for k in 0..4 {
      rect = Rect { x: 450 * k, y: (t / 200 * 37 + 250 * k) % 800, width: 300, height: 300 }
      timeline.regions.push(Region { rect, during: Span { start: t, end: t + 1 } })
    }
  }

  positions = [940, 40, 340, 640].map(y => Rect { x: 360, y, width: 1200, height: 100 })
  for i in 0..labels {
    starts = List.filled_by(cues_each, k => (k * labels + i) * 50)
    cues = starts.map(start => Cue { during: Span { start, end: start + 40 } })
    during = Span { start: 0, end: 270_000 }
    shown.push(Overlay { name: "label {i}", during, positions, cues })
  }

  began = Clock.monotonic()
  plan = overlays.plan(timeline, shown, MoveCosts { mid_scene: 1000, at_scene_change: 100 })
  Console.print("{plan.covers.size} covers took {Clock.monotonic() - began}")
}
```

**The right answer** is this plan in a second or two. The README gives under 2 s for a million
regions and 5,400 overlays, and this is none of the three things that it says take far longer.

**What it did.** Every row has the same regions, and the same 5,400 times on screen.

| Overlays | Cues each | Each one's `during` | Time |
|-|-|-|-|
| 5,400 | 1 | the whole video | **211 to 233 s** |
| 5,400 | 1 | just its cue | 0.27 s, for the same plan |
| 1,800 | 3 | its first cue to its last | **77 s** |
| 540 | 10 | its first cue to its last | **36 s** |
| 1 | 5,400 | its first cue to its last | 0.20 s |

So a shorter `during` is no way out for a label that comes back later, such as a name strap or a
product tag.

### For the owner to decide
The README or the notes name each of these gaps, so I don't count them as bugs. I saw each one. LOW,
HIGH, the move costs and the three cues are as in the ticket about pins, and there are no regions.
- **One pin can make the whole call fail, over an overlay that's far from it.** The captions are
  followed by a strap that may only be HIGH, during 20–30. That's planned, until the cue 0–10 is
  pinned to HIGH. Then the other cues follow it, and the strap is refused at tick 20, with nothing
  to say that a pin led to it. Pinning the last cue to LOW too gives a plan.
- **A pin is refused for an earlier overlay that could move for nothing.** An inset during 0–30, with
  positions HIGH and LOW, is listed first, and the second cue is pinned to HIGH. The call fails at
  tick 10, though the inset would cost 0 in LOW. Ties do this without pins too: an overlay with LOW
  and HIGH shuts out a later one that may only be LOW, and with HIGH and LOW it doesn't.
- **Pins that `min_hold` or `is_still` forbids fail the whole call,** as with LOW, HIGH, LOW and a
  `min_hold` of 11. This is the open question in NOTES.md.

### What I tried
All through a separate program that added the package.
- 20,000 small random calls against a new model, written from the spec and the tickets, that tries
  every path. They had cues, pins, many ties, equal and empty positions, and in 5,000 of them,
  values at the ends of the ranges. Every plan, cost, cover and refusal agreed.
- 15,546 plans with some or all cues pinned where they already were, and the scene changes shuffled.
  None changed.
- 40,000 small calls on very fine clocks, with a `min_hold` from 0 up. Each took under a millisecond.
- Three hours of captions in frames and in microseconds, with no pins, every cue pinned, pins that
  conflict, and an inset planned after them. Each took under 0.3 s. Two tracks with a cue for every
  frame took under 3 s.
- Editing a built overlay to break its limits, by a bad pin, by dropping a position or by shortening
  its time. Each edit panicked, as the README says. That program released in 21 s.
