# overlays

This Stet package plans where captions, logos and inset pictures sit throughout a video. A caption
that hides a slide's key figure is bad, and one that hops around is worse. So the package weighs
what each overlay would cover against the cost of moving it.

You tell it which parts of the picture are important and when, where the scenes change, and which
positions each overlay may take. It takes the overlays in priority order, and gives each the
cheapest whole path that stays clear of those before it. You get back where to draw each overlay at
each time, and the times when something important stays covered.

## Planning a video

Add the package to your project with `stet add PATH video/overlays`, where PATH is this folder. Your
first release proves some of the package's claims again, which took 20 to 50 s on four cores.

In this program, a title is at the top of the screen early on, and a figure is at the bottom later.
The captions start at the bottom, and move to the top when the scene changes.

```stet
import video/overlays { MoveCosts, Overlay, Rect, Region, Span, Timeline }

fn main() {
  bottom = Rect { x: 290, y: 620, width: 700, height: 80 }
  top = Rect { ..bottom, y: 20 }
  title = Rect { x: 340, y: 30, width: 600, height: 60 }
  figure = Rect { x: 400, y: 630, width: 300, height: 60 }

  // Times are in frames here.
  timeline = Timeline {
    regions: [
      Region { rect: title, during: Span { start: 0, end: 200 } },
      Region { rect: figure, during: Span { start: 300, end: 500 }, weight: 500 },
    ],
    scene_changes: [250],
  }

  captions = Overlay {
    name: "captions",
    during: Span { start: 0, end: 500 },
    positions: [bottom, top],
    min_hold: 50,
  }

  plan = overlays.plan(timeline, [captions], MoveCosts { mid_scene: 5000, at_scene_change: 500 })
  for placement in plan.tracks[0].placements {
    Console.print("y = {placement.rect.y} from {placement.during.start} to {placement.during.end}")
  }

  Console.print("{plan.covered.size} times with something covered")
}
```
```text
y = 620 from 0 to 250
y = 20 from 250 to 500
0 times with something covered
```

[demo/main.stet](demo/main.stet) is a longer program to start from, with three overlays.

### What goes in

`plan` takes a `Timeline`, a list of `Overlay`s and the `MoveCosts`. Time is in whole *ticks*, of
any unit that you like. Use frames if moves have to land on frames. A `Span` of time leaves out its
`end`, and rectangles that only touch don't overlap.

| Field | Meaning |
|-|-|
| `Timeline.regions` | Each `Region` says that a `rect` of the picture is important `during` some span. |
| `Region.weight` | This is what hiding all of the region for one tick costs, and it's 100 by default. Hiding part of its area costs that share, rounded up. Regions add up, and one of weight 0 is ignored. |
| `Timeline.scene_changes` | These are the first ticks of the new scenes. |
| `MoveCosts` | A move costs `at_scene_change` if a scene changes then, and otherwise `mid_scene`. An overlay only moves if that saves more than it costs, or to get out of an earlier overlay's way, or to keep a pin. |
| `Overlay.name` | A refusal calls the overlay by this name. |
| `Overlay.during` | The overlay is shown for all of this span, unless it has [cues](#a-track-of-captions). |
| `Overlay.positions` | These are the rectangles that it may fill, with the favorite first. Their order only settles ties. |
| `Overlay.min_hold` | It stays in each position for at least this long, the first and last included. If it's shown for less than that, it just keeps one position. The default is 0. |
| `Overlay.is_still` | If this is true, it keeps one position. The default is false. |
| `Overlay.priority` | A higher one is placed first, and equals go in the order that they're listed. The default is 0. |

Building a value outside the [limits](#limits) panics, so check outside data first.

### What comes out

| Field | Meaning |
|-|-|
| `Plan.tracks` | There's a `Track` for each overlay, in the order that you gave them. |
| `Track.placements` | Each `Placement` says which `rect` the overlay fills `during` some span. Its `position` is an index into the overlay's `positions`, counting from 0. |
| `Track.cost` | This is what the overlay pays for all that it covers and for all its moves. |
| `Track.rect_at(tick)` | This says where to draw the overlay, or gives none if it's off screen. |
| `Plan.covered` | These are the spans in which something important stays covered. |
| `Plan.covers` | Each `Cover` says which `overlay` covers which `region`, both by index, and `during` what span. |

### When there's no room

If every path for some overlay runs into an earlier one, the whole call fails with `NoRoom`. No
overlay is dropped or shortened, and the earlier ones aren't moved to make room. `NoRoom` names the
`overlay` and its `blocker`, and `at` is a tick at which they meet, on the path that collides for
the least time.

To make room, permit more positions, or raise that overlay's priority. Still overlays are the
easiest to shut out, so it usually helps to place them first.

## A track of captions

Give an overlay a list of `cues`, and it's only on screen during those. It moves between cues and
never within one. In its gaps it covers nothing and pays nothing, and other overlays can use its
place.

```stet
import video/overlays { Cue, MoveCosts, Overlay, Rect, Region, Span, Timeline }

fn main() {
  bottom = Rect { x: 290, y: 620, width: 700, height: 80 }
  top = Rect { ..bottom, y: 20 }
  title = Rect { x: 340, y: 30, width: 600, height: 60 }
  figure = Rect { x: 400, y: 630, width: 300, height: 60 }

  timeline = Timeline {
    regions: [
      Region { rect: title, during: Span { start: 0, end: 200 } },
      Region { rect: figure, during: Span { start: 300, end: 500 }, weight: 500 },
    ],
    scene_changes: [250],
  }

  // A cue of one line only fills half of each position.
  one_line: List<Rect> = [Rect { ..bottom, y: 660, height: 40 }, Rect { ..top, height: 40 }]
  captions = Overlay {
    name: "captions",
    during: Span { start: 0, end: 500 },
    positions: [bottom, top],
    min_hold: 125,
    cues: [
      Cue { during: Span { start: 10, end: 120 } },
      Cue { during: Span { start: 120, end: 230 }, rects: one_line },
      Cue { during: Span { start: 270, end: 380 } },
      Cue { during: Span { start: 400, end: 480 }, rects: one_line },
    ],
  }

  plan = overlays.plan(timeline, [captions], MoveCosts { mid_scene: 5000, at_scene_change: 500 })
  for placement in plan.tracks[0].placements {
    (rect, during) = (placement.rect, placement.during)
    Console.print("{rect.height} high at y = {rect.y} from {during.start} to {during.end}")
  }

  Console.print("the track costs {plan.tracks[0].cost}")
}
```
```text
80 high at y = 620 from 10 to 120
40 high at y = 660 from 120 to 230
80 high at y = 20 from 270 to 380
40 high at y = 20 from 400 to 480
the track costs 500
```

- The track has one placement for each cue, in order. With an empty list of cues, the overlay is
  never on screen.
- A cue fills its whole position, unless it has `rects`. Those say what it fills in each of the
  overlay's positions, in the same order.
- A cue in a different position from the one before is a move, however long the gap. A change of
  size alone isn't. The move has the scene-change price if a scene changes anywhere from the earlier
  cue's end to this cue's start, both included.
- `min_hold` applies to each *stay*, which is a run of cues in one position. A stay lasts from its
  first cue's start until the next stay begins, gaps included, and the last one ends with the last
  cue.

### Pinning a cue

To choose a cue's position yourself, set its `pin` to that position's index in the overlay's
`positions`, counting from 0.

```stet
import video/overlays { Cue, MoveCosts, Overlay, Rect, Region, Span, Timeline }

fn main() {
  bottom = Rect { x: 290, y: 620, width: 700, height: 80 }
  top = Rect { ..bottom, y: 20 }
  title = Rect { x: 340, y: 30, width: 600, height: 60 }
  timeline = Timeline { regions: [Region { rect: title, during: Span { start: 0, end: 200 } }] }

  captions = Overlay {
    name: "captions",
    during: Span { start: 0, end: 300 },
    positions: [bottom, top],
    cues: [
      Cue { during: Span { start: 0, end: 100 } },
      Cue { during: Span { start: 100, end: 200 }, pin: 1 },
      Cue { during: Span { start: 200, end: 300 } },
    ],
  }

  plan = overlays.plan(timeline, [captions], MoveCosts { mid_scene: 5000, at_scene_change: 500 })
  for placement in plan.tracks[0].placements {
    Console.print("y = {placement.rect.y} from {placement.during.start} to {placement.during.end}")
  }

  for span in plan.covered { Console.print("covered from {span.start} to {span.end}") }
}
```
```text
y = 620 from 0 to 100
y = 20 from 100 to 200
y = 20 from 200 to 300
covered from 100 to 200
```

- Pin as many cues as you like. The others take the cheapest path that keeps the pins.
- A pin costs nothing itself. Moves to and from the cue have the usual prices, and what it covers is
  paid for and reported.
- A pin doesn't overrule `min_hold`, `is_still` or an earlier overlay. If it can't be kept along
  with those, `plan` fails with `NoRoom`.
- If the pins need a move that `min_hold` or `is_still` forbids, the overlay is its own `blocker`.
  Then `at` is the start of a pinned cue to look at, which is out of place on a path that breaks the
  fewest pins.

## What's proved, and what's only tested

Stet's compiler proves the claims on `plan` for every input that the types allow. They're in
[overlays.stet](overlays.stet), and [planner/rules.stet](planner/rules.stet) has the exact terms.

These are proved of every plan that's returned:
- No two overlays overlap.
- An overlay without cues is shown for all of its time and no more, and only in its permitted
  positions.
- An overlay with cues has one placement for each, in order, with the cue's time. It fills a
  permitted position, or the cue's rectangle for one, which lies inside it. `rect_at` gives one
  rectangle throughout each cue, and none at any other time.
- A pinned cue takes the position that it's pinned to, and `rect_at` gives its rectangle there.
- If an overlay moves, each of its stays in one position lasts at least its minimum time. Gaps
  between cues count toward that, so it may be seen there for less.
- A still overlay never moves.
- Each path is the cheapest of all that keep the pins and stay clear of the overlays before it, and
  none that's as cheap has fewer moves. Those before it are the ones with a higher priority, and the
  equals that are listed earlier.
- Each track reports its true cost.
- `covered` has exactly the ticks at which an overlay is over a region that has some weight, and
  `covers` says exactly which overlay is over which region at each tick. Both are in order, with
  their spans joined and none empty.

These are proved of refusals:
- An overlay is only refused if those before it, each on a cheapest path, leave it no path that
  keeps its pins.
- If `NoRoom` blames another overlay, that's an earlier one. The two meet at the tick that it gives,
  on a path that keeps the pins and collides for the least time.
- If `NoRoom` blames the overlay itself, no path would keep all its pins, even on an empty screen.
  The tick is the start of a cue whose pin is broken, on a path that breaks the fewest pins.
- A call is never refused if each overlay has a position to itself, and none of its cues is pinned
  anywhere else. It has one to itself if no earlier overlay that shares any of its `during` has a
  position that overlaps it.

It's also proved that `plan` never panics or runs forever.

The proofs leave some things out:
- They don't cover running out of memory, or how long a call takes, and they rely on the claims of
  Stet's standard library.
- They don't say which path wins if several tie on cost and on moves. That choice can decide where a
  later overlay goes, and whether it has room.
- A refusal doesn't mean that the overlays can't all fit. Earlier ones never make way for a later
  one or its pins, even where that would cost them nothing.

The limits on the types are checked at run time, as you build or edit each value.

The rest is only tested:
- Tests check how ties are settled. They compare whole plans with two slow models on over 13,000
  random timelines, some with cues, pins, dozens of positions or hundreds of overlays. One model
  tries every possible path.
- They check that pinning a cue to where the plan already has it changes nothing, which rests on
  ties.
- They check which blocker and tick a refusal names if its path meets several, and the wording of
  its message.
- Scripts in test/ check speed. They compare the times of calls that should be about as quick as
  each other, on fixed and on random videos.
- Scripts also check that a program which imports the package can be released, even one that says
  `must not panic`. They release five, including the four examples on this page.

## Limits

The types enforce these limits. Building a value that breaks one panics, and so does editing a value
until it breaks one.
- A span can't end before it starts, and ticks are within ±2^61.
- Lengths, weights and costs can't be negative. Coordinates and sizes are within ±2^31, and weights
  go up to 2^32.
- A timeline has at most 500 million regions.
- A move can't cost more at a scene change than elsewhere.
- An overlay needs at least one position.
- A cue can't be empty or reach outside its overlay's time. Cues come in order, and may touch but
  not overlap.
- A cue with `rects` needs one for each position, lying inside that position.
- A pin has to name one of the overlay's positions.

## Speed

The search is exact, and jumps from one change to the next. Three hours of video in microseconds,
with a million regions and 5,400 overlays of 3 to 25 positions, takes under 2 s and about 270 MB
([test/long_video.stet](test/long_video.stet)). Three hours of captions, with 3,000 cues, 4
positions and 270,000 regions, takes about 0.15 s and 50 MB, in frames or in microseconds, with or
without pins ([test/long_captions.stet](test/long_captions.stet)).

An overlay only takes time for what's on screen along with it, and not for its gaps or the rest of
its `during`. Among a million regions, 5,400 cues take about 0.1 s, however they're shared among
labels ([test/returning_labels.stet](test/returning_labels.stet)). A track with 25 positions and a
cue for each of 270,000 frames takes about 0.5 s. Eight of them take 3.5 s in rows of their own, and
6.5 s and 1.1 GB in one row ([test/long_readouts.stet](test/long_readouts.stet)).

Planning takes far longer in four cases:
- **An overlay has hundreds of positions.** Its time grows with its number of positions times the
  number of changes under them. With 500 positions among 100,000 regions, it took 13 s and 500 MB.
- **The clock is fine, and an overlay has to move about once every `min_hold` for a long time.**
  Time and memory can then grow with the square of the length. In microseconds, 2,000 such slides
  took 0.6 s and 190 MB, and 8,000 took 9 s and 3 GB. In frames, 8,000 took 0.1 s
  ([test/steady_slides.stet](test/steady_slides.stet)), since the search never takes more steps than
  there are ticks. So use frames if you can. An overlay with cues doesn't have this problem.
- **Many lasting regions lie under many cues or many short overlays.** Time grows with the number of
  pairs of a region and a cue that share some time, even if no position touches the region. An
  overlay without cues counts as one cue. 27,000 short overlays took 0.5 s among 1,000 marks that
  last to the end, and 3 s among 9,000, which is 120 million pairs
  ([test/lasting_marks.stet](test/lasting_marks.stet)).
- **The plan has millions of covers.** Time and memory both grow with the size of `Plan.covers`, and
  you can't leave those out. Allow 65 MB and 0.25 s for each million. Each of the pairs above gives
  at most one cover for a cue, and none unless a position overlaps the region, so counting them
  gives a limit beforehand. An overlay without cues can cover a region again each time that it
  moves. These are for 3,000 captions with 4 positions, and a new region in each of 270,000 frames
  ([test/many_covers.stet](test/many_covers.stet)):

  | Each region | Lasts | Pairs | Covers | Time | Memory |
  |-|-|-|-|-|-|
  | 600 by 600 | a minute | 5 million | 1.3 million | 0.3 s | 130 MB |
  | 600 by 600 | ten minutes | 44 million | 13 million | 3 s | 860 MB |
  | 9 by 9 | to the end | 405 million | 26 million | 7 s | 1.7 GB |
  | 600 by 600 | to the end | 405 million | 117 million | 30 s | 7.6 GB |

### Changing a long track

An overlay tests its limits as you edit it, so that a bad value is refused at once. An edit that the
compiler can't see is safe goes over all the cues, so editing each in turn takes time that grows
with the square of their number. For 27,000 cues, setting each pin that way took 0.5 s and adding
each cue took 2 to 4 s. For 54,000 they took 5 s and 17 s. `stet check` warns of such an edit with
`slow-guard`. These two ways each take a few milliseconds, even for 270,000 cues:

```stet
import video/overlays { Cue, Overlay, Rect, Span }

// Test the position first, and each pin needs no test of its own.
fn pin_all(edit overlay: Overlay, position: Size) {
  if position >= overlay.positions.size { panic("there's no such position") }
  if edit overlay.cues is some(cues) {
    for edit cue in cues { cue.pin = position }
  }
}

// To add cues, or for any other change, edit a list of your own and give it to the overlay once.
fn add_cues(edit overlay: Overlay, start: Int, end: Int) {
  var cues: List<Cue> = overlay.cues else []
  for tick in start..end { cues.push(Cue { during: Span { start: tick, end: tick + 1 } }) }

  // allow(slow-guard): the cues are only tested once.
  overlay.cues = cues
}

fn main() {
  bottom = Rect { x: 290, y: 620, width: 700, height: 80 }
  top = Rect { ..bottom, y: 20 }
  during = Span { start: 0, end: 270_000 }
  var readout = Overlay { name: "readout", during, positions: [bottom, top] }

  add_cues(edit readout, during.start, during.end)
  pin_all(edit readout, 1)
  if readout.cues is some(cues) { Console.print("{cues.count(cue => cue.pin == 1)} pinned cues") }
}
```
```text
270000 pinned cues
```
