# Notes

## Open questions
None.

## Rules that must always hold
An overlay's time on screen is its cues if it has a list of them, and otherwise all of its time. A
*stay* is a run of cues in one position, or without cues, one placement. It lasts until the next
stay begins, gaps included, and the last one ends with the last placement.

1. Two overlays never overlap on screen.
2. Each overlay follows a *path*, which means all of these:
   - It's shown for exactly its time on screen, and only in positions that I permitted. A cue fills
     its position, or its own rectangle for that position.
   - If it moves at all, each stay, the first and last included, lasts at least its minimum time.
   - It never moves if it's still, and no cue moves while it's being read.
   - Each pinned cue is in the position that it's pinned to.
3. No other path would be cheaper for an overlay, given those placed before it, and no path that's
   as cheap moves less. It's only refused if they leave it no path at all, and never for being slow
   to plan.
4. I'm told exactly when something important stays covered.
5. Pinning a cue to the position that the plan already gave it leaves the whole plan as it was.
6. A value outside the limits is refused at once, whether I build it or edit one into it.
7. Planning never panics or runs forever on values that the types allow.
8. An overlay is only slowed by the regions and overlays that are on screen along with it, apart
   from the time to look those up.
9. A program that imports the package can be released, even one that may not panic.

## Other rules
- Of paths that tie on cost and on moves, the last stay takes the position that's listed first, and
  starts as late as it can. The same then goes for each stay before it.
- Positions are told apart by their place in the list, so going between two equal ones is a move.
- If an overlay's pins clash with its own minimum time or stillness, and an earlier overlay is in
  its way too, the refusal is about the pins.
- In finding the path that collides for the least time, which a refusal describes, a tick counts once
  however many overlays are in the way. If that path meets several, the refusal names the one whose
  `during` starts first, or of equals the one that's listed first. It gives the first tick at which
  those two meet.
- An overlay that's shown for no time has no placements, and is in nobody's way.
- A region or a position with no area covers nothing and is never covered.
- A cue's rectangle may have no area, but its edges still have to be within its position's. An empty
  list of rectangles is refused, since it hasn't one for each position.
- Regions and scene changes may come in any order, and may lie outside every overlay's time.
- If two overlays each hide some of a region, each pays for its own share.
- Three hours of video with 3,000 cues, 4 positions and 270,000 brief regions should take under a
  second to plan. Long regions may take the times that README.md gives.
