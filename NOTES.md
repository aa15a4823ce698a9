# Notes

## Open questions
None.

## Rules that must always hold
An overlay's time on screen is its cues if it has a list of them, and otherwise all of its time. A
*stay* is a run of cues in one position, or without cues, one placement. It lasts until the next
stay begins, gaps included, and the last one ends with the last placement. A *path* keeps rules 2
to 4, and all of the overlay's pins.

1. Two overlays never overlap on screen.
2. An overlay is shown for exactly its time on screen, and only in positions that I permitted. A cue
   fills its position, or its own rectangle for that position.
3. If an overlay moves at all, each stay, the first and last included, lasts at least its minimum
   time.
4. A still overlay never moves, and no cue moves while it's being read.
5. No other path would be cheaper for an overlay, given those placed before it, and no path that's
   as cheap moves less. It's only refused if it has no path at all.
6. I'm told exactly when something important stays covered.
7. Planning never panics or runs forever on values that the types allow.
8. A program that imports the package can be released, even one that may not panic.
9. No plan shows a pinned cue in any other position.
10. Pinning a cue to the position that the plan already gave it leaves the whole plan as it was.
11. A call with no pins gets the answer that it got before there were pins, as quickly.
12. An overlay is only slowed by the regions and overlays that are on screen along with it, apart
    from the time to look those up.
13. A value outside the limits is refused at once, whether I build it or edit one into it.

## Other rules
- Of paths that tie on cost and on moves, the last stay takes the position that's listed first, and
  starts as late as it can. The same then goes for each stay before it.
- An overlay that's shown too briefly for its minimum time keeps one position, and isn't refused or
  shown for longer.
- If an overlay has no room, the whole call fails. No overlay is dropped or shortened, and the
  earlier ones aren't moved to make room, even if another position would cost them no more.
- A pin doesn't push an earlier overlay aside. If one is in the pinned cue's way, the call fails.
- A pin never overrules a minimum time or a still overlay. The call fails with a `NoRoom` whose
  blocker is the overlay itself.
- If an overlay's pins can't all be kept, and an earlier overlay is in its way too, the refusal is
  about the pins.
- `pin` is a field of `Cue`, so a pattern that lists all of a cue's fields has to have it or `..`.
- Editing a built overlay may test all of its cues again, since a bad edit has to be refused at
  once. README.md gives the quick ways.
- The search is always exact, and nothing is refused for being slow.
- The one-second target for 270,000 regions is for brief ones. Long ones may take the times that
  README.md gives.
- Between its cues an overlay covers nothing, pays nothing, and meets no other overlay.
- A cue in another position than the cue before is a move, however long the gap, and a change of
  size alone isn't. It has the scene-change price if a scene changes anywhere from the earlier cue's
  end to this cue's start, both included.
- Positions are told apart by their place in the list, so going between two equal ones is a move.
- A cue that gives an empty list of rectangles is refused, since it hasn't one for each position.
- A cue's rectangle may have no area, but its edges still have to be within its position's.
- In finding the path that collides for the least time, which a refusal describes, a tick counts once
  however many overlays are in the way.
- If that path meets several overlays, the refusal names the one whose `during` starts first, or of
  equals the one that's listed first. It gives the first tick at which those two meet.
- An overlay that's shown for no time has no placements, and is in nobody's way.
- A region or a position with no area covers nothing and is never covered.
- Regions and scene changes may come in any order, and may lie outside every overlay's time.
- If two overlays each hide some of a region, each pays for its own share.
