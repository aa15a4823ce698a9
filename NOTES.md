# Notes

## Open questions
- **What if an overlay is shown for less than its minimum time?** It can't hold a position for that
  long. It keeps one position for all of its time, and isn't refused or shown for longer.
- **What if the overlays before it leave an overlay no room?** The whole call fails, and says which
  overlay it is, what's in its way and when. No overlay is dropped or shortened, and the earlier
  ones aren't moved to make room, even if another position would cost them no more.
- **Should one caption stay where the last one was?** Each overlay is planned by itself, so appearing
  somewhere new isn't a move. A track of captions that should keep still has to be one overlay.
- **How large an input has to be quick?** The spec gives no sizes, and asks for the cheapest path. So
  the search stays exact on the two slow kinds of input that README.md gives, and nothing is refused
  for being slow. The alternative for a fine clock is to let moves fall only on a grid, such as
  frames, which could miss the cheapest path.

## Rules that must always hold
1. Two overlays never overlap on screen.
2. An overlay is shown for all of its time, and only in positions that I permitted.
3. An overlay holds each position, the first and last included, for at least its minimum time,
   unless it's shown for less than that.
4. A still overlay never moves.
5. No other path would be cheaper for an overlay, given those placed before it, and no path that's
   as cheap moves less. It's only refused if it has no path at all.
6. I'm told exactly when something important stays covered.
7. Planning never panics or runs forever on values that the types allow.
8. A program that imports the package can be released, even one that may not panic.

## Other rules
- Of paths that tie on cost and on moves, the last placement takes the position that's listed first,
  and starts as late as it can. The same then goes for each placement before it.
- In finding the path that collides for the least time, which a refusal describes, a tick counts once
  however many overlays are in the way.
- An overlay that's shown for no time has no placements, and is in nobody's way.
- A region or a position with no area covers nothing and is never covered.
- Regions and scene changes may come in any order, and may lie outside every overlay's time.
- If two overlays each hide some of a region, each pays for its own share.
