// Checks that a refusal points at a real conflict.

import overlays { NoRoom }
import random
import ./worlds { random_world, shared_pixels }

test "a refusal names an earlier overlay that's really in the way then" {
  var rng = random.new(each(0..500))
  world = random_world(edit rng, 40, 3)
  _ = overlays.plan(world.timeline, world.shown, world.costs) catch NoRoom(refusal) {
    (refused, blocker) = (world.shown[refusal.overlay], world.shown[refusal.blocker])
    expect refusal.name == refused.name and refusal.blocker_name == blocker.name
    expect refused.during.has(refusal.at)

    // Later overlays have no say in where earlier ones go, so a plan without them shows the
    // blocker.
    earlier = world.shown.filter(other => {
      (-other.priority, other.name[..]) < (-refused.priority, refused.name[..])
    })

    at = earlier.find(blocker) else panic("the blocker wasn't placed earlier")
    track = overlays.plan(world.timeline, earlier, world.costs).tracks[at]
    rect = track.rect_at(refusal.at) else panic("the blocker isn't shown then")
    expect refused.positions.any(position => shared_pixels(position, rect) > 0)
    return
  }
}
