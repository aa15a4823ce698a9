#!/bin/sh
# Releases a program that may not panic, and so has to rely on the package's claims.
set -eu
. test/importing.inc

cat > src/main.stet <<'END'
must not panic

import video/overlays { MoveCosts, Overlay, Plan, Timeline }

pub fn planned(timeline: Timeline, shown: [Overlay], costs: MoveCosts) -> Plan {
  overlays.plan(timeline, shown, costs)
}

fn main() { _ = planned(Timeline {}, [], MoveCosts { mid_scene: 1, at_scene_change: 0 }) }
END

release
out/main
