// For scripts that check speed. They compare two times, since each alone depends on the machine.

import unix { Process }

// It's CPU time, since other scripts run beside this one.
pub fn time_of<T: Owned, E>(work: fn() -> T fails E) -> Duration fails E {
  began = Process.read_clock(:thread)
  _ = work()
  (Process.read_clock(:thread) - began) / 1000 * 1us
}

// A busy machine's speed can halve from one second to the next. So the work and its limit are timed
// in turn, and the work is too slow if it's over the limit in every round.
pub fn check_time<E>(name: Str, work: fn() -> Duration fails E, limit: fn() -> Duration fails E)
    fails E {
  for _ in 0..8 {
    (took, allowed) = (work(), limit())
    Console.print("{name} took {took}, and may take {allowed}")
    if took <= allowed { return }
  }

  panic("that's too slow")
}
