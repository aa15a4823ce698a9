// For scripts that measure speed. A check compares two times, since each alone depends on the
// machine.

import unix { Process }

// Returns the work's result and how long it took. That's CPU time, since other scripts run beside
// this one.
pub fn timed<T: Owned, E>(work: fn() -> T fails E) -> (T, Duration) fails E {
  began = Process.read_clock(:thread)
  answer = work()
  (answer, (Process.read_clock(:thread) - began) / 1000 * 1us)
}

// This includes the time to free the result.
pub fn time_of<T: Owned, E>(work: fn() -> T fails E) -> Duration fails E {
  timed(() => { _ = work() }).1
}

// A busy machine's speed can halve from one second to the next. So the work and its limit are timed
// in turn, and the work is too slow if it's over the limit in every round.
pub fn check_time<E>(name: Str, work: fn() -> Duration fails E, limit: fn() -> Duration fails E)
    fails E {
  for _ in 0..8 {
    (took, allowed) = (work(), limit())
    Console.print("{name} took {took}, and may take {allowed}")
    if took <= allowed { return }
  }

  panic("that's too slow")
}
