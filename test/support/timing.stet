// For scripts that check speed. They compare two times, since each alone depends on the machine.

import unix { Process }

// Returns the least CPU time that three runs take. Other scripts run beside this one, so a single
// run or a clock on the wall would be too noisy.
pub fn time_of<T: Owned, E>(work: fn() -> T fails E) -> (T, Duration) fails E {
  var least = forever, runs = 0
  loop {
    began = Process.read_clock(:thread)
    result = work()
    least = min(least, (Process.read_clock(:thread) - began) / 1000 * 1us)
    runs += 1
    if runs == 3 { return (result, least) }
  }
}

pub fn check_time(name: Str, took: Duration, limit: Duration) {
  Console.print("{name} took {took}, and may take {limit}")
  if took > limit { panic("that's too slow") }
}
