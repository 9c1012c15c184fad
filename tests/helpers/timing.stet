// Times a piece of work in a script, and prints how long it took.

// This is how the scripts read "seconds at most".
const usual_limit = 5s

// Returns the work's answer, and panics if it took longer than the limit.
pub fn in_time<T, E>(name: Str, limit: Duration = usual_limit, work: fn() -> T fails E) -> T
    fails E {
  (answer, elapsed) = timed(name, work)
  if elapsed > limit { panic("{name} should take at most {limit}") }
  answer
}

// Returns the work's answer and its time, for a script that compares two times.
pub fn timed<T, E>(name: Str, work: fn() -> T fails E) -> (T, Duration) fails E {
  start = Clock.monotonic()
  answer = work()
  elapsed = Clock.monotonic() - start
  Console.print("{name}: {elapsed}")
  (answer, elapsed)
}
