// Holds the large scripts to a time limit.

// Runs one part of a script, and prints how long it took. It panics if that's over the limit.
pub fn timed<E>(name: Str, limit: Duration, part: fn() fails E) fails E {
  started = Clock.monotonic()
  part()
  elapsed = Clock.monotonic() - started
  if elapsed > limit { panic("{name}: it took over {limit}") }
  Console.print("{name}: {elapsed}")
}
