// Times the work that the benchmarks measure.

// Returns what `work` does, and how long it took.
pub fn timed<T: Owned, E>(work: fn() -> T fails E) -> (T, Duration) {
  start = Clock.monotonic()
  done = work()
  (done, Clock.monotonic() - start)
}

// Returns the best time of several runs, after one to warm up. Comparing the answers keeps the
// compiler from dropping the work.
pub fn best_of<T: Equal + Owned>(runs: Size, work: fn() -> T) -> (T, Duration) {
  first = work()
  var best = 24h
  for _ in 0..runs {
    (again, time) = timed(work)
    best = min(best, time)
    if again != first { panic("the same work gave two answers") }
  }

  (first, best)
}
