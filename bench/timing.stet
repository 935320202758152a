// The best time of as many runs as fit in 300 ms, as a column of a table.
pub fn best_ms<E>(work: fn() fails E) -> Text fails E {
  var best = 1h
  deadline = Clock.monotonic() + 300ms
  while Clock.monotonic() < deadline {
    start = Clock.monotonic()
    work()
    best = min(best, Clock.monotonic() - start)
  }

  (best.float_seconds() * 1000.0).to_fixed(3).pad_start(8)
}
