// Times calls, for the benchmarks and the tests.

pub data TooSlow { input: Text, time: Duration, limit: Duration }

// Returns what a call returns, and how long it took.
pub fn time<T: Plain>(call: fn() -> T) -> (T, Duration) {
  start = Clock.monotonic()
  answer = call()
  (answer, Clock.monotonic() - start)
}

// Returns what a call returns, or fails if it took longer than the limit.
pub fn hold_to<T: Plain>(limit: Duration, input: Str, call: fn() -> T) -> T {
  (answer, taken) = time(call)
  if taken > limit { fail TooSlow { input, time: taken, limit } }
  answer
}
