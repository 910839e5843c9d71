// Times the calls that the scripts make.

import ./mismatch { Mismatch }

// A busy machine can spoil a measurement, but code that's too slow fails them all.
const tries = 5

pub fn seconds<E>(work: fn() fails E) -> F64 {
  start = Clock.monotonic()
  work()
  (Clock.monotonic() - start).float_seconds()
}

// Measures until the work is found to be fast enough, and fails if it never is.
pub fn ensure_fast<E>(name: Str, is_fast_enough: fn() -> Bool fails E) {
  for _ in 0..tries {
    if is_fast_enough() { return }
  }

  fail Mismatch { message: "{name} is too slow" }
}
