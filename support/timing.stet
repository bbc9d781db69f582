// Times jobs for the scripts, which fail if one is too slow.

import pedigree

pub data Failed { what: Text }

pub fn confirm(is_true: Bool, what: Str) {
  if not is_true { fail Failed { what } }
}

pub fn time_of(run: fn() fails Failed | pedigree.Problem) -> Duration {
  began = Clock.monotonic()
  run()
  Clock.monotonic() - began
}

// How long a job took, and how long it was allowed.
pub data Lap { took: Duration, limit: Duration }

// Scripts run side by side, and one can hold up another, so a job gets three tries.
pub fn confirm_quick(job: Str, run: fn() -> Lap fails Failed | pedigree.Problem) {
  for _ in 0..3 {
    Lap { took, limit } = run()
    Console.print("{job}: {took.ms()} ms, of {limit.ms()} allowed")
    if took <= limit { return }
  }

  fail Failed { what: "{job}: too slow" }
}
