// How the scripts and benchmarks time a job, and how a script fails if it's wrong or too slow.

import pedigree

pub data Failed { what: Text }

pub fn confirm(is_true: Bool, what: Str) {
  if not is_true { fail Failed { what } }
}

// Returns a job's result, and how long it took.
pub fn timed<T: Owned>(run: fn() -> T fails Failed | pedigree.Problem) -> (T, Duration) {
  began = Clock.monotonic()
  outcome = run()
  (outcome, Clock.monotonic() - began)
}

pub fn time_of(run: fn() fails Failed | pedigree.Problem) -> Duration { timed(() => run()).1 }

// How long a job took, and how long it was allowed.
pub data Lap { took: Duration, limit: Duration }

// For a job with a generous limit, which gets one try.
pub fn confirm_quick_once(job: Str, lap: Lap) { confirm_quick(job, () => lap, tries: 1) }

// Scripts run side by side, and one can hold up another, so a job with a tight limit gets three
// tries.
pub fn confirm_quick(job: Str, run: fn() -> Lap fails Failed | pedigree.Problem, tries: Int = 3) {
  for _ in 0..tries {
    Lap { took, limit } = run()
    Console.print("{job}: {took.ms()} ms, of {limit.ms()} allowed")
    if took < limit { return }
  }

  fail Failed { what: "{job}: too slow" }
}
