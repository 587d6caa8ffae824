// What the scripts use to check their answers, and to time their work.

pub data CheckFailed { rule: Text }

pub fn check(holds: Bool, rule: Str) {
  if not holds { fail CheckFailed { rule } }
}

// Does the work, and prints how long it took.
pub fn timed<T, E>(job: Str, work: fn() -> T fails E) -> T fails E {
  start = Clock.monotonic()
  done = work()
  Console.print("  {job}: {(Clock.monotonic() - start).ms()} ms")
  done
}
