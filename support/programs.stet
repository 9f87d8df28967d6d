// Helpers for the benchmarks and test programs.

pub fn check(is_true: Bool, rule: Str) {
  if not is_true { panic("{rule}") }
}

pub fn number(argument: Str) -> Int { argument.to_int() else panic("an argument isn't a number") }

pub fn timed(work: fn()) -> Duration {
  start = Clock.monotonic()
  work()
  Clock.monotonic() - start
}
