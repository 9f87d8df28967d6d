// Helpers for the programs in bench/ and test/.

pub fn check(is_true: Bool, rule: Str) {
  if not is_true { panic("{rule}") }
}

pub fn number(argument: Str) -> Int { argument.to_int() else panic("an argument isn't a number") }

pub fn timed(work: fn()) -> Duration {
  start = Clock.monotonic()
  work()
  Clock.monotonic() - start
}
