// This isn't a script. It's what the scripts use in place of `expect`, which is only for tests.

pub fn check(holds: Bool, what: Str) {
  if not holds { panic("it isn't so that {what}") }
}
