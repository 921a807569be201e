// How a script says what's wrong. This has no main, so it isn't run as one.

pub data Wrong { problem: Text }

pub fn check(holds: Bool, problem: Str) {
  if not holds { fail Wrong { problem } }
}
