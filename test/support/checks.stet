// A script isn't a test, so it has no `expect`. It fails with the name of what didn't hold.

pub data Wrong { what: Text }

pub fn confirm(what: Str, holds: Bool) {
  if not holds { fail Wrong { what } }
}
