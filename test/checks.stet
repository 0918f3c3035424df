// Checks for the scripts in this folder, which can't import a .tests file. Tests use them too.

pub fn check(holds: Bool, what: Str) {
  if not holds { panic("{what} is wrong") }
}

// Compares two reports, or parts of them, as text. Unlike with `==`, a NaN then equals itself.
pub fn check_same<T: Shown>(found: T, expected: T, what: Str = "the report") {
  if "{found}" != "{expected}" { panic("{what} is {found}, and should be {expected}") }
}
