// How the scripts in test/ fail.

// `what` is the rule that didn't hold.
pub data Wrong { what: Text }

pub fn check(is_right: Bool, what: Str) {
  if not is_right { fail Wrong { what } }
}
