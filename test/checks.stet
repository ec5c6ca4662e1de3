// What the scripts here use in place of `expect`, which only a test may write.

pub fn check(is_true: Bool, what: Str) {
  if not is_true { panic("it isn't true that {what}") }
}
