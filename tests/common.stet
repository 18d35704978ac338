// Small helpers that the tests here share with the scripts in test/.

// A script's `expect`, which only a test may use.
pub fn check(is_right: Bool, what: Str) {
  if not is_right { panic("wrong {what}") }
}

pub fn second(number: Int) -> Moment { Moment.epoch() + number * 1s }
