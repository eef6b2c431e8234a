// The AGE of --older-than.

pub type Age { count: Int, unit: Unit }

const max_digits = 6

table Unit | letter: Str | length: Duration {
  second   | "s"         | 1s
  minute   | "m"         | 1m
  hour     | "h"         | 1h
  day      | "d"         | 24h
}

pub fn Age.length(self) -> Duration { @unit.length * @count }

pub Age is Shown, FromText {
  misfit = "must be one to six digits and then s, m, h or d, as in 90m"

  fn text(self) -> Text { "{@count}{@unit.letter}" }

  fn read(text: Str) -> Age? {
    unit = try Unit.all.first_where(each => text.ends_with(each.letter))
    digits = text.trim_suffix(unit.letter)
    if digits.size > max_digits { return none }
    Age { count: try digits.parse_digits(10), unit }
  }
}
