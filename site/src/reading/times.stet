// Reads a time of day.
import ./figures { is_digits, number_within }
import ./meaning { Reading }
import ./quantities { unit_of_figure }
import ./tokens { Found, Token, word_at }

// Reads "14:30", "2.30 p.m.", "at 14.30", "kell 14.30" and "kell 14".
pub fn read_time(tokens: [Token], word_before: Str) -> Reading? {
  figure = word_at(tokens, 0)
  (hours, minutes) = figure.cut(if figure.has(':') { ':' } else { '.' })
  if minutes is some(digits) and not (digits.size == 2 and is_digits(digits)) { return none }
  hour = try number_within(hours, 0, 24)
  minute = try number_within(minutes else "0", 0, 59)
  if half_of_day(tokens[1..]) is some(half) and hour <= 12 {
    return Reading { meaning: :time(hour % 12 + half.value, minute), size: half.size + 1 }
  }

  is_after_at =
    word_before == "at" and minutes is not none and unit_of_figure(tokens, :english) is none
  is_time = figure.has(':') or word_before is "kell" | "kella" or is_after_at
  if is_time { Reading { meaning: :time(hour, minute), size: 1 } } else { none }
}

// The hours that "a.m." or "p.m." adds.
fn half_of_day(tokens: [Token]) -> Found<Int>? {
  match (word_at(tokens, 0), word_at(tokens, 1), word_at(tokens, 2)) {
    ("am", _, _) => Found { value: 0, size: 1 }
    ("pm", _, _) => Found { value: 12, size: 1 }
    ("a", ".", "m") => Found { value: 0, size: 3 }
    ("p", ".", "m") => Found { value: 12, size: 3 }
    else => none
  }
}
