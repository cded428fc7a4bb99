// Clause numbers as a word processor has them.
import unicode
import ../deed/language { Language }
import ../deed/numbering { Number }
import ../reading/dates { read_date }
import ../reading/figures { is_digits }
import ../reading/tokens { Token, word_at }

// The parts of a number such as "2.1", however many it has. Each is from 1 to 99.
pub fn parts_of(typed: Str) -> List<Int>? {
  var parts = List<Int>()
  for part in typed.split('.') {
    if not is_digits(part) or part.size > 2 or part.starts_with("0") { return none }
    parts.push(try part.to_int())
  }

  parts
}

pub fn number_of(parts: [Int]) -> Number? {
  match parts {
    [heading] => (heading, 0, 0)
    [heading, clause] => (heading, clause, 0)
    [heading, clause, subclause] => (heading, clause, subclause)
    else => none
  }
}

// `size` takes in the dot and the white space after the number.
pub data Opening { parts: List<Int>, size: Size }

// The number that a line begins with.
pub fn opening_of(line: Str) -> Opening? {
  (typed, rest) = unicode.split_prefix_where(line, char => char.is_digit() or char == '.')
  gap = unicode.split_prefix_where(rest, char => char.is_space()).0
  parts = try parts_of(typed.strip_suffix(".") else typed)
  if gap.is_empty() or (not typed.has('.') and not gap.starts_with("\t")) { return none }
  Opening { parts, size: typed.size + gap.size }
}

pub fn begins_with_date(tokens: [Token], language: Language) -> Bool {
  if read_date(tokens, language) is not none { return true }

  // An Estonian may keep the dot in English, as in "8. January 2027".
  word_at(tokens, 1) == "."
    and read_date(tokens[..1] + tokens[2..], language)?.meaning is some(:date(date))
    and date.year is not none
}
