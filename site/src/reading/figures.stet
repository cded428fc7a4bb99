// Reads a number that's typed in figures.
import ../deed/language { Language }
import ./amount { Amount, digits_in }

// A language's own convention comes first, so "1,500" is one and a half in Estonian. A figure that
// only makes sense by the other convention, such as "1500,50" in English, can mean just one thing.
pub fn read_figure(text: Str, language: Language) -> Amount? {
  read_strictly(text, language) else read_strictly(text, language.other())
}

fn read_strictly(text: Str, language: Language) -> Amount? {
  // Only the digits and the place of the decimal mark decide the value.
  spec parts = text.cut(language.decimal_mark)
  claim if result is some(found) {
    found == Amount(digits_in(parts.0), digits_in(parts.1 else ""))
  }

  (whole, fraction) = text.cut(language.decimal_mark)
  if not is_whole_number(whole, language) { return none }
  if fraction is some(decimals) and not is_digits(decimals) { return none }
  Amount(digits_in(whole), digits_in(fraction else ""))
}

fn is_whole_number(text: Str, language: Language) -> Bool {
  is_digits(text)
    or is_grouped(text, ' ')
    or is_grouped(text, '\'')
    or is_grouped(text, language.group_mark)
}

// Whether the text is digits in threes, as in "12 500 000".
pub fn is_grouped(text: Str, mark: Ascii) -> Bool {
  (first, rest) = text.cut(mark)
  if not is_digits(first) or first.size > 3 or first.starts_with("0") { return false }
  groups = rest else return true
  groups.split(mark).all(group => group.size == 3 and is_digits(group))
}

pub fn is_digits(text: Str) -> Bool {
  not text.is_empty() and text.bytes.all(byte => byte.is_digit())
}

pub fn number_within(word: Str, least: Int, most: Int) -> Int? {
  number = try word.to_int()
  if least <= number <= most { number } else { none }
}

// The spaces that may stand between groups of digits.
pub fn is_narrow_gap(char: Char) -> Bool {
  char is ' ' | '\u{a0}' | '\u{2007}' | '\u{2009}' | '\u{202f}'
}
