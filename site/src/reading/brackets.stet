// Reads a bracket that says a number again, as in "(in words: five euros, including VAT)".
import ../deed/language { Language }
import ./dashes { is_prose_dash }
import ./number_words { is_number_word, word_values }
import ./tokens { Found, Span, Token, word_at }
import ./units { read_unit }

// The lead-in takes in the "(", and the remark its comma.
pub data Bracket<T> { value: T, size: Size, lead_in: Span?, remark: Span? }

pub fn Bracket.asides(self) -> List<Span> { [@lead_in, @remark].filter_map(span => span) }

// A bracket that holds only what `read` finds, apart from any lead-in and any remark.
pub fn read_bracket<T: Copy>(
  tokens: [Token],
  language: Language,
  read: fn([Token]) -> Found<T>?,
) -> Bracket<T>? {
  size = try bracket_size(tokens)
  close = size - 1
  for start in starts_of_number(tokens[..close]) {
    // Reading on as far as it can would take the "two" of "one thousand, two instalments".
    for limit in Set.of([close, start + size_before_remark(tokens[start..close], language)]) {
      found = read(tokens[start..limit]) else continue
      end = start + found.size
      if end < close and not is_remark(tokens[end..close], language) { continue }
      if start > 1 and not is_in_words(tokens[start..end], language) { continue }
      return Bracket {
        value: found.value,
        size,
        lead_in: if start > 1 { span_of(tokens[..start]) } else { none },
        remark: span_of(tokens[end..close]),
      }
    }
  }

  none
}

// The size of the bracket that the tokens begin with, which may have others inside it.
pub fn bracket_size(tokens: [Token]) -> Size? {
  if word_at(tokens, 0) != "(" { return none }
  var depth = 0
  for at, token in tokens {
    if token.text == "(" { depth += 1 }
    if token.text == ")" { depth -= 1 }
    if depth == 0 { return at + 1 }
  }

  none
}

pub fn span_of(tokens: [Token]) -> Span? {
  Span { start: (try tokens.first()).span.start, end: (try tokens.last()).span.end }
}

// A number may start after the "(" or after any colon, and after an "in words" that comes there.
fn starts_of_number(tokens: [Token]) -> List<Size> {
  var starts = List<Size>(), at = 1
  while at < tokens.size or starts.is_empty() {
    if at == 1 or tokens[at - 1].text == ":" {
      starts.push(at)
      if in_words_size(tokens[at..]) is some(size) { starts.push(at + size) }
    }

    at += bracket_size(tokens[at..]) else 1
  }

  starts
}

fn in_words_size(tokens: [Token]) -> Size? {
  size = match (word_at(tokens, 0), word_at(tokens, 1)) {
    ("sõnadega", _) => 1
    ("in", "words") => 2
    else => return none
  }

  mark = word_at(tokens, size)
  if mark == "," or is_prose_dash(mark) { size + 1 } else { size }
}

fn size_before_remark(tokens: [Token], language: Language) -> Size {
  var at = 0
  while at < tokens.size and not is_remark(tokens[at..], language) {
    at += bracket_size(tokens[at..]) else 1
  }

  at
}

// A comma begins a remark, unless more of a number follows it, however badly that's put. It does in
// "one million, two hundrd thousand" and in "viis miljonit, kakssada tuhat".
fn is_remark(tokens: [Token], language: Language) -> Bool {
  if word_at(tokens, 0) != "," { return false }
  rest = tokens[if word_at(tokens, 1) is "and" | "ja" { 2 } else { 1 }..]
  if word_values(word_at(rest, 0), language) is none { return true }
  words = rest[..(rest.find_where(token => token.text == ",") else rest.size)]
  last = words[words.size - 1..]
  ends_a_number = word_values(last[0].lower, language) is not none
    or (read_unit(last, language)?.value is some(unit) and (unit.is_currency or unit == :cent))
  not (ends_a_number and count_number_words(words, language) is some(1..))
}

// How many of the words are numbers, if all but one at most are numbers or units.
pub fn count_number_words(tokens: [Token], language: Language) -> Int? {
  var numbers = 0, has_other = false
  for at, token in tokens {
    // "kuus" is also "per month", but not in "kuus tuhat".
    is_six = token.lower == "kuus" and word_values(word_at(tokens, at + 1), language) is not none
    if is_filler(token, language) and not is_six { continue }
    if word_values(token.lower, language) is not none {
      numbers += 1
    } else if token.kind == :word and not has_other {
      has_other = true
    } else {
      return none
    }
  }

  numbers
}

// Whether this can stand among a number's words without being one of them.
pub fn is_filler(token: Token, language: Language) -> Bool {
  token.kind == :symbol
    or token.lower is "and" | "ja" | "only"
    or read_unit([token], language) is not none
}

// "the eighth of May 2027" is in words, and "EUR 2 million" isn't.
pub fn is_in_words(tokens: [Token], language: Language) -> Bool {
  first =
    tokens.first_where(token => token.kind == :figure or is_number_word(token.lower, language))
  first?.kind != some(:figure)
}
