// Splits a passage into words, figures, accounts, references and symbols, for the readers.
import unicode
import ./accounts { account_size }
import ./dashes { is_short_dash, is_typeset_hyphen }
import ./figures { is_digits, is_grouped, is_narrow_gap }

// A part of a passage, in bytes.
pub data Span { start: Size, end: Size }

pub fn Span.of(self, text: Str) -> Str { text[@start..@end] }

pub fn Span.shifted(self, by_bytes: Int) -> Span {
  Span { start: @start + by_bytes, end: @end + by_bytes }
}

// Each span has something in it, and lies after those before it, within a text of this size.
pub spec fn are_in_order(spans: [Span], size: Int) -> Bool {
  every later, span in spans {
    span.start < span.end <= size and every earlier in 0..later { spans[earlier].end <= span.start }
  }
}

pub type TokenKind = word | figure | account | reference | unspaced_reference | symbol

// `text` has plain spaces, hyphens and apostrophes, and composed letters, however they were typed.
pub data Token {
  kind: TokenKind,
  span: Span,
  text: Text,
  lower: Text,
  // Whether it runs on from the token before, as the "th" of "8th" does.
  is_attached: Bool,
  // Whether just one space comes before it, as one does between thousands.
  follows_narrow_gap: Bool,
}

// What a reader made of the first `size` of its tokens.
pub data Found<T> { value: T, size: Size }

// `labels` are those of the deed's clauses, which tell "clause@hind" from an email address.
pub fn tokenize(text: Str, labels: [Text] = []) -> List<Token> {
  claim are_in_order(result.map(token => token.span), text.size)

  var tokens = List<Token>(), at = 0
  while text[at..].chars.next() is some(first) {
    if first.is_space() {
      at += first.utf8_size()
      continue
    }

    is_attached = tokens.last() is some(last) and last.span.end == at and not is_opening(last)
    is_mid_word = is_attached and tokens.last()?.kind is some(:word | :figure)
    (kind, size) = if is_day_of_iso_date(text[at..], tokens) {
      (TokenKind.figure, 2)
    } else if first == '@' and unspaced_label_size(text, at, labels) is some(label_size) {
      (TokenKind.unspaced_reference, label_size + 1)
    } else {
      token_at(text[at..], first, is_attached, is_mid_word)
    }

    span = Span { start: at, end: at + size }
    plain = plainly(span.of(text), kind)
    follows_narrow_gap = is_one_narrow_gap(text[(tokens.last()?.span.end else 0)..at])
    tokens.push(Token {
      kind,
      span,
      lower: unicode.lower(plain),
      text: plain,
      is_attached,
      follows_narrow_gap,
    })

    at += size
  }

  tokens
}

fn is_one_narrow_gap(text: Str) -> Bool {
  text.chars.next() is some(gap) and is_narrow_gap(gap) and gap.utf8_size() == text.size
}

// What follows one of these begins afresh, so it may begin with a minus or a decimal mark.
fn is_opening(token: Token) -> Bool {
  match token.text {
    "(" | "[" | ":" | "=" => true
    "„" | "“" | "\"" | "‘" | "'" | "«" => not token.is_attached
    else => false
  }
}

// The day of "2027-03-18 500 eurot" doesn't begin a figure of 18 500.
fn is_day_of_iso_date(text: Str, before: [Token]) -> Bool {
  [year, dash, month, last] = before[max(before.size - 4, 0)..] else return false
  year.text.size == 4
    and month.text.size == 2
    and is_short_dash(dash.text)
    and last.text == dash.text
    and last.is_attached
    and is_digits(year.text)
    and is_digits(month.text)
    and text.size > 2
    and text.bytes[..2].all(byte => byte.is_digit())
    and text[2..].chars.next() is some(next)
    and is_narrow_gap(next)
}

// The size of a label after the "@" at this position, if that follows a letter.
fn unspaced_label_size(text: Str, at: Size, labels: [Text]) -> Size? {
  if unicode.split_suffix_where(text[..at], is_letter).1.is_empty() { return none }
  (name, rest) = unicode.split_prefix_where(text[at + 1..], is_label_char)
  if name.is_empty() or not labels.has(unicode.lower(unicode.nfc(name))) { return none }

  // The first part of an address's domain may have hyphens.
  end = rest[run_size(rest, char => is_label_char(char) or char == '-')..]
  is_address = end.starts_with(".") and run_size(end[1..], is_letter) > 0
  if is_address { none } else { name.size }
}

// Any other "@" in the middle of a word belongs to an email address.
fn token_at(text: Str, first: Char, is_attached: Bool, is_mid_word: Bool) -> (TokenKind, Size) {
  proved require text.size > 0 and utf8_point(text, 0) == Int(first)
  claim result.1 > 0

  is_bare_decimal = first is '.' | ',' and not is_attached and text.get(1) is some('0'..='9')
  if first.is_digit() or is_bare_decimal { return (:figure, figure_size(text)) }
  if is_fraction(first) { return (:figure, first.utf8_size()) }
  if account_size(text) is some(size) { return (:account, size) }
  if is_letter(first) { return (:word, word_size(text)) }
  if first == '@' and not is_mid_word {
    size = run_size(text[1..], is_label_char)
    if size > 0 { return (:reference, size + 1) }
  }

  (:symbol, first.utf8_size())
}

// A word processor leaves these where a word may be broken.
const soft_hyphen: Char = '\u{ad}'

// The "$" of "HK$" stays with its letters, since alone it would mean another currency.
fn word_size(text: Str) -> Size {
  size = run_size(text, char => is_letter(char) or char == soft_hyphen)
  if text.get(size) is some('$') { size + 1 } else { size }
}

fn run_size(text: Str, belongs: fn(Char) -> Bool) -> Size {
  unicode.split_prefix_where(text, belongs).0.size
}

// Raised digits count, for "m²", and so do accents that were typed apart from their letters.
fn is_letter(char: Char) -> Bool {
  unicode.is_letter(char) or char is '¹' | '²' | '³' | '⁰'..='⁹' | '\u{300}'..='\u{36f}'
}

pub fn is_label_char(char: Char) -> Bool { is_letter(char) or char.is_digit() or char == '_' }

// A figure runs on over a mark that has a digit after it, but over a space only between thousands.
fn figure_size(text: Str) -> Size {
  proved require text.get(0) is some('0'..='9')
    or (text.get(0) is some('.' | ',') and text.get(1) is some('0'..='9'))
  claim result > 0

  var size = run_size(text, char => char.is_digit())
  while text[size..].chars.next() is some(mark) {
    invariant size > 0 or text[0] is '.' | ','

    digits = run_size(text[size + mark.utf8_size()..], char => char.is_digit())
    goes_on = if is_narrow_gap(mark) {
      digits == 3 and is_grouped(plainly(text[..size], :figure), ' ')
    } else {
      digits > 0 and mark is '.' | ',' | ':' | '/' | '\'' | '’'
    }

    if not goes_on { break }
    size += mark.utf8_size() + digits
  }

  size
}

fn is_fraction(char: Char) -> Bool { char is '¼'..='¾' | '⅐'..='⅞' }

fn plainly(typed: Str, kind: TokenKind) -> Text {
  if kind == :account { return unicode.words(typed).join("") }
  if kind == :figure and typed[0] is '.' | ',' { return "0{typed}" }
  if typed.bytes.all(byte => byte < 128) { return typed }
  if is_typeset_hyphen(typed) { return "-" }
  if typed == "’" { return "'" }
  if kind != :figure { return unicode.nfc(typed.replace("{soft_hyphen}", "")) }
  if run_size(typed, is_fraction) > 0 { return unicode.nfkc(typed).replace("\u{2044}", "/") }
  var plain = ""
  for char in typed.chars {
    plain.push_char(if is_narrow_gap(char) { ' ' } else if char == '’' { '\'' } else { char })
  }

  plain
}

// The token at a position in lower case, or "" past the end, which keeps looking ahead simple.
pub fn word_at(tokens: [Token], at: Size) -> Str {
  if at < tokens.size { tokens[at].lower } else { "" }
}

pub fn is_figure_at(tokens: [Token], at: Size) -> Bool {
  at < tokens.size and tokens[at].kind == :figure
}

pub fn is_attached_at(tokens: [Token], at: Size) -> Bool {
  at < tokens.size and tokens[at].is_attached
}

pub fn has_capital_at(tokens: [Token], at: Size) -> Bool {
  at < tokens.size and tokens[at].text != tokens[at].lower
}
