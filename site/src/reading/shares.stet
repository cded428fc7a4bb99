// Reads a share, such as "645/12 345". Its two numbers are compared by value, so 1/2 isn't 2/4.
// Its words are only read beside its figures, since "one third" may be a party.
import ../deed/language { Language }
import ./amount { Amount, digits_in }
import ./brackets { Bracket, read_bracket }
import ./estonian { is_case_of }
import ./figures { is_grouped, read_figure }
import ./meaning { Meaning, Reading }
import ./number_words { read_denominator, read_ordinal, read_whole, word_values }
import ./quantities { read_quantity }
import ./said_twice { Twice }
import ./tokens { Found, Token, is_figure_at, word_at }

type Share { numerator: Amount, denominator: Amount }

// Equal shares are spelled alike here, whatever separators they were typed with.
fn Share.meaning(self) -> Meaning {
  :code("{@numerator.text()}/{@denominator.text()}".replace(" ", ""))
}

// One way to read a share's words.
type SpelledShare { numerator: Int, denominator: Int }

const largest_denominator = 100

fn SpelledShare.share(self) -> Share {
  Share {
    numerator: Amount(digits_in("{@numerator}"), []),
    denominator: Amount(digits_in("{@denominator}"), []),
  }
}

// Reads "1/2" or "1/2 (one half)".
pub fn read_share(tokens: [Token], language: Language) -> Reading? {
  figures = try read_share_figures(tokens, language)
  checked = read_share_bracket(
    tokens[figures.size..],
    language,
    inside => read_share_words(inside, language),
  )
  if checked is some(words) and share_said_twice(figures.value, words.value) is some(said) {
    return said.reading(figures.size + words.size, words.asides(), share => share.meaning())
  }

  Reading { meaning: figures.value.meaning(), size: figures.size }
}

// Reads "one half (1/2)" at this position.
pub fn read_spelled_share(tokens: [Token], at: Size, language: Language) -> Reading? {
  // Every word of a deed is tried at each key, and few of them lead up to a bracket.
  end = try tokens[at..].first_where(token => token.kind != :word and token.text != "-")
  if end.text != "(" { return none }

  words = try read_share_words(tokens[at..], language)
  figures = try read_share_bracket(
    tokens[at + words.size..],
    language,
    inside => read_share_figures(inside, language),
  )
  if continues_a_number(tokens[..at], language) { return none }
  if words.size == 1 and has_another_sense(tokens, at, language) { return none }
  said = try share_said_twice(figures.value, words.value)
  said.reading(words.size + figures.size, figures.asides(), share => share.meaning())
}

// The "third" of "one third of March rent" isn't a day.
pub fn is_denominator_at(tokens: [Token], at: Size, language: Language) -> Bool {
  before = tokens[..at].last_where(token => token.text != "-") else return false
  before.lower is "a" | "one"
    and language == :english
    and read_denominator(tokens[at..], language) is not none
}

// Words that could be a smaller or an improper share, as "twenty three hundredths" could, are
// that one if the figures say so.
fn share_said_twice(figures: Share, readings: [SpelledShare]) -> Twice<Share>? {
  is_unusual = readings.any(
    said => said.share() == figures
      and not (said.numerator <= said.denominator <= largest_denominator)
  )
  if is_unusual { return Twice { figures, words: figures } }
  likeliest = try readings.first()
  if likeliest.denominator > largest_denominator { return none }
  Twice { figures, words: likeliest.share() }
}

// The bracket that says a share again. The share's noun may come before it, or in it.
fn read_share_bracket<T: Copy>(
  tokens: [Token],
  language: Language,
  read: fn([Token]) -> Found<T>?,
) -> Bracket<T>? {
  open = noun_size(tokens)
  bracket = try read_bracket(tokens[open..], language, inside => {
    found = try read(inside)
    Found { ..found, size: found.size + noun_size(inside[found.size..]) }
  })

  Bracket { ..bracket, size: open + bracket.size }
}

// The "rd" of "1/3rd" goes with the noun. A word with a capital doesn't, since it may be a term.
fn noun_size(tokens: [Token]) -> Size {
  tokens.find_where(token => not is_part_of_noun(token.text)) else tokens.size
}

fn is_part_of_noun(word: Str) -> Bool {
  word is "legal" | "notional" | "undivided" | "share" | "shares" | "part" | "parts"
    or word is "rd" | "th"
    or word.starts_with("mõtteli")
    or word.starts_with("suuru")
    or is_case_of(word, "osa")
}

// Each way to part the words into a numerator and a denominator, with the likeliest first.
fn read_share_words(tokens: [Token], language: Language) -> Found<List<SpelledShare>>? {
  if word_at(tokens, 0).starts_with("kolmveerand") {
    return Found { value: [SpelledShare { numerator: 3, denominator: 4 }], size: 1 }
  }

  if (try tokens.first()).kind != :word { return none }
  last = try tokens.find_where(
    token => not is_link(token.lower) and word_values(token.lower, language) is none
  )
  words = tokens[..last + 1]

  // In English, "third" or "twenty-fifth" alone is an ordinal.
  if read_ordinal(words, language) is some(ordinal) and ordinal.value < 100 { return none }
  var readings = List<(SpelledShare, Bool)>()
  for at in reverse 0..words.size {
    denominator = read_denominator(words[at..], language) else continue
    is_at_hyphen = at > 0 and words[at - 1].text == "-"
    numerator =
      read_numerator(words[..if is_at_hyphen { at - 1 } else { at }], language) else continue
    readings.push((SpelledShare { numerator, denominator: denominator.value }, is_at_hyphen))
  }

  if readings.is_empty() { return none }
  readings.sort_by(((said, is_at_hyphen)) => (said.numerator > said.denominator, is_at_hyphen))
  Found { value: readings.map(reading => reading.0), size: words.size }
}

fn read_numerator(words: [Token], language: Language) -> Int? {
  if words.is_empty() or (words.size == 1 and words[0].lower == "a") { return 1 }
  whole = try read_whole(words, language)
  if whole.size == words.size { whole.value } else { none }
}

fn is_link(word: Str) -> Bool { word is "-" | "and" | "a" }

// Whether these tokens end in the middle of a number, as "one hundred and" does.
fn continues_a_number(before: [Token], language: Language) -> Bool {
  last = before.last_where(token => not is_link(token.lower)) else return false
  word_values(last.lower, language) is not none
}

// "teine pool" is a party, "ostja poolt" is "by the buyer", and "the second quarter" is a period.
fn has_another_sense(tokens: [Token], at: Size, language: Language) -> Bool {
  if tokens[at].lower == "poolt" { return true }
  at > 0
    and (tokens[at - 1].lower is "iga" | "kumbki"
      or read_ordinal(tokens[at - 1..at], language) is not none)
}

fn read_share_figures(tokens: [Token], language: Language) -> Found<Share>? {
  if not is_figure_at(tokens, 0) { return none }
  [numerator, start] = tokens[0].text.split('/').list() else return none
  var denominator: Text = start, size = 1
  while is_more_thousands(denominator, tokens[size..], language) {
    denominator.add(" {tokens[size].text}")
    size += 1
  }

  share = Share {
    numerator: try read_share_number(numerator, language),
    denominator: try read_share_number(denominator, language),
  }

  Found { value: share, size }
}

// A spare zero makes "05/2027" the number of a document.
fn read_share_number(figure: Str, language: Language) -> Amount? {
  if figure.starts_with("0") and figure.get(1) is some('0'..='9') { return none }
  read_figure(figure, language)
}

// Whether the next figure goes on with a denominator. That of "1/2 185 000 eurost" is a sum, which
// shows by its unit or by its own words.
fn is_more_thousands(denominator: Str, rest: [Token], language: Language) -> Bool {
  if not is_figure_at(rest, 0) or not rest[0].follows_narrow_gap { return false }
  whole = rest[0].text.cut(language.decimal_mark).0
  if not is_grouped("{denominator} {whole}", ' ') { return false }
  if whole.starts_with("0") { return true }
  reading = read_quantity(rest, language) else return false
  has_unit = reading.meaning is :quantity(quantity) and quantity.unit is not none
  not has_unit and (reading.size == 1 or reading.flaw == some(:unreadable_words))
}
