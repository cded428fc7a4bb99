// Reads a share, such as "645/12 345". Its two numbers are compared by value, so 1/2 isn't 2/4.
import ../deed/language { Language }
import ./amount { Amount }
import ./figures { is_grouped, read_figure }
import ./meaning { Meaning, Reading }
import ./quantities { read_quantity }
import ./tokens { Found, Token, is_figure_at }

type Share { numerator: Amount, denominator: Amount }

// Equal shares are spelled alike here, whatever separators they were typed with.
fn Share.meaning(self) -> Meaning {
  :code("{@numerator.text()}/{@denominator.text()}".replace(" ", ""))
}

pub fn read_share(tokens: [Token], language: Language) -> Reading? {
  share = try read_in_figures(tokens, language)
  Reading { meaning: share.value.meaning(), size: share.size }
}

fn read_in_figures(tokens: [Token], language: Language) -> Found<Share>? {
  if not is_figure_at(tokens, 0) { return none }
  [numerator, start] = tokens[0].text.split('/').list() else return none
  var denominator: Text = start, size = 1
  while is_more_thousands(denominator, tokens[size..], language) {
    denominator.add(" {tokens[size].text}")
    size += 1
  }

  share = Share {
    numerator: try read_number(numerator, language),
    denominator: try read_number(denominator, language),
  }

  Found { value: share, size }
}

// A spare zero makes "05/2027" the number of a document.
fn read_number(figure: Str, language: Language) -> Amount? {
  if figure.starts_with("0") and figure.get(1) is some('0'..='9') { return none }
  read_figure(figure, language)
}

// Whether the next figure goes on with a denominator. That of "1/2 185 000 eurost" is a sum, which
// shows by its unit or by its own words.
fn is_more_thousands(denominator: Str, rest: [Token], language: Language) -> Bool {
  if not is_figure_at(rest, 0) or not rest[0].follows_narrow_gap { return false }
  whole = rest[0].text.cut(language.decimal_mark).0
  if not is_grouped("{denominator} {whole}", ' ') { return false }
  if whole.starts_with("0") { return true }
  reading = read_quantity(rest, language) else return false
  has_unit = reading.meaning is :quantity(quantity) and quantity.unit is not none
  not has_unit and (reading.size == 1 or reading.flaw == some(:unreadable_words))
}
