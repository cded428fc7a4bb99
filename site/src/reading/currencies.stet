// Decides which number a currency belongs to, since unlike other units it may stand on either side.
import ../deed/language { Language }
import ./marks { minus_size, unit_start }
import ./naming { Naming }
import ./scales { zeros_of_letter }
import ./tokens { Found, Token, is_attached_at, is_figure_at, word_at }
import ./units { Unit, read_sign, read_unit }

// A currency's sign or code that has its figure after it, as in "EUR 500".
pub fn read_currency_before(tokens: [Token]) -> Found<Unit>? {
  if not is_figure_at(tokens, 1) and not is_figure_at(tokens, 2) { return none }
  sign = try read_sign(tokens)
  has_figure = is_figure_at(tokens, sign.size + minus_size(tokens[sign.size..]))
  is_taken = is_other_unit(tokens[min(sign.size + 1, tokens.size)..])
  if sign.value.is_currency and has_figure and not is_taken { sign } else { none }
}

// The 10 of "500 EUR 10 days" has a unit of its own, so it doesn't take the currency. Only English
// needs asking, since Estonian gives a currency between two figures to the first anyway. So this
// knows the English names in either passage, with the signs that both share, such as "%".
fn is_other_unit(tokens: [Token]) -> Bool {
  read_unit(tokens, :english) is some(unit)
    and not unit.value.is_currency
    and zeros_of_letter(tokens) is none
}

// The unit of the number before these tokens, which may be any unit.
pub fn read_unit_after(tokens: [Token], language: Language) -> Found<Unit>? {
  // In "flat 5 EUR 900" the currency belongs to the next figure, but in "900 € 5 päeva" it doesn't.
  if read_currency_before(tokens) is some(currency)
      and (language == :english or is_attached_at(tokens, currency.size)) {
    return none
  }

  start = unit_start(tokens)
  unit = try read_unit(tokens[start..], language)
  Found { value: unit.value, size: start + unit.size }
}

pub fn begins_with_currency(tokens: [Token], language: Language) -> Bool {
  read_unit_after(tokens, language) is some(unit) and unit.value.is_currency
}

// The first of two currencies before a figure, as in "CAD $500".
pub fn read_outer_currency(tokens: [Token]) -> Found<Unit>? {
  if not is_figure_at(tokens, 2) and not is_figure_at(tokens, 3) { return none }
  sign = try read_sign(tokens)
  is_outer = sign.value.is_currency and read_currency_before(tokens[sign.size..]) is not none
  if is_outer { sign } else { none }
}

// Adds the currencies that follow a sum which has one already, and returns their size.
pub fn add_further_currencies(edit naming: Naming, tokens: [Token], language: Language) -> Size {
  var at = 0
  while naming.is_money() and read_further_currency(tokens[at..], language) is some(currency) {
    naming.add(currency.value, tokens[at..at + currency.size])
    at += currency.size
  }

  at
}

// These follow the currency that a sum is measured against, as in "1,08 dollarit euro kohta".
const rate_stems: List<Text> = ["kohta", "kurs", "ekvivalen", "equivalent"]

fn read_further_currency(tokens: [Token], language: Language) -> Found<Unit>? {
  if word_at(tokens, 0) == "(" {
    inside = try read_unit(tokens[1..], language)
    if not inside.value.is_currency or word_at(tokens, inside.size + 1) != ")" { return none }
    return Found { value: inside.value, size: inside.size + 2 }
  }

  unit = try read_unit_after(tokens, language)
  is_further = unit.value.is_currency
    and read_currency_before(tokens[unit.size - 1..]) is none
    and not rate_stems.any(stem => word_at(tokens, unit.size).starts_with(stem))
  if is_further { unit } else { none }
}
