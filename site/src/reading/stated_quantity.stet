// Reads one statement of a quantity. A deed often makes two, in figures and then in words.
import ../deed/language { Language }
import ./brackets { Bracket, read_bracket }
import ./cents { read_cents }
import ./currencies {
  add_further_currencies, read_currency_before, read_outer_currency, read_unit_after,
}
import ./marks { final_dash_size, minus_size }
import ./meaning { Quantity }
import ./naming { Naming }
import ./scales { read_scaled_number }
import ./tokens { Found, Token, is_figure_at, word_at }
import ./units { Unit }

pub data StatedQuantity { quantity: Quantity, naming: Naming, size: Size, is_spelled: Bool }

// In a bracket, `unit_before` is the unit of the statement before it, which may be named in full.
pub fn read_stated_quantity(
  tokens: [Token],
  language: Language,
  unit_before: Unit? = none,
) -> StatedQuantity? {
  var at = minus_size(tokens), naming = Naming()
  var is_negative = at > 0
  if read_outer_currency(tokens[at..]) is some(currency) {
    naming.add(currency.value, tokens[at..at + currency.size])
    at += currency.size
  }

  if read_currency_before(tokens[at..]) is some(currency) {
    naming.add(currency.value, tokens[at..at + currency.size])
    at += currency.size
    if not is_figure_at(tokens, at) { (is_negative, at) = (true, at + 1) }
  }

  is_spelled = not is_figure_at(tokens, at)
  number = try read_scaled_number(tokens[at..], language, is_money: naming.is_money())
  at += number.size
  named = if is_spelled and unit_before is some(own) {
    own.read_name(tokens[at..], language)
  } else {
    none
  }

  if (named else read_unit_after(tokens[at..], language)) is some(after)
      and (naming.unit is none or (naming.is_bare_dollar and after.value.is_dollar())) {
    naming.add(after.value, tokens[at..at + after.size])
    at += after.size
  }

  at += add_further_currencies(edit naming, tokens[at..], language)
  if naming.is_money() { at += final_dash_size(tokens[at..]) }
  stated = StatedQuantity {
    quantity: Quantity { amount: number.value, unit: naming.unit, is_negative },
    naming,
    size: at,
    is_spelled,
  }

  stated.with_cents(tokens, at, language) else stated
}

// A bracket that holds just one statement, apart from any lead-in and any remark.
pub fn read_bracketed_quantity(
  tokens: [Token],
  language: Language,
  unit_before: Unit? = none,
) -> Bracket<StatedQuantity>? {
  read_bracket(tokens, language, inside => {
    whole = try read_stated_quantity(inside, language, unit_before)

    // The cents of "five euros, 50 cents" are no remark.
    has_comma = word_at(inside, whole.size) == ","
    longer = if has_comma { whole.with_cents(inside, whole.size + 1, language) } else { none }
    stated = longer else whole
    has_only = word_at(inside, stated.size) == "only"
    Found { value: stated, size: if has_only { stated.size + 1 } else { stated.size } }
  })
}

// Takes in the cents at this position, where `tokens` begin with the statement itself.
fn StatedQuantity.with_cents(
  self,
  tokens: [Token],
  at: Size,
  language: Language,
) -> StatedQuantity? {
  sum = try read_cents(@quantity, tokens[at..], language)
  StatedQuantity { ..self, quantity: sum.value, size: at + sum.size }
}
