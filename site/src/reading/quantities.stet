// Reads an amount with all that belongs to it, as in "EUR 1,500 (one thousand five hundred euros)".
import ../deed/language { Language }
import ./brackets { Bracket }
import ./cents { with_bracketed_cents }
import ./currencies { add_further_currencies, read_currency_before, read_unit_after }
import ./marks { figure_end }
import ./meaning { Quantity, Reading }
import ./misspellings { read_misspelled }
import ./naming { Naming }
import ./said_twice { Twice }
import ./scales { read_scale }
import ./stated_quantity { StatedQuantity, read_bracketed_quantity, read_stated_quantity }
import ./tokens { Token, is_figure_at, word_at }
import ./units { Unit }

pub fn read_quantity(tokens: [Token], language: Language) -> Reading? {
  reading = try read_with_bracket(tokens, language)
  rest = tokens[reading.size..]
  with_bracketed_cents(reading, rest, cents => read_with_bracket(cents, language)) else reading
}

// One statement, and any bracket after it that makes another.
fn read_with_bracket(tokens: [Token], language: Language) -> Reading? {
  first = try read_stated_quantity(tokens, language)
  rest = tokens[first.size..]
  if read_bracketed_quantity(rest, language, first.quantity.unit) is some(second)
      and second.value.is_spelled != first.is_spelled
      and not is_per_month(first, second, tokens) {
    return quantity_said_twice(first, second, rest[second.size..], language)
  }

  // Alone, a number word is too often something else, as in "no one" or "üks pooltest".
  if first.is_spelled and first.quantity.unit is none { return none }
  if read_misspelled(rest, first, language) is some(second) {
    reading = quantity_said_twice(first, second, rest[second.size..], language)
    return Reading { ..reading, flaw: :unreadable_words }
  }

  Reading { meaning: :quantity(first.quantity), size: first.size, flaw: first.naming.flaw() }
}

// The "kuus" of "üür kuus (500 eurot, sh vesi)" or "500 eurot (kuus, sh vesi)" isn't six.
fn is_per_month(first: StatedQuantity, second: Bracket<StatedQuantity>, tokens: [Token]) -> Bool {
  if second.remark is none { return false }
  Twice { figures, words } = Twice.of(first, second.value, first.is_spelled)
  figures.quantity.unit is not none
    and words.size == 1
    and word_at(tokens, if first.is_spelled { 0 } else { first.size + 1 }) == "kuus"
}

// What follows the bracket belongs to both statements, as in "2 (two) million euros". Either may
// leave its unit to the other, and only the figures say whether there's a minus.
fn quantity_said_twice(
  first: StatedQuantity,
  second: Bracket<StatedQuantity>,
  rest: [Token],
  language: Language,
) -> Reading {
  Twice { figures, words } = Twice.of(first, second.value, first.is_spelled)
  scale = read_scale(rest, language)
  var at = scale.size, after = Naming()
  if read_unit_after(rest[at..], language) is some(unit)
      and not (unit.value.is_currency and figures.naming.is_money() and words.naming.is_money()) {
    after.add(unit.value, rest[at..at + unit.size])
    at += unit.size
  }

  var naming =
    copy ([figures.naming, after].first_where(it => it.unit is not none) else words.naming)
  is_negative = figures.quantity.is_negative
  said = Twice {
    figures: Quantity {
      amount: figures.quantity.amount.shifted(scale.value),
      unit: naming.unit,
      is_negative,
    },
    words: Quantity {
      amount: words.quantity.amount.shifted(scale.value),
      unit: words.naming.unit else after.unit else naming.unit,
      is_negative,
    },
  }

  at += add_further_currencies(edit naming, rest[at..], language)
  reading = said.reading(first.size + second.size + at, second.asides(), it => :quantity(it))

  // A further currency may contradict the first, or say which dollar it is.
  Reading {
    ..reading,
    meaning: :quantity(Quantity { ..said.figures, unit: naming.unit }),
    flaw: reading.flaw else naming.flaw() else words.naming.flaw(),
  }
}

// The unit of the figure that the tokens begin with. It may come some way after it, as it does in
// "1.25 million euros" and "2000 (two thousand) euros".
pub fn unit_of_figure(tokens: [Token], language: Language) -> Unit? {
  if not is_figure_at(tokens, 0) { return none }

  // Nobody counts thousands in four digits, so "2027 tuhat eurot" is a year and then a sum.
  var at = figure_end(tokens)
  if tokens[0].text.to_int() is not some(1000..=9999) {
    at += read_scale(tokens[at..], language).size
  }

  if read_bracketed_quantity(tokens[at..], language) is some(words) and words.value.is_spelled {
    at += words.size
    at += read_scale(tokens[at..], language).size
  }

  read_unit_after(tokens[at..], language)?.value
}

// Whether the first figure is plainly money or a percentage, which that of "3.1 EUR 500" isn't.
pub fn is_sum_or_rate(tokens: [Token], language: Language) -> Bool {
  unit = unit_of_figure(tokens, language) else return false
  (unit.is_currency or unit == :percent) and read_currency_before(tokens[1..]) is none
}
