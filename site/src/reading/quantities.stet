// Reads an amount with all that belongs to it, as in "EUR 1,500 (one thousand five hundred euros)".
import ../deed/language { Language }
import ./amount { Amount }
import ./brackets { Bracket, bracket_size, count_number_words, is_filler, read_bracket }
import ./currencies {
  add_further_currencies, read_currency_before, read_outer_currency, read_unit_after,
}
import ./marks { begins_with_hyphen, figure_end, final_dash_size, minus_size, unit_start }
import ./meaning { Quantity, Reading }
import ./naming { Naming }
import ./number_words { word_values }
import ./said_twice { Twice }
import ./scales { read_scale, read_scaled_number }
import ./tokens { Found, Token, is_figure_at, word_at }
import ./units { Unit, read_unit }

// One statement of a quantity. A deed often makes two, in figures and then in words.
type StatedQuantity { quantity: Quantity, naming: Naming, size: Size, is_spelled: Bool }

pub fn read_quantity(tokens: [Token], language: Language) -> Reading? {
  reading = try read_with_bracket(tokens, language)
  with_bracketed_cents(reading, tokens[reading.size..], language) else reading
}

// One statement, and any bracket after it that makes another.
fn read_with_bracket(tokens: [Token], language: Language) -> Reading? {
  first = try read_stated_quantity(tokens, language)
  rest = tokens[first.size..]
  if read_bracketed(rest, language, first.quantity.unit) is some(second)
      and second.value.is_spelled != first.is_spelled
      and not is_per_month(first, second, tokens) {
    return quantity_said_twice(first, second, rest[second.size..], language)
  }

  // Alone, a number word is too often something else, as in "no one" or "üks pooltest".
  if first.is_spelled and first.quantity.unit is none { return none }
  if read_misspelled(rest, first, language) is some(second) {
    reading = quantity_said_twice(first, second, rest[second.size..], language)
    return Reading { ..reading, flaw: :unreadable_words }
  }

  Reading { meaning: :quantity(first.quantity), size: first.size, flaw: first.naming.flaw() }
}

// The "kuus" of "üür kuus (500 eurot, sh vesi)" or "500 eurot (kuus, sh vesi)" isn't six.
fn is_per_month(first: StatedQuantity, second: Bracket<StatedQuantity>, tokens: [Token]) -> Bool {
  if second.remark is none { return false }
  Twice { figures, words } = Twice.of(first, second.value, first.is_spelled)
  figures.quantity.unit is not none
    and words.size == 1
    and word_at(tokens, if first.is_spelled { 0 } else { first.size + 1 }) == "kuus"
}

// What follows the bracket belongs to both statements, as in "2 (two) million euros". Either may
// leave its unit to the other, and only the figures say whether there's a minus.
fn quantity_said_twice(
  first: StatedQuantity,
  second: Bracket<StatedQuantity>,
  rest: [Token],
  language: Language,
) -> Reading {
  Twice { figures, words } = Twice.of(first, second.value, first.is_spelled)
  scale = read_scale(rest, language)
  var at = scale.size, after = Naming()
  if read_unit_after(rest[at..], language) is some(unit)
      and not (unit.value.is_currency() and figures.naming.is_money() and words.naming.is_money()) {
    after.add(unit.value, rest[at..at + unit.size])
    at += unit.size
  }

  var naming =
    copy ([figures.naming, after].first_where(it => it.unit is not none) else words.naming)
  is_negative = figures.quantity.is_negative
  said = Twice {
    figures: Quantity {
      amount: figures.quantity.amount.shifted(scale.value),
      unit: naming.unit,
      is_negative,
    },
    words: Quantity {
      amount: words.quantity.amount.shifted(scale.value),
      unit: words.naming.unit else after.unit else naming.unit,
      is_negative,
    },
  }

  at += add_further_currencies(edit naming, rest[at..], language)
  reading = said.reading(first.size + second.size + at, second.asides(), it => :quantity(it))

  // A further currency may contradict the first, or say which dollar it is.
  Reading {
    ..reading,
    meaning: :quantity(Quantity { ..said.figures, unit: naming.unit }),
    flaw: reading.flaw else naming.flaw() else words.naming.flaw(),
  }
}

fn read_bracketed(
  tokens: [Token],
  language: Language,
  unit_before: Unit? = none,
) -> Bracket<StatedQuantity>? {
  read_bracket(tokens, language, inside => {
    whole = try read_stated_quantity(inside, language, unit_before)

    // The cents of "five euros, 50 cents" are no remark.
    with_comma = StatedQuantity { ..whole, size: whole.size + 1 }
    cents = if word_at(inside, whole.size) == "," {
      with_cents(with_comma, inside[with_comma.size..], language)
    } else {
      none
    }

    stated = cents else whole
    has_only = word_at(inside, stated.size) == "only"
    Found { value: stated, size: if has_only { stated.size + 1 } else { stated.size } }
  })
}

// A bracket that's plainly meant to spell a number out, but doesn't. It's taken to say `first`.
fn read_misspelled(
  tokens: [Token],
  first: StatedQuantity,
  language: Language,
) -> Bracket<StatedQuantity>? {
  size = try bracket_size(tokens)
  if read_bracketed(tokens, language) is not none { return none }
  is_before_unit = is_unit_next(tokens[size..], language)
  read_bracket(tokens, language, words => {
    // One odd word says little if the bracket has more, as that of "5 (net, at most) euros" does.
    numbers = count_number_words(words, language)
    is_meant = numbers is some(2..)
      or (is_before_unit and numbers is not none and words.size == size - 2)
      or (is_before_unit and numbers == 1 and first.quantity.unit is none)
      or has_unknown_count(words, language, first.quantity.unit)
    if is_meant { Found { value: first, size: words.size } } else { none }
  })
}

// Whether a unit follows a bracket. One after a hyphen doesn't count, and nor does one that has a
// figure straight after it, which it may belong to.
fn is_unit_next(tokens: [Token], language: Language) -> Bool {
  start = unit_start(tokens)
  not begins_with_hyphen(tokens)
    and read_unit(tokens[start..], language) is not none
    and not is_figure_at(tokens, start + 1)
}

// Whether the only word that's unknown comes before "thousand", as in "fourty thousand US dollars".
fn has_unknown_count(words: [Token], language: Language, unit_before: Unit?) -> Bool {
  at = known_size(words, language)
  if word_at(words, at + 1) is not "tuhat" | "miljonit" | "thousand" | "million" { return false }
  var end = at + 1 + known_size(words[at + 1..], language)
  end += unit_before?.read_name(words[end..], language)?.size else 0
  words[at].kind == :word and end + known_size(words[end..], language) == words.size
}

// How many of these tokens, from the first on, have a place among a sum's words.
fn known_size(words: [Token], language: Language) -> Size {
  var at = 0
  while words.get(at) is some(word) {
    is_known = word_values(word.lower, language) is not none or is_filler(word, language)
    at += read_unit(words[at..], language)?.size else if is_known { 1 } else { break }
  }

  at
}

// In a bracket, `unit_before` is the unit of the statement before it, which may be named in full.
fn read_stated_quantity(
  tokens: [Token],
  language: Language,
  unit_before: Unit? = none,
) -> StatedQuantity? {
  var at = minus_size(tokens), naming = Naming()
  var is_negative = at > 0
  if read_outer_currency(tokens[at..]) is some(currency) {
    naming.add(currency.value, tokens[at..at + currency.size])
    at += currency.size
  }

  if read_currency_before(tokens[at..]) is some(currency) {
    naming.add(currency.value, tokens[at..at + currency.size])
    at += currency.size
    if not is_figure_at(tokens, at) { (is_negative, at) = (true, at + 1) }
  }

  is_spelled = not is_figure_at(tokens, at)
  number = try read_scaled_number(tokens[at..], language, is_money: naming.is_money())
  at += number.size
  named = if is_spelled and unit_before is some(own) {
    own.read_name(tokens[at..], language)
  } else {
    none
  }

  if (named else read_unit_after(tokens[at..], language)) is some(after)
      and (naming.unit is none or (naming.is_bare_dollar and after.value.is_dollar())) {
    naming.add(after.value, tokens[at..at + after.size])
    at += after.size
  }

  at += add_further_currencies(edit naming, tokens[at..], language)
  if naming.is_money() { at += final_dash_size(tokens[at..]) }
  stated = StatedQuantity {
    quantity: Quantity { amount: number.value, unit: naming.unit, is_negative },
    naming,
    size: at,
    is_spelled,
  }

  with_cents(stated, tokens[at..], language) else stated
}

// The unit of the figure that the tokens begin with. It may come some way after it, as it does in
// "1.25 million euros" and "2000 (two thousand) euros".
pub fn unit_of_figure(tokens: [Token], language: Language) -> Unit? {
  if not is_figure_at(tokens, 0) { return none }

  // Nobody counts thousands in four digits, so "2027 tuhat eurot" is a year and then a sum.
  var at = figure_end(tokens)
  if tokens[0].text.to_int() is not some(1000..=9999) {
    at += read_scale(tokens[at..], language).size
  }

  if read_bracketed(tokens[at..], language) is some(words) and words.value.is_spelled {
    at += words.size
    at += read_scale(tokens[at..], language).size
  }

  read_unit_after(tokens[at..], language)?.value
}

// Whether the first figure is plainly money or a percentage, which that of "3.1 EUR 500" isn't.
pub fn is_sum_or_rate(tokens: [Token], language: Language) -> Bool {
  unit = unit_of_figure(tokens, language) else return false
  (unit.is_currency() or unit == :percent) and read_currency_before(tokens[1..]) is none
}

// Adds the end of "five euros and fifty cents".
fn with_cents(stated: StatedQuantity, rest: [Token], language: Language) -> StatedQuantity? {
  start = try start_of_cents(stated.quantity, rest)
  cents = try read_scaled_number(rest[start..], language)
  unit = try read_unit(rest[start + cents.size..], language)
  StatedQuantity {
    ..stated,
    quantity: try plus_cents(stated.quantity, Quantity { amount: cents.value, unit: unit.value }),
    size: stated.size + start + cents.size + unit.size,
  }
}

// Adds the end of "5 (five) euros and 50 (fifty) cents".
fn with_bracketed_cents(reading: Reading, rest: [Token], language: Language) -> Reading? {
  :quantity(sum) = reading.meaning else panic("this is only given a quantity")
  start = try start_of_cents(sum, rest)
  end = try read_with_bracket(rest[start..], language)
  :quantity(cents) = end.meaning else panic("read_with_bracket only reads quantities")
  Reading {
    meaning: :quantity(try plus_cents(sum, cents)),
    size: reading.size + start + end.size,
    flaw: reading.flaw else end.flaw,
    asides: reading.asides + end.asides,
  }
}

// Only a whole sum of money can have cents after it.
fn start_of_cents(sum: Quantity, rest: [Token]) -> Size? {
  if sum.amount.fraction.size > 0 or not (try sum.unit).is_currency() { return none }
  if word_at(rest, 0) is "and" | "ja" { 1 } else { 0 }
}

fn plus_cents(sum: Quantity, cents: Quantity) -> Quantity? {
  if cents.unit != some(:cent) or cents.is_negative { return none }
  if cents.amount.whole.size > 2 or cents.amount.fraction.size > 0 { return none }
  var fraction = cents.amount.whole
  if fraction.size == 1 { fraction.insert(0, 0) }
  Quantity { ..sum, amount: Amount(sum.amount.whole, fraction) }
}
