// Reads the cents that follow a sum, and adds them to it.
import ../deed/language { Language }
import ./amount { Amount }
import ./meaning { Quantity, Reading }
import ./scales { read_scaled_number }
import ./tokens { Found, Token, word_at }
import ./units { read_unit }

// Reads the end of "five euros and fifty cents", and gives the sum with its cents.
pub fn read_cents(sum: Quantity, rest: [Token], language: Language) -> Found<Quantity>? {
  start = try start_of_cents(sum, rest)
  cents = try read_scaled_number(rest[start..], language)
  unit = try read_unit(rest[start + cents.size..], language)
  Found {
    value: try plus_cents(sum, Quantity { amount: cents.value, unit: unit.value }),
    size: start + cents.size + unit.size,
  }
}

// Adds the end of "5 (five) euros and 50 (fifty) cents", which `read` reads as it did the sum.
pub fn with_bracketed_cents(
  reading: Reading,
  rest: [Token],
  read: fn([Token]) -> Reading?,
) -> Reading? {
  :quantity(sum) = reading.meaning else panic("this is only given a quantity")
  start = try start_of_cents(sum, rest)
  end = try read(rest[start..])
  :quantity(cents) = end.meaning else panic("`read` only reads quantities")
  Reading {
    meaning: :quantity(try plus_cents(sum, cents)),
    size: reading.size + start + end.size,
    flaw: reading.flaw else end.flaw,
    asides: reading.asides + end.asides,
  }
}

// Only a whole sum of money can have cents after it.
fn start_of_cents(sum: Quantity, rest: [Token]) -> Size? {
  if sum.amount.fraction.size > 0 or not (try sum.unit).is_currency { return none }
  if word_at(rest, 0) is "and" | "ja" { 1 } else { 0 }
}

fn plus_cents(sum: Quantity, cents: Quantity) -> Quantity? {
  if cents.unit != some(:cent) or cents.is_negative { return none }
  if cents.amount.whole.size > 2 or cents.amount.fraction.size > 0 { return none }
  var fraction = cents.amount.whole
  if fraction.size == 1 { fraction.insert(0, 0) }
  Quantity { ..sum, amount: Amount(sum.amount.whole, fraction) }
}
