// What an amount can count, and how each language writes that.
import ../deed/language { Language }
import ./estonian { is_case_of }
import ./tokens { Found, Token, word_at }

// Spellings are separated by "|". An Estonian word may also take any regular case ending. A sign
// that's in capitals here has to be typed in them, since "try" and "rub" are words.
pub table Unit       | label: Str     | is_currency: Bool | signs: Str            | estonian: Str                            | english: Str {
  euro               | "EUR"          | true              | "€|eur"               | "euro|eurot|eurone|eurose"               | "euro|euros"
  dollar             | "USD"          | true              | "$|usd|us$|us $|usd$" | "dollar|dollari|dollarit|usa dollar|usa dollari|usa dollarit" | "dollar|dollars|us dollar|us dollars"
  canadian_dollar    | "CAD"          | true              | "cad|c$|ca$"          | "kanada dollar|kanada dollari|kanada dollarit" | "canadian dollar|canadian dollars"
  australian_dollar  | "AUD"          | true              | "aud|a$|au$"          | "austraalia dollar|austraalia dollari|austraalia dollarit" | "australian dollar|australian dollars"
  pound              | "GBP"          | true              | "£|gbp"               | "nael|naela|naelsterling|naelsterlingi|naelsterlingit" | "pound sterling|pounds sterling|pound|pounds"
  swedish_krona      | "SEK"          | true              | "sek"                 | "rootsi kroon|rootsi krooni"             | "swedish krona|swedish kronor"
  norwegian_krone    | "NOK"          | true              | "nok"                 | "norra kroon|norra krooni"               | "norwegian krone|norwegian kroner"
  danish_krone       | "DKK"          | true              | "dkk"                 | "taani kroon|taani krooni"               | "danish krone|danish kroner"
  zloty              | "PLN"          | true              | "pln"                 | "zlott|zloti|zlotti|poola zlott|poola zloti|poola zlotti" | "zloty|zlotys|polish zloty|polish zlotys"
  swiss_franc        | "CHF"          | true              | "chf"                 | "šveitsi frank|šveitsi frangi|šveitsi franki" | "swiss franc|swiss francs"
  kroon              | "EEK"          | true              | "EEK"                 | "eesti kroon|eesti krooni"               | "estonian kroon|estonian kroons"
  dirham             | "AED"          | true              | "AED"                 | ""                                       | ""
  yuan               | "CNY"          | true              | "CNY"                 | ""                                       | ""
  czech_koruna       | "CZK"          | true              | "CZK"                 | ""                                       | ""
  hong_kong_dollar   | "HKD"          | true              | "HKD"                 | ""                                       | ""
  forint             | "HUF"          | true              | "HUF"                 | ""                                       | ""
  shekel             | "ILS"          | true              | "ILS"                 | ""                                       | ""
  rupee              | "INR"          | true              | "INR"                 | ""                                       | ""
  icelandic_krona    | "ISK"          | true              | "ISK"                 | ""                                       | ""
  yen                | "JPY"          | true              | "JPY"                 | ""                                       | ""
  new_zealand_dollar | "NZD"          | true              | "NZD"                 | ""                                       | ""
  rouble             | "RUB"          | true              | "RUB"                 | ""                                       | ""
  singapore_dollar   | "SGD"          | true              | "SGD"                 | ""                                       | ""
  lira               | "TRY"          | true              | "TRY"                 | ""                                       | ""
  hryvnia            | "UAH"          | true              | "UAH"                 | ""                                       | ""
  cent               | "cents"        | false             | ""                    | "sent|sendi|senti|eurosent|eurosendi|eurosenti" | "cent|cents|euro cent|euro cents"
  percent            | "%"            | false             | "%"                   | "protsent|protsendi|protsenti"           | "percent|per cent"
  square_metre       | "m²"           | false             | "m²|m 2"              | "ruutmeeter|ruutmeetri|ruutmeetrit"      | "square metre|square metres|square meter|square meters|sq m|sqm"
  hectare            | "ha"           | false             | "ha"                  | "hektar|hektari|hektarit"                | "hectare|hectares"
  metre              | "m"            | false             | "m"                   | "meeter|meetri|meetrit"                  | "metre|metres|meter|meters"
  kilometre          | "km"           | false             | "km"                  | "kilomeeter|kilomeetri|kilomeetrit"      | "kilometre|kilometres|kilometer|kilometers"
  day                | "days"         | false             | ""                    | "päev|päeva|päevane|päevase|kalendripäev|kalendripäeva" | "day|days|calendar day|calendar days"
  working_day        | "working days" | false             | ""                    | "tööpäev|tööpäeva"                       | "working day|working days|business day|business days"
  banking_day        | "banking days" | false             | ""                    | "pangapäev|pangapäeva"                   | "banking day|banking days"
  week               | "weeks"        | false             | ""                    | "nädal|nädala|nädalat|nädalane|nädalase" | "week|weeks"
  month              | "months"       | false             | ""                    | "kuu|kuud|kuune|kuuse|kalendrikuu|kalendrikuud" | "month|months|calendar month|calendar months"
  year               | "years"        | false             | ""                    | "aasta|aastat|aastane|aastase"           | "year|years"
}

pub fn Unit.is_dollar(self) -> Bool {
  self is :dollar | :canadian_dollar | :australian_dollar
    or self is :hong_kong_dollar | :new_zealand_dollar | :singapore_dollar
}

// How a currency's name begins in either language, for those whose names aren't read as units.
table name_stems(unit: Unit) -> Str {
  :kroon or :czech_koruna or :icelandic_krona => "kroon korun kron krón crown"
  :hong_kong_dollar or :new_zealand_dollar or :singapore_dollar => "dollar"
  :dirham                                     => "dirham"
  :yuan                                       => "jüaan yuan renminbi"
  :forint                                     => "forint"
  :shekel                                     => "seek šeek shekel"
  :rupee                                      => "ruupia rupee"
  :yen                                        => "jeen yen"
  :rouble                                     => "rubla rouble ruble"
  :lira                                       => "liir lira"
  :hryvnia                                    => "grivna hryvn"
  else                                        => ""
}

// Reads such a name with any country's, which ends the words of "JPY 5 (five Japanese yen)".
pub fn Unit.read_name(self, tokens: [Token], language: Language) -> Found<Unit>? {
  // "Canadian dollars" name another currency.
  if read_unit(tokens, language) is some(listed) and listed.size > 1 { return none }
  for at, token in tokens {
    if name_stems(self).words().any(stem => token.lower.starts_with(stem)) {
      return Found { value: self, size: at + 1 }
    }

    if token.text == token.lower and token.text != "-" { break }
  }

  none
}

// The unit whose sign, such as "€" or "EUR", the tokens begin with.
pub fn read_sign(tokens: [Token]) -> Found<Unit>? {
  for unit in Unit.all {
    if spelled_size(tokens, unit.signs) is some(size) { return Found { value: unit, size } }
  }

  none
}

// The unit that the tokens begin with, as a sign or in words. The longest name wins, so "euro
// cents" aren't euros.
pub fn read_unit(tokens: [Token], language: Language) -> Found<Unit>? {
  var longest: Found<Unit>? = none
  for unit in Unit.all {
    spelled = match language {
      :estonian => spelled_size(tokens, unit.estonian, is_inflected: true)
      :english => spelled_size(tokens, unit.english)
    }

    if spelled is some(size) and size > (longest?.size else 0) {
      longest = Found { value: unit, size }
    }
  }

  longest else read_sign(tokens)
}

fn spelled_size(tokens: [Token], spellings: Str, is_inflected: Bool = false) -> Size? {
  if tokens.is_empty() or spellings.is_empty() { return none }
  for spelling in spellings.split('|') {
    (first, second) = spelling.cut(' ')
    if second is not none and word_at(tokens, 0) != first { continue }
    (size, last) = if second is some(word) { (2, word) } else { (1, first) }
    typed = word_at(tokens, size - 1)
    if tokens[0].text == spelling { return size }
    if typed == last or (is_inflected and is_case_of(typed, last)) { return size }
  }

  none
}
