// What an amount can count, and how each language writes that.
import ../deed/language { Language }
import ./estonian { is_case_of }
import ./tokens { Found, Token, word_at }

// Spellings are separated by "|". An Estonian word may also take any regular case ending.
pub table Unit      | label: Str     | signs: Str            | estonian: Str                                   | english: Str {
  euro              | "EUR"          | "€|eur"               | "euro|eurot|eurone|eurose"                      | "euro|euros"
  dollar            | "USD"          | "$|usd|us$|us $|usd$" | "dollar|dollari|dollarit|usa dollar|usa dollari|usa dollarit" | "dollar|dollars|us dollar|us dollars"
  canadian_dollar   | "CAD"          | "cad|c$|ca$"          | "kanada dollar|kanada dollari|kanada dollarit"  | "canadian dollar|canadian dollars"
  australian_dollar | "AUD"          | "aud|a$|au$"          | "austraalia dollar|austraalia dollari|austraalia dollarit" | "australian dollar|australian dollars"
  pound             | "GBP"          | "£|gbp"               | "nael|naela|naelsterling|naelsterlingi|naelsterlingit" | "pound sterling|pounds sterling|pound|pounds"
  swedish_krona     | "SEK"          | "sek"                 | "rootsi kroon|rootsi krooni"                    | "swedish krona|swedish kronor"
  norwegian_krone   | "NOK"          | "nok"                 | "norra kroon|norra krooni"                      | "norwegian krone|norwegian kroner"
  danish_krone      | "DKK"          | "dkk"                 | "taani kroon|taani krooni"                      | "danish krone|danish kroner"
  zloty             | "PLN"          | "pln"                 | "zlott|zloti|zlotti|poola zlott|poola zloti|poola zlotti" | "zloty|zlotys|polish zloty|polish zlotys"
  swiss_franc       | "CHF"          | "chf"                 | "šveitsi frank|šveitsi frangi|šveitsi franki"   | "swiss franc|swiss francs"
  cent              | "cents"        | ""                    | "sent|sendi|senti|eurosent|eurosendi|eurosenti" | "cent|cents|euro cent|euro cents"
  percent           | "%"            | "%"                   | "protsent|protsendi|protsenti"                  | "percent|per cent"
  square_metre      | "m²"           | "m²|m 2"              | "ruutmeeter|ruutmeetri|ruutmeetrit"             | "square metre|square metres|square meter|square meters|sq m|sqm"
  hectare           | "ha"           | "ha"                  | "hektar|hektari|hektarit"                       | "hectare|hectares"
  metre             | "m"            | "m"                   | "meeter|meetri|meetrit"                         | "metre|metres|meter|meters"
  kilometre         | "km"           | "km"                  | "kilomeeter|kilomeetri|kilomeetrit"             | "kilometre|kilometres|kilometer|kilometers"
  day               | "days"         | ""                    | "päev|päeva|päevane|päevase|kalendripäev|kalendripäeva" | "day|days|calendar day|calendar days"
  working_day       | "working days" | ""                    | "tööpäev|tööpäeva"                              | "working day|working days|business day|business days"
  banking_day       | "banking days" | ""                    | "pangapäev|pangapäeva"                          | "banking day|banking days"
  week              | "weeks"        | ""                    | "nädal|nädala|nädalat|nädalane|nädalase"        | "week|weeks"
  month             | "months"       | ""                    | "kuu|kuud|kuune|kuuse|kalendrikuu|kalendrikuud" | "month|months|calendar month|calendar months"
  year              | "years"        | ""                    | "aasta|aastat|aastane|aastase"                  | "year|years"
}

pub fn Unit.is_currency(self) -> Bool {
  @is_dollar()
    or self is :euro | :pound | :zloty | :swiss_franc
    or self is :swedish_krona | :norwegian_krone | :danish_krone
}

pub fn Unit.is_dollar(self) -> Bool { self is :dollar | :canadian_dollar | :australian_dollar }

// The unit whose sign, such as "€" or "EUR", the tokens begin with.
pub fn read_sign(tokens: [Token]) -> Found<Unit>? {
  for unit in Unit.all {
    if spelled_size(tokens, unit.signs) is some(size) { return Found { value: unit, size } }
  }

  none
}

// The unit that the tokens begin with, as a sign or in words. The longest name wins, so "euro
// cents" aren't euros.
pub fn read_unit(tokens: [Token], language: Language) -> Found<Unit>? {
  var longest: Found<Unit>? = none
  for unit in Unit.all {
    spelled = match language {
      :estonian => spelled_size(tokens, unit.estonian, is_inflected: true)
      :english => spelled_size(tokens, unit.english)
    }

    if spelled is some(size) and size > (longest?.size else 0) {
      longest = Found { value: unit, size }
    }
  }

  longest else read_sign(tokens)
}

fn spelled_size(tokens: [Token], spellings: Str, is_inflected: Bool = false) -> Size? {
  if tokens.is_empty() { return none }
  for spelling in spellings.split('|') {
    (first, second) = spelling.cut(' ')
    if second is not none and word_at(tokens, 0) != first { continue }
    (size, last) = if second is some(word) { (2, word) } else { (1, first) }
    typed = word_at(tokens, size - 1)
    if typed == last or (is_inflected and is_case_of(typed, last)) { return size }
  }

  none
}
