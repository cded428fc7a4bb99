// What an amount can count, and how each language writes that.
import ../deed/language { Language }
import ./estonian { is_case_of }
import ./tokens { Found, Token, word_at }

// Spellings are separated by "|". An Estonian word may also take any regular case ending.
pub table Unit    | label: Str     | signs: Str   | estonian: Str                                      | english: Str {
  euro            | "EUR"          | "€|eur"      | "euro|eurot|eurone|eurose"                         | "euro|euros"
  dollar          | "USD"          | "$|usd|us $" | "dollar|dollari|dollarit|usa dollari|usa dollarit" | "dollar|dollars|us dollars"
  pound           | "GBP"          | "£|gbp"      | "nael|naela|naelsterlingi|naelsterlingit"          | "pounds sterling|pound|pounds"
  swedish_krona   | "SEK"          | "sek"        | "rootsi krooni"                                    | "swedish kronor"
  norwegian_krone | "NOK"          | "nok"        | "norra krooni"                                     | "norwegian kroner"
  swiss_franc     | "CHF"          | "chf"        | "šveitsi frangi|šveitsi franki"                    | "swiss francs"
  cent            | "cents"        | ""           | "sent|sendi|senti|eurosenti"                       | "cent|cents"
  percent         | "%"            | "%"          | "protsent|protsendi|protsenti"                     | "percent|per cent"
  square_metre    | "m²"           | "m²|m 2"     | "ruutmeeter|ruutmeetri|ruutmeetrit"                | "square metre|square metres|square meter|square meters|sq m|sqm"
  hectare         | "ha"           | "ha"         | "hektar|hektari|hektarit"                          | "hectare|hectares"
  metre           | "m"            | "m"          | "meeter|meetri|meetrit"                            | "metre|metres|meter|meters"
  kilometre       | "km"           | "km"         | "kilomeetri|kilomeetrit"                           | "kilometres|kilometers"
  day             | "days"         | ""           | "päev|päeva|päevane|päevase|kalendripäev|kalendripäeva" | "day|days|calendar day|calendar days"
  working_day     | "working days" | ""           | "tööpäev|tööpäeva"                                 | "working day|working days|business day|business days"
  banking_day     | "banking days" | ""           | "pangapäev|pangapäeva"                             | "banking day|banking days"
  week            | "weeks"        | ""           | "nädal|nädala|nädalat|nädalane|nädalase"           | "week|weeks"
  month           | "months"       | ""           | "kuu|kuud|kuune|kuuse|kalendrikuu|kalendrikuud"    | "month|months|calendar month|calendar months"
  year            | "years"        | ""           | "aasta|aastat|aastane|aastase"                     | "year|years"
}

pub fn Unit.is_currency(self) -> Bool {
  self is :euro | :dollar | :pound | :swedish_krona | :norwegian_krone | :swiss_franc
}

// The unit whose sign, such as "€" or "EUR", the tokens begin with.
pub fn read_sign(tokens: [Token]) -> Found<Unit>? {
  for unit in Unit.all {
    if spelled_size(tokens, unit.signs) is some(size) { return Found { value: unit, size } }
  }

  none
}

// The unit that the tokens begin with, as a sign or in words.
pub fn read_unit(tokens: [Token], language: Language) -> Found<Unit>? {
  for unit in Unit.all {
    spelled = match language {
      :estonian => spelled_size(tokens, unit.estonian, is_inflected: true)
      :english => spelled_size(tokens, unit.english)
    }

    if spelled is some(size) { return Found { value: unit, size } }
  }

  read_sign(tokens)
}

fn spelled_size(tokens: [Token], spellings: Str, is_inflected: Bool = false) -> Size? {
  if tokens.is_empty() { return none }
  for spelling in spellings.split('|') {
    (first, second) = spelling.cut(' ')
    if second is not none and word_at(tokens, 0) != first { continue }
    (size, last) = if second is some(word) { (2, word) } else { (1, first) }
    typed = word_at(tokens, size - 1)
    if typed == last or (is_inflected and is_case_of(typed, last)) { return size }
  }

  none
}
