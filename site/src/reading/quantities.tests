import ./tokens { tokenize }

// The quantity, then any flaw, then whatever was left unread.
fn reads(text: Str, language: Language) -> Text {
  words = tokenize(text)
  reading = read_quantity(words, language) else return "unread"
  :quantity(quantity) = reading.meaning else return "no quantity"
  flaw = match reading.flaw {
    some(:words_differ(:quantity(said))) => " but {said.text()}"
    some(_) => " misspelled"
    none => ""
  }

  "{quantity.text()}{flaw}|{text[words[reading.size - 1].span.end..]}".trim_suffix("|")
}

test "a sum is the same wherever its currency stands" {
  expect reads(
    each("1 500,5 eurot", "1500,50€", "EUR 1.500,50", "1500,5 euroni", "1500 eurot ja 50 senti"),
    :estonian,
  ) == "1 500.50 EUR"
  expect reads(each("€1,500.50", "EUR1500.5", "1,500.50 euros", "1.5005 thousand euros"), :english)
    == "1 500.50 EUR"
  expect reads("1,2 miljonit USA dollarit", :estonian) == reads("US$1,200,000", :english)
  expect reads("500.- eurot", :estonian) == "500 EUR"
}

test "working days aren't days" {
  expect reads("kümne tööpäeva jooksul", :estonian) == "10 working days| jooksul"
  expect reads("ten (10) calendar days", :english) == "10 days"
  expect reads("1-month notice", :english) == "1 month| notice"
  expect reads("64,5 m2", :estonian) == reads("64.5 square metres", :english)
}

test "words beside a figure have to say the same" {
  expect reads("2500 (kaks tuhat viissada) eurot", :estonian) == "2 500 EUR"
  expect reads("EUR 2.05 (two euros and five cents)", :english) == "2.05 EUR"
  expect reads("2500 (kaks tuhat viiskümmend) eurot", :estonian) == "2 500 EUR but 2 050 EUR"
  expect reads("EUR 100 (one hundred dollars)", :english) == "100 EUR but 100 USD"
  expect reads("thirty (13) days", :english) == "13 days but 30 days"
  expect reads("180 (one hundred and eigthy) euros", :english) == "180 EUR misspelled"
}

test "a bracket that doesn't say its figure again is left to be read by itself" {
  expect reads("10% (EUR 500)", :english) == "10 %| (EUR 500)"
  expect reads("2 (one indoor, one outdoor)", :english) == "2| (one indoor, one outdoor)"
}

test "a currency between two figures goes with the one that the language puts it by" {
  expect reads("5 EUR 900", :english) == "5| EUR 900"
  expect reads("900 € 5 päeva jooksul", :estonian) == "900 EUR| 5 päeva jooksul"
}

test "a minus counts, and a number word alone doesn't" {
  expect reads(each("-€5", "EUR -5", "−5 euros"), :english) == "−5 EUR"
  expect reads("one of them", :english) == "unread"
}

test "a minus counts in Estonian" {
  expect reads(each("-5 eurot", "–5 €", "EUR −5"), :estonian) == "−5 EUR"
}

test "each word for thousands, millions or billions multiplies its figure" {
  (estonian, english, value) = each(
    ("tuhat tuhande", "thousand", "1 250 EUR"),
    ("miljon miljoni miljonit mln", "million", "1 250 000 EUR"),
    ("miljard miljardi miljardit", "billion", "1 250 000 000 EUR"),
  )
  for word in estonian.words() { expect reads("1,25 {word} eurot", :estonian) == value }
  expect reads("€1.25 {english}", :english) == value
}

test "a sum keeps its millions after decimals in words, after a bracket, and when they're short" {
  expect reads(
    each("kaks koma viis miljonit eurot", "2,5 miljonist eurost", "2,5 mln. eurot"),
    :estonian,
  ) == "2 500 000 EUR"
  expect reads(
    each("two point five million euros", "EUR 2.5 (two point five) million", "€2,500k"),
    :english,
  ) == "2 500 000 EUR"
}

test "half a million isn't a million" {
  expect reads("pool miljonit eurot", :estonian) == "500 000 EUR"
  expect reads("half a million euros", :english) == "500 000 EUR"
}

test "cents belong to a sum that has its words in a bracket" {
  expect reads("100 (sada) eurot ja 50 (viiskümmend) senti", :estonian) == "100.50 EUR"
}
