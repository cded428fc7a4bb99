import ../deed/builders { term_of }

fn mentions_in(text: Str, language: Language) -> List<Mention> {
  terms = [
    term_of("Ostja, Ostjale", "Buyer"),
    term_of("Ost", "Purchase"),
    term_of("Ostuhind, Ostuhinna", "Purchase Price"),
  ]
  find_mentions(text, language, Glossary(terms, language))
}

fn found(text: Str, language: Language) -> Text {
  mentions_in(text, language).map(mention => mention.span.of(text)).join("|")
}

fn agree(estonian: Str, english: Str) -> Bool {
  mentions_in(estonian, :estonian).map(mention => mention.meaning)
    == mentions_in(english, :english).map(mention => mention.meaning)
}

test "a sentence's mentions are found in order" {
  expect found(
    "The Buyer's Purchase Price of EUR 5 (five euros) is due on 1 May 2027, under @price.",
    :english,
  ) == "Buyer|Purchase Price|EUR 5 (five euros)|1 May 2027|@price"
}

test "a term is found only in its declared forms, and with its capital" {
  expect found("Ostjale, OSTJA, ostja, Ostjaga, Ostuhinna", :estonian) == "Ostjale|OSTJA|Ostuhinna"
  expect agree("Ostuhinna", "Purchase Price") and not agree("Ostuhinna", "Purchase")
}

test "numbers that name things are compared by their spelling" {
  expect agree("punktides 3.1 ja 3.10", "clauses 3.1 and 3.10")
  expect not agree("punktides 2.2 ja 3.1", "clauses 2.2 and 3.10")
  expect not agree("78401:101:0420", "78401:101:0402")
  expect agree("Pikk 12a-5", "Pikk 12A-5") and not agree("Pikk 12a", "Pikk 12b")
  expect agree("EE38 2200 2210 2014 5685 500 eurot", "EE382200221020145685 EUR500")
}

test "a sum isn't taken for a time, a year, a day or a clause's number" {
  (before, sum) = each(
    ("at", "1.25 million euros"),
    ("at", "12.00 (twelve) euros"),
    ("in May", "2000 (two thousand) euros"),
    ("in May", "5 (five) euros"),
  )
  expect found("{before} {sum}", :english) == sum
  expect found("korter 5.\n2. 2000 eurot", :estonian) == "5|2|2000 eurot"
  expect found("clause 3.1, 12.50 euros", :english) == "3.1|12.50 euros"
  expect found("clause 3.1, 0.05%", :english) == "3.1|0.05%"
}

test "a date or a clause's number is still one when a unit happens to follow it" {
  expect found("1. märtsiks EUR 500", :estonian) == "1. märtsiks|EUR 500"
  expect found("mais 2027 tuhat eurot", :estonian) == "mais 2027|tuhat eurot"
  expect found("1. märtsi päeval", :estonian) == "1. märtsi"
  expect found("punktides 3.1 ja 3.2 EUR 500", :estonian) == "3.1|3.2|EUR 500"
}

test "an ordinal is the same number in both languages" {
  expect agree("iga kuu 10. kuupäevaks kell 14", "by the 10th day of each month at 2 p.m.")
}

const scraps: List<Text> = [
  "1",
  "500",
  "2027",
  " ",
  " ",
  ".",
  ",",
  "-",
  "(",
  ")",
  "€",
  "EUR",
  "May",
  "mai",
  "üks",
  "one",
  "sada",
  "senti",
  "and",
  "@",
  "EE",
  ":",
  "kell",
  "punkt",
  "Buyer",
  "$",
  "m",
  "k",
  "mln",
  "million",
  "koma",
  "pool",
  "half a",
  "ja",
  "first",
  "twenty",
  "–",
  "„",
  "p",
  "03",
  "½",
  "LT12 1000 0111 0100",
  "/", "1/2", "000", "third", "kolmandik", "a", "the", "year", "two thousand", "oh",
  "kahe tuhandendal",
  "esimesel", "aastal", "päeval", "JPY", "yen", "dollars", "osa", "sõnadega", "in words", "5 (",
  "1/2 (",
]

test "every digit that's typed is in exactly one mention" (picks: List<u8>, language: Language) {
  text = picks.map(pick => scraps[pick % scraps.size]).join(each("", " "))
  mentions = mentions_in(text, language)
  for at, byte in text.bytes {
    covering = mentions.count(mention => mention.span.start <= at < mention.span.end)
    expect covering == 1 or (covering == 0 and not byte.is_digit())
  }
}

test "a figure that could end a date or begin a sum goes with the sum, unless a comma parts them" {
  expect found("March 18 500 euros", :english) == "18 500 euros"
  expect found("March 18, 500 euros", :english) == "March 18|500 euros"
  expect found("1. mail 2027 EUR 500", :estonian) == "1. mail|2027 EUR|500"
  expect found("1. mail 2027, EUR 500", :estonian) == "1. mail 2027|EUR 500"
}

// Each pair goes around a phrase.
const enclosures: List<(Text, Text)> = [
  ("(", ")"), ("[", "]"), ("„", "“"), ("“", "”"), ("\"", "\""), ("‘", "’"), ("'", "'"), ("«", "»"),
  ("(„", "“)"), ("saldo:", ""), ("x=", ""),
]

test "a figure means the same inside any quotation marks or brackets" (
  number: u16,
  language: Language,
) {
  for start in ["", "-", "−", "–", ".", ",", "-€", "€"] {
    alone = mentions_in("{start}{number}", language).map(mention => mention.meaning)
    for (open, close) in enclosures {
      enclosed = mentions_in("on {open}{start}{number}{close}", language)
      expect enclosed.map(mention => mention.meaning) == alone
    }
  }
}

test "a dash after a closing quotation mark isn't a minus" {
  expect found("„Kase“-5 “Kase”-5 \"Kase\"-5", :estonian) == "5|5|5"
}

test "a foreign account ends before the sum that follows it" {
  account = each("LT12 1000 0111 0100 1000", "FI21 1234 5600 0007 85")
  expect found("{account} 500 eurot", :estonian) == "{account}|500 eurot"
}

// These are the examples that the countries' banks publish.
const accounts: List<Text> = [
  "NO93 8601 1117 947",
  "BE68 5390 0754 7034",
  "FI21 1234 5600 0007 85",
  "NL91 ABNA 0417 1643 00",
  "SI56 2633 0001 2039 086",
  "EE38 2200 2210 2014 5685",
  "LT12 1000 0111 0100 1000",
  "LV80 BANK 0000 4351 9500 1",
  "GB29 NWBK 6016 1331 9268 19",
  "SE45 5000 0000 0583 9825 7466",
  "ES91 2100 0418 4502 0005 1332",
  "FR14 2004 1010 0505 0001 3M02 606",
  "PL61 1090 1014 0000 0712 1981 2874",
]

test "an account and what follows it mean what each means alone" (number: u16, language: Language) {
  gap = each(" ", "\u{a0}", "")
  for account in accounts {
    for next in ["{number} EUR", "EUR {number}", "{100 + number % 900} €", "Swedbank"] {
      alone = mentions_in(next, language).map(mention => mention.meaning)
      together = mentions_in("{account.replace(" ", gap)} {next}", language)
      expect together[0].meaning == :code(account.replace(" ", ""))
      expect together[1..].map(mention => mention.meaning) == alone
    }
  }
}

test "an annex or an article has a number, and an area after one is still an area" {
  expect not agree("lisas 2.1", "in Annex 2.10")
  expect agree("artiklis 3.1", "in article 3.1") and agree("p. 3.1", "clause 3.1")
  expect agree("Punkti 3.1 järgi 64,5 m²", "Under clause 3.1, 64.5 m²")
}

const estonian_parts = "punktis alapunkti p p. artikkel artiklis lõige lõikes lõigus jaos jaotises peatükis paragrahvi lisa lisas lisades §"

const english_parts = "clause sub-clause Section subsection paragraph subparagraph Article Chapter Annex Appendix Schedule Exhibit cl."

type Part = Int where 1 <= it <= 9

test "a typed section number agrees with just that number, whatever each side calls it" (
  parts: (Part, Part),
  pick: u8,
) {
  number = "{parts.0}.{parts.1}"
  names = estonian_parts.words().list()
  estonian = "{names[pick % names.size]} {number}"
  for english in english_parts.words() {
    expect agree(estonian, "{english} {number}")
    expect not agree(estonian, "{english} {number}0")
    for word in [",", " and", " to"] { expect agree("2,5 korda", "{english}{word} 2.5 times") }
    for (unit, translation) in [("m²", "m²"), ("aastat", "years"), ("eurot", "euros")] {
      expect agree("{estonian}, 2,5 {unit}", "{english} {number}, 2.5 {translation}")
    }
  }
}

test "a word that only begins like a section's name cites nothing" {
  expect agree("lisatasu 2.50", "a fee of 2.5") and agree("kavas 2,5", "scheduled 2.50")
}

test "every fraction that's one character is compared" {
  spellings = "1/4 1/2 3/4 1/7 1/9 1/10 1/3 2/3 1/5 2/5 3/5 4/5 1/6 5/6 1/8 3/8 5/8 7/8"
  for own, fraction in "¼½¾⅐⅑⅒⅓⅔⅕⅖⅗⅘⅙⅚⅛⅜⅝⅞".char_list() {
    for other, spelling in spellings.words().list() {
      expect agree("{fraction} osa", "{spelling} share") == (own == other)
    }
  }
}

test "a list of typed numbers goes on past a bracket or a word for a range" {
  expect not agree("punktid 3.1 (Hind) ja 3.1", "clauses 3.1 (Price) and 3.10")
  expect agree("punktid 3.1 kuni 3.3", "clauses 3.1 through 3.3")
}

test "each typed number of a list is compared by its spelling, and no amount in or after it is" (
  picks: List<(u8, u8)>,
) {
  var text = "clauses ", codes = List<Meaning>()
  for at, (bracket, joiner) in picks {
    number = "{at % 99}.10"
    text.add(number + ["", " (Price)", "(a)", " (at 2.5 (net), or less)"][bracket % 4])
    text.add([", ", "; ", " through ", "; and "][joiner % 4])
    codes.push(:code(number))
  }

  text.add("9.9 (Area){each("; 64.5 m²", ", 2.5 years", " (net) and 2.5", " 2.5")}")
  expect mentions_in(text, :english).map(it => it.meaning).filter(it => it is :code(_))
    == codes + [:code("9.9")]
}
