import ../deed/builders { deed_of, term_of }
import ../deed/deed { Term }
import ./verdicts { reviewed, underlined }

const terms: List<Term> = [
  term_of("Ostja, Ostjale", "Buyer"),
  term_of("Müüja", "Seller"),
  term_of("1. Osamakse", "First Instalment"),
]

test "the same things in another order and spelling agree" {
  expect underlined(
    reviewed("1. mail 2027 Ostjale 1 500,50 eurot", "€1,500.5 to the Buyer on 01/05/2027", terms)
  ) == []
  expect underlined(reviewed("1. Osamakse", "First Instalment", terms)) == []
}

test "the same spelling can be another amount" {
  expect underlined(reviewed("1,500 eurot ja 7%", "1,500 euros and 7%", terms))
    == ["1,500 eurot / 1,500 euros"]
  expect underlined(reviewed("500 eurot", "500 dollars", terms)) == ["500 eurot / 500 dollars"]
}

test "what's on one side only is underlined there" {
  expect underlined(reviewed("Müüja", "Buyer, by 1 May", terms)) == [" / 1 May", "Müüja / Buyer"]
}

test "a figure has to be repeated as often, but a term doesn't" {
  expect underlined(reviewed("5, 5 ja 7", "5, 7 and 7", terms)) == ["5+5 / 7+7"]
  expect underlined(reviewed("Ostja, Ostjale", "The Buyer, to him", terms)) == []
}

test "a hole is one warning, and the next clause is still compared with its own translation" {
  deed = deed_of([(:clause, "5 ja 6", "\u{a0} "), (:clause, "7", "7"), (:clause, "", "")])
  expect review_deed(deed).flat_map(underlined) == ["5+6 / ", " / "]
}

test "a mistake that both sides share is still found" {
  expect underlined(reviewed("31.04.2027", "31 April 2027", terms))
    == ["31.04.2027 / 31 April 2027"]
}

test "a reference needs exactly one numbered clause with its label" {
  var deed = deed_of([(:clause, "@Hind", "@hind"), (:clause, "a", "a"), (:clause, "b", "b")])
  expect review_deed(deed).flat_map(underlined) == ["@Hind / @hind"]
  deed.set_label(2, "hind")
  expect review_deed(deed).flat_map(underlined) == []
  deed.set_label(3, "hind")
  expect review_deed(deed).flat_map(underlined) == ["@Hind / @hind"]
  deed.set_kind(2, :unnumbered)
  expect review_deed(deed).flat_map(underlined) == []
}

test "slips that could pass for agreement are warned of" {
  (estonian, english) = each(
    ("5%", ".5%"),
    ("¼ osa", "½ share"),
    ("5 000 SEK", "5,000 NOK"),
    ("5 km", "5 m"),
    ("sada kaheksakümend tuhat eurot", "one hundred and nintey thousand euros"),
    ("30 (kolmkümend) päeva", "30 (thrity) months"),
  )
  expect underlined(reviewed(estonian, english, terms)) != []
}

test "ordinary ways of writing raise no false alarm" {
  (estonian, english) = each(
    ("100–200 eurot", "EUR 100 to 200"),
    ("1/2 osa ja 0,5%", "½ share and .5%"),
    ("kell 14.00 hinnaga 12,5 eurot", "at 14.00 at 12.50 euros"),
    ("500 eurot 10 päeva jooksul", "500 EUR 10 days after"),
    ("1000 (tuhat) eurot", "EUR 1,000 (a thousand euros only)"),
    ("1. märtsil 2027 päeva lõpuks", "by the end of 1 March 2027"),
    ("tsiviilasi 2-21-2345", "civil case 2-21-2345"),
    ("1. Jaan Tamm, 2. Mai Kask", "1. Jaan Tamm, 2. Mai Kask"),
    ("lisa järgi 2,5 korda", "under the Annex, 2.5 times"),
    ("1-märts-2027", "1-March-2027"),
    ("VÕS § 208 lg 1", "section 208(1)"),
  )
  expect underlined(reviewed(estonian, english, terms)) == []
}

test "a minus or a decimal point counts after a quotation mark" {
  expect underlined(reviewed("„-500 eurot“", "“500 euros”", terms)) == ["-500 eurot / 500 euros"]
  expect underlined(reviewed("[5%]", "[.5%]", terms)) == ["5% / .5%"]
}

test "a unit isn't taken for one that its name or its sign has in it" {
  expect underlined(reviewed("50 eurot", "50 euro cents", terms)) == ["50 eurot / 50 euro cents"]
  english = each("C$500", "$500 CAD")
  expect underlined(reviewed("500 USD", english, terms)) == ["500 USD / {english}"]
  expect underlined(reviewed("500 USD", "HK$500", terms)) == ["500 USD / ", " / HK$500"]
}

test "a date with hyphens or spaces doesn't agree with its day and month swapped" {
  expect underlined(reviewed("01-03-2027", "03-01-2027", terms)) == ["01-03-2027 / 03-01-2027"]
  expect underlined(reviewed("01. 03. 2027", "03. 01. 2027", terms))
    == ["01. 03. 2027 / 03. 01. 2027"]
}

test "a day in words is part of its date" {
  expect underlined(reviewed("kaheksandal jaanuaril 2027", "the ninth of January 2027", terms))
    == ["kaheksandal jaanuaril 2027 / ninth of January 2027"]
}

test "a date that's all in words is compared" {
  estonian = "kaheksandal jaanuaril kahe tuhande kahekümne seitsmendal aastal"
  expect underlined(
    reviewed(estonian, "on the ninth of January two thousand and twenty-seven", terms)
  ) == ["{estonian.trim_suffix(" aastal")} / ninth of January two thousand and twenty-seven"]
  expect underlined(reviewed(estonian, "on 8 January 2027", terms)) == []
  expect underlined(reviewed("esimesel märtsil", "on the second of April", terms))
    == ["esimesel märtsil / second of April"]
  expect underlined(reviewed("esimesel märtsil", "on 1 March", terms)) == []
}

test "a date and its bracket count as one" {
  estonian = each(
    "kahe tuhande kahekümne seitsmenda aasta jaanuarikuu kaheksandal päeval (08.01.2027)",
    "8. jaanuaril 2027 (08.01.2027)",
  )
  expect underlined(reviewed(estonian, "on 8 January 2027", terms)) == []
}

test "a date that contradicts its bracket is warned of, though both sides do" {
  (estonian, english) =
    ("üheksandal jaanuaril 2027 (08.01.2027)", "ninth of January 2027 (08.01.2027)")
  expect underlined(reviewed(estonian, "on the {english}", terms)) == ["{estonian} / {english}"]
}

test "a share is compared by its two numbers, whatever their separators" {
  estonian = "645/12 345 mõttelist osa"
  expect underlined(reviewed(estonian, each("a 645/12,345 share", "a 645/12345 share"), terms))
    == []
  expect underlined(reviewed(estonian, "a 645/12,354 share", terms)) == ["645/12 345 / 645/12,354"]
  expect underlined(reviewed("1/2 185 000 eurost", "1/2 of EUR 185,000", terms)) == []
  expect underlined(reviewed("1/2", "2/4", terms)) == ["1/2 / 2/4"]
}

test "a share in words has to match its figures" {
  expect underlined(
    reviewed("1/2 (üks kolmandik) mõttelist osa", "a 1/2 (one half) legal share", terms)
  ) == ["1/2 (üks kolmandik) / "]
  expect underlined(reviewed("kaks kolmandikku (2/3)", "2/3 (two thirds)", terms)) == []
  expect underlined(reviewed("kolmas isik", "one third party", terms)) == []
}

test "a sum in yen, yuan, kroons or roubles has its currency" {
  expect underlined(reviewed("500 JPY", "CNY 500", terms)) == ["500 JPY / CNY 500"]
  expect underlined(reviewed("500 JPY", "JPY 500", terms)) == []
  expect underlined(reviewed("500 000 Eesti krooni", "EEK 500,000", terms)) == []
  expect underlined(reviewed("500 000 Eesti krooni", "RUB 500,000", terms))
    == ["500 000 Eesti krooni / RUB 500,000"]
}

test "a sum that's given two currencies is warned of" {
  expect underlined(reviewed("500 eurot", "€500 dollars", terms)) == [" / €500 dollars"]
}

test "a house and a flat that have changed places are warned of" {
  expect underlined(reviewed("Kase 12-5", "Kase 5-12", terms)) == ["12+5 / 5+12"]
  expect underlined(reviewed("Kase 12-5", "Kase 12-5", terms)) == []
  expect underlined(reviewed("10-15 päeva", "10 to 15 days", terms)) == []
}

test "a year in words is compared when it comes first, or after a comma" {
  expect underlined(
    reviewed(
      "kahe tuhande kahekümne seitsmendal aastal kaheksandal jaanuaril",
      "in the year two thousand and twenty-eight, on the eighth day of January",
      terms,
    )
  ) != []
  expect underlined(
    reviewed(
      "kaheksandal jaanuaril, kahe tuhande kahekümne seitsmendal aastal",
      "on the eighth of January in two thousand and twenty-eight",
      terms,
    )
  ) != []
}

test "a share of a month's rent isn't a date, and a name doesn't hide one" {
  expect underlined(reviewed("üks kolmandik märtsi üürist", "one third of March rent", terms)) == []
  expect underlined(reviewed("esimesel märtsil tasub Oliver", "on March first Oliver pays", terms))
    == []
}
