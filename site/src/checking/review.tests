import ../deed/builders { deed_of, term_of }

// What each warning underlines, as "Estonian / English".
fn underlined(deed: Deed) -> List<Text> {
  review_deed(deed).flat_map(checked => checked.warnings.map(warning => {
    sides = Pair.of(
      language => warning.marked.side(language)
        .map(mention => mention.span.of(checked.clause.text.side(language)))
        .join("+")
    )
    "{sides.estonian} / {sides.english}"
  }))
}

fn compared(estonian: Str, english: Str) -> List<Text> {
  var deed = deed_of([(:clause, estonian, english)])
  deed.terms = [
    term_of("Ostja, Ostjale", "Buyer"),
    term_of("Müüja", "Seller"),
    term_of("1. Osamakse", "First Instalment"),
  ]
  underlined(deed)
}

test "the same things in another order and spelling agree" {
  expect compared("1. mail 2027 Ostjale 1 500,50 eurot", "€1,500.5 to the Buyer on 01/05/2027")
    == []
  expect compared("1. Osamakse", "First Instalment") == []
}

test "the same spelling can be another amount" {
  expect compared("1,500 eurot ja 7%", "1,500 euros and 7%") == ["1,500 eurot / 1,500 euros"]
  expect compared("500 eurot", "500 dollars") == ["500 eurot / 500 dollars"]
}

test "what's on one side only is underlined there" {
  expect compared("Müüja", "Buyer, by 1 May") == [" / 1 May", "Müüja / Buyer"]
}

test "a figure has to be repeated as often, but a term doesn't" {
  expect compared("5, 5 ja 7", "5, 7 and 7") == ["5+5 / 7+7"]
  expect compared("Ostja, Ostjale", "The Buyer, to him") == []
}

test "a hole is one warning, and the next clause is still compared with its own translation" {
  expect underlined(deed_of([
    (:clause, "5 ja 6", "\u{a0} "),
    (:clause, "7", "7"),
    (:clause, "", ""),
  ])) == ["5+6 / ", " / "]
}

test "a mistake that both sides share is still found" {
  expect compared("31.04.2027", "31 April 2027") == ["31.04.2027 / 31 April 2027"]
}

test "a reference needs exactly one numbered clause with its label" {
  var deed = deed_of([(:clause, "@Hind", "@hind"), (:clause, "a", "a"), (:clause, "b", "b")])
  expect underlined(deed) == ["@Hind / @hind"]
  deed.set_label(2, "hind")
  expect underlined(deed) == []
  deed.set_label(3, "hind")
  expect underlined(deed) == ["@Hind / @hind"]
  deed.set_kind(2, :unnumbered)
  expect underlined(deed) == []
}

test "slips that could pass for agreement are warned of" {
  (estonian, english) = each(
    ("5%", ".5%"),
    ("¼ osa", "½ share"),
    ("5 000 SEK", "5,000 NOK"),
    ("5 km", "5 m"),
    ("sada kaheksakümend tuhat eurot", "one hundred and nintey thousand euros"),
    ("30 (kolmkümend) päeva", "30 (thrity) months"),
  )
  expect compared(estonian, english) != []
}

test "ordinary ways of writing raise no false alarm" {
  (estonian, english) = each(
    ("100–200 eurot", "EUR 100 to 200"),
    ("1/2 osa ja 0,5%", "½ share and .5%"),
    ("kell 14.00 hinnaga 12,5 eurot", "at 14.00 at 12.50 euros"),
    ("500 eurot 10 päeva jooksul", "500 EUR 10 days after"),
    ("1000 (tuhat) eurot", "EUR 1,000 (a thousand euros only)"),
    ("1. märtsil 2027 päeva lõpuks", "by the end of 1 March 2027"),
    ("tsiviilasi 2-21-2345", "civil case 2-21-2345"),
    ("1. Jaan Tamm, 2. Mai Kask", "1. Jaan Tamm, 2. Mai Kask"),
    ("lisa järgi 2,5 korda", "under the Annex, 2.5 times"),
    ("1-märts-2027", "1-March-2027"),
    ("VÕS § 208 lg 1", "section 208(1)"),
  )
  expect compared(estonian, english) == []
}

test "a minus or a decimal point counts after a quotation mark" {
  expect compared("„-500 eurot“", "“500 euros”") == ["-500 eurot / 500 euros"]
  expect compared("[5%]", "[.5%]") == ["5% / .5%"]
}

test "a unit isn't taken for one that its name or its sign has in it" {
  expect compared("50 eurot", "50 euro cents") == ["50 eurot / 50 euro cents"]
  english = each("C$500", "$500 CAD")
  expect compared("500 USD", english) == ["500 USD / {english}"]
  expect compared("500 USD", "HK$500") == ["500 USD / ", " / HK$500"]
}

test "a date with hyphens or spaces doesn't agree with its day and month swapped" {
  expect compared("01-03-2027", "03-01-2027") == ["01-03-2027 / 03-01-2027"]
  expect compared("01. 03. 2027", "03. 01. 2027") == ["01. 03. 2027 / 03. 01. 2027"]
}

test "a day in words is part of its date" {
  expect compared("kaheksandal jaanuaril 2027", "the ninth of January 2027")
    == ["kaheksandal jaanuaril 2027 / ninth of January 2027"]
}

test "a date that's all in words is compared" {
  estonian = "kaheksandal jaanuaril kahe tuhande kahekümne seitsmendal aastal"
  expect compared(estonian, "on the ninth of January two thousand and twenty-seven")
    == ["{estonian.trim_suffix(" aastal")} / ninth of January two thousand and twenty-seven"]
  expect compared(estonian, "on 8 January 2027") == []
  expect compared("esimesel märtsil", "on the second of April")
    == ["esimesel märtsil / second of April"]
  expect compared("esimesel märtsil", "on 1 March") == []
}

test "a date and its bracket count as one" {
  estonian = each(
    "kahe tuhande kahekümne seitsmenda aasta jaanuarikuu kaheksandal päeval (08.01.2027)",
    "8. jaanuaril 2027 (08.01.2027)",
  )
  expect compared(estonian, "on 8 January 2027") == []
}

test "a date that contradicts its bracket is warned of, though both sides do" {
  (estonian, english) =
    ("üheksandal jaanuaril 2027 (08.01.2027)", "ninth of January 2027 (08.01.2027)")
  expect compared(estonian, "on the {english}") == ["{estonian} / {english}"]
}

test "a share is compared by its two numbers, whatever their separators" {
  estonian = "645/12 345 mõttelist osa"
  expect compared(estonian, each("a 645/12,345 share", "a 645/12345 share")) == []
  expect compared(estonian, "a 645/12,354 share") == ["645/12 345 / 645/12,354"]
  expect compared("1/2 185 000 eurost", "1/2 of EUR 185,000") == []
  expect compared("1/2", "2/4") == ["1/2 / 2/4"]
}

test "a share in words has to match its figures" {
  expect compared("1/2 (üks kolmandik) mõttelist osa", "a 1/2 (one half) legal share")
    == ["1/2 (üks kolmandik) / "]
  expect compared("kaks kolmandikku (2/3)", "2/3 (two thirds)") == []
  expect compared("kolmas isik", "one third party") == []
}

test "a sum in yen, yuan, kroons or roubles has its currency" {
  expect compared("500 JPY", "CNY 500") == ["500 JPY / CNY 500"]
  expect compared("500 JPY", "JPY 500") == []
  expect compared("500 000 Eesti krooni", "EEK 500,000") == []
  expect compared("500 000 Eesti krooni", "RUB 500,000") == ["500 000 Eesti krooni / RUB 500,000"]
}

test "a sum that's given two currencies is warned of" {
  expect compared("500 eurot", "€500 dollars") == [" / €500 dollars"]
}

test "a house and a flat that have changed places are warned of" {
  expect compared("Kase 12-5", "Kase 5-12") == ["12+5 / 5+12"]
  expect compared("Kase 12-5", "Kase 12-5") == []
  expect compared("10-15 päeva", "10 to 15 days") == []
}

test "a year in words is compared when it comes first, or after a comma" {
  expect compared(
    "kahe tuhande kahekümne seitsmendal aastal kaheksandal jaanuaril",
    "in the year two thousand and twenty-eight, on the eighth day of January",
  ) != []
  expect compared(
    "kaheksandal jaanuaril, kahe tuhande kahekümne seitsmendal aastal",
    "on the eighth of January in two thousand and twenty-eight",
  ) != []
}

test "a share of a month's rent isn't a date, and a name doesn't hide one" {
  expect compared("üks kolmandik märtsi üürist", "one third of March rent") == []
  expect compared("esimesel märtsil tasub Oliver", "on March first Oliver pays") == []
}
