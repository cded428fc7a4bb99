// How a clause is compared with its translation, whatever kinds of things they mention.
import ../deed/builders { deed_of, term_of }
import ../deed/deed { Term }
import ./verdicts { reviewed, underlined }

const terms: List<Term> = [
  term_of("Ostja, Ostjale", "Buyer"),
  term_of("Müüja", "Seller"),
  term_of("1. Osamakse", "First Instalment"),
]

test "the same things in another order and spelling agree" {
  expect underlined(
    reviewed("1. mail 2027 Ostjale 1 500,50 eurot", "€1,500.5 to the Buyer on 01/05/2027", terms)
  ) == []
  expect underlined(reviewed("1. Osamakse", "First Instalment", terms)) == []
}

test "the same spelling can be another amount" {
  expect underlined(reviewed("1,500 eurot ja 7%", "1,500 euros and 7%", terms))
    == ["1,500 eurot / 1,500 euros"]
  expect underlined(reviewed("500 eurot", "500 dollars", terms)) == ["500 eurot / 500 dollars"]
}

test "what's on one side only is underlined there" {
  expect underlined(reviewed("Müüja", "Buyer, by 1 May", terms)) == [" / 1 May", "Müüja / Buyer"]
}

test "a figure has to be repeated as often, but a term doesn't" {
  expect underlined(reviewed("5, 5 ja 7", "5, 7 and 7", terms)) == ["5+5 / 7+7"]
  expect underlined(reviewed("Ostja, Ostjale", "The Buyer, to him", terms)) == []
}

test "a hole is one warning, and the next clause is still compared with its own translation" {
  deed = deed_of([(:clause, "5 ja 6", "\u{a0} "), (:clause, "7", "7"), (:clause, "", "")])
  expect review_deed(deed).flat_map(underlined) == ["5+6 / ", " / "]
}

test "a mistake that both sides share is still found" {
  expect underlined(reviewed("31.04.2027", "31 April 2027", terms))
    == ["31.04.2027 / 31 April 2027"]
}

test "slips that could pass for agreement are warned of" {
  (estonian, english) = each(
    ("5%", ".5%"),
    ("¼ osa", "½ share"),
    ("5 000 SEK", "5,000 NOK"),
    ("5 km", "5 m"),
    ("sada kaheksakümend tuhat eurot", "one hundred and nintey thousand euros"),
    ("30 (kolmkümend) päeva", "30 (thrity) months"),
  )
  expect underlined(reviewed(estonian, english, terms)) != []
}

test "ordinary ways of writing raise no false alarm" {
  (estonian, english) = each(
    ("100–200 eurot", "EUR 100 to 200"),
    ("1/2 osa ja 0,5%", "½ share and .5%"),
    ("kell 14.00 hinnaga 12,5 eurot", "at 14.00 at 12.50 euros"),
    ("500 eurot 10 päeva jooksul", "500 EUR 10 days after"),
    ("1000 (tuhat) eurot", "EUR 1,000 (a thousand euros only)"),
    ("1. märtsil 2027 päeva lõpuks", "by the end of 1 March 2027"),
    ("tsiviilasi 2-21-2345", "civil case 2-21-2345"),
    ("1. Jaan Tamm, 2. Mai Kask", "1. Jaan Tamm, 2. Mai Kask"),
    ("lisa järgi 2,5 korda", "under the Annex, 2.5 times"),
    ("1-märts-2027", "1-March-2027"),
    ("VÕS § 208 lg 1", "section 208(1)"),
  )
  expect underlined(reviewed(estonian, english, terms)) == []
}
