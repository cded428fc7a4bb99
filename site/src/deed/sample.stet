// The deed that a first visit shows. Its people are made up, and it has four slips to find: an
// amount, a date, a missing translation and a form that wasn't declared.
import ../reading/estonian { regular_forms }
import ./deed { Deed, Kind, Term, Wording }
import ./language { Pair }

// Each is a kind, a label, the Estonian and the English.
const clauses: List<(Kind, Text, Text, Text)> = [
  (
    :title,
    "",
    "KORTERIOMANDI MÜÜGILEPING JA ASJAÕIGUSLEPING",
    "CONTRACT OF SALE OF APARTMENT OWNERSHIP AND REAL RIGHT CONTRACT",
  ),
  (
    :unnumbered,
    "",
    "Käesoleva notariaalakti on koostanud ja tõestanud Tallinna notar Liis Näidis oma büroos 8. jaanuaril 2027. Notariaalaktis osalejad on Mari Maasikas, isikukood 48003150000 (edaspidi Müüja), ja Oliver Example, sündinud 02.11.1978 (edaspidi Ostja).",
    "This notarial deed was prepared and attested by Liis Näidis, notary of Tallinn, at her office on 8 January 2027. The parties to it are Mari Maasikas, personal identification code 48003150000 (the Seller), and Oliver Example, born on November 2, 1978 (the Buyer).",
  ),
  (:heading, "", "Müügi ese", "Object of the sale"),
  (
    :clause,
    "ese",
    "Müüja müüb Ostjale korteriomandi aadressil Kase 12-5, Tallinn, üldpinnaga 64,5 m², katastritunnusega 78401:101:0420 (edaspidi Korter).",
    "The Seller sells to the Buyer the apartment ownership at Kase 12-5, Tallinn, with a total area of 64.5 square metres and cadastral code 78401:101:0420 (the Property).",
  ),
  (:heading, "", "Ostuhind ja selle tasumine", "Purchase Price and its payment"),
  (
    :clause,
    "hind",
    "Punktis @ese nimetatud Korteri hind on 185 000 (sada kaheksakümmend viis tuhat) eurot (edaspidi Ostuhind), mis tasutakse järgmiselt:",
    "The price of the Property described in clause @ese is EUR 185,000.00 (one hundred and eighty-five thousand euros) (the Purchase Price), which is paid as follows:",
  ),
  (
    :subclause,
    "",
    "Ostja on enne lepingu sõlmimist hoiustanud notari kontol 18 500 eurot;",
    "before entering into this contract, the Buyer has deposited €15,800 in the notary's account;",
  ),
  (
    :subclause,
    "jääk",
    "ülejäänud 166 500 eurot tasub Ostja Müüjale hiljemalt 1. märtsiks 2027.",
    "the Buyer shall pay the remaining €166,500 to the Seller no later than 03/01/2027.",
  ),
  (
    :clause,
    "",
    "Punktis @jääk nimetatud summa tasumisega viivitamisel on Müüjal õigus nõuda viivist 0,05% tasumata summast päevas.",
    "",
  ),
  (:heading, "", "Valduse üleandmine", "Delivery of possession"),
  (
    :clause,
    "valdus",
    "Müüja annab Korteri otsese valduse Ostjale üle kümne (10) tööpäeva jooksul pärast Ostuhinna täielikku tasumist. Üleandmise kohta koostatakse akt, kuhu märgitakse arvestite näidud ja üle antud võtmete arv.",
    "The Seller shall deliver direct possession of the Property to the Buyer within ten working days after the Purchase Price has been paid in full. A record of the delivery shall be drawn up, stating the meter readings and the number of keys handed over.",
  ),
  (
    :clause,
    "",
    "Kuni punktis @valdus nimetatud üleandmiseni kannab kõik Korteriga seotud kulud ja maksud Müüja.",
    "Until the delivery referred to in clause @valdus, the Seller bears all costs and taxes relating to the Property.",
  ),
  (:heading, "", "Kinnitused", "Representations"),
  (
    :clause,
    "",
    "Müüja kinnitab, et Korter on tema ainuomandis, seda ei ole arestitud ega koormatud kolmandate isikute õigustega ning selle üle ei ole vaidlusi.",
    "The Seller confirms that she is the sole owner of the Property, that it has not been seized or encumbered with the rights of third parties, and that it is not in dispute.",
  ),
  (
    :clause,
    "",
    "Ostja kinnitab, et on Korteri põhjalikult üle vaadanud ning on teadlik selle seisukorrast.",
    "The Buyer confirms that he has inspected the Property thoroughly and is aware of its condition.",
  ),
  (:heading, "", "Asjaõigusleping", "Real right contract"),
  (
    :clause,
    "",
    "Müüja ja Ostja on kokku leppinud Korteri omandi üleminekus Ostjale. Notar esitab kinnistamisavalduse pärast punktis @hind nimetatud Ostuhinna tasumist.",
    "The Seller and the Buyer have agreed that ownership of the Property passes to the Buyer. The notary shall file the application for registration once the Purchase Price in clause @hind has been paid.",
  ),
  (:signature, "", "Müüja Mari Maasikas", "Mari Maasikas, Seller"),
  (:signature, "", "Ostja Oliver Example", "Oliver Example, Buyer"),
]

pub fn sample_deed() -> Deed {
  var sample = Deed()
  for at, (kind, label, estonian, english) in clauses {
    sample.insert(at, kind, Pair { estonian, english }, label: label)
  }

  sample.terms = [
    term("Müüja", regular_forms("Müüja")[1..] + ["Müüjat"], "Seller"),
    term("Ostja", regular_forms("Ostja")[1..] + ["Ostjat"], "Buyer"),
    term("Korter", ["Korteri", "Korterit"], "Property"),
    term("Ostuhind", ["Ostuhinna", "Ostuhinda", "Ostuhinnast"], "Purchase Price"),
  ]

  sample
}

fn term(estonian: Str, forms: [Text], english: Str) -> Term {
  Pair { estonian: Wording { name: estonian, forms }, english: Wording { name: english } }
}
