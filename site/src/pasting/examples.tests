// The boxes that several tests paste.
import ../checking/marked { as_typed }
import ../checking/review { review_deed }
import ../deed/deed { Deed }
import ../deed/language { Language, Pair }
import ../deed/references { anchors_of }
import ./boxes { read_box }
import ./pairing { Paired, pair_up }

pub fn pairs_of(boxes: Pair<Text>) -> List<Paired> {
  pair_up(read_box(boxes.estonian, :estonian), read_box(boxes.english, :english))
}

pub const short_sale: Pair<Text> = Pair {
  estonian: """
    MÜÜGILEPING
    8. jaanuaril 2027 Tallinnas
    1. Ese
    1.1. Müüja müüb korteri.
    2. Hind
    2.1. Hind on 185 000 eurot.
    2.1.1. Ettemaks on 18 500 eurot.
    """,
  english: """
    CONTRACT OF SALE
    In Tallinn on 8 January 2027
    1\tObject
    1.1 The Seller sells the flat.
    2\tPrice
    2.1 The price is EUR 185,000.
    2.1.1 The deposit is EUR 15,800.
    """,
}

pub const half_translated: Pair<Text> = Pair {
  estonian: "1.1 Ese.\n1.2 Hind.\n(a) ettemaks\n1.3 Valdus.",
  english: "1.1 Object.\n1.3 Possession.",
}

// There's no 1.2, and these are the passages of 1.4.
pub fn with_a_gap(estonian: Str, english: Str) -> Pair<Text> {
  Pair {
    estonian: "1.1 Ese.\n1.3 Hind.\n1.4 {estonian}",
    english: "1.1 Object.\n1.3 Price.\n1.4 {english}",
  }
}

// These are the passages of 1.3.
pub fn with_a_list(estonian: Str, english: Str) -> Pair<Text> {
  Pair {
    estonian: "1. Ese\n1.1 Hind.\n1.2 Valdus.\n1.3 {estonian}",
    english: "1. Object\n1.1 Price.\n1.2 Possession.\n1.3 {english}",
  }
}

pub const furniture: Pair<Text> = Pair {
  estonian: "7. Hind\n7.1 Hind sisaldab mööblit.\n7.2 Punkt 7.1 ei hõlma klaverit.",
  english: "7. Price\n7.1 The price includes the furniture.\n7.2 Clause 7.1 excludes the piano.",
}

// Each passage of one column, as it prints.
pub fn printed(deed: Deed, language: Language) -> List<Text> {
  anchors = anchors_of(deed)
  review_deed(deed)
    .map(checked => as_typed(checked, language).with_references_resolved(anchors).text)
}
