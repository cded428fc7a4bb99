import ./deed { Kind }
import ./drafts { deed_of }

const openings: List<Text> = [
  "1. osamakse", "2", "1.1 Hind", "(3) Ostja", "2027. aastal", "Hind", "",
]

type Outline = List<(Kind, u8)> where it.size <= 14

test "once every clause has been cited, a clause's number still offers that clause first" (
  outline: Outline,
) {
  var deed = deed_of(outline.map(((kind, pick)) => (kind, openings[pick % openings.size][..], "")))
  for clause in copy deed.clauses { deed.set_label(clause.id, label_for(deed, clause)) }
  for at, numbered in clause_numbers(deed) {
    number = numbered else continue
    expect citable(deed, number, :estonian, 0)[0].id == deed.clauses[at].id

    // Left unpicked, it has to be a broken reference.
    expect not deed.clauses.any(clause => clause.label == number.cut('.').0)
  }
}

test "a new label is never one that a broken reference has, however that was typed" {
  typed = each("@jääk", "@JÄÄK", "@ja\u{308}a\u{308}k", "p@jääk.", "@jääki")
  deed = deed_of([(:clause, "Jääk", "@muu {typed}")])
  expect label_for(deed, deed.clauses[0]) == "jääk2"
}
