import ./deed { Kind }
import ./builders { deed_of }

const openings: List<Text> = [
  "1. osamakse", "2", "1.1 Hind", "(3) Ostja", "2027. aastal", "Hind", "",
]

type Outline = List<(Kind, u8)> where it.size <= 14

test "once every clause has been cited, a clause's number still offers that clause first" (
  outline: Outline,
) {
  var deed = deed_of(outline.map(((kind, pick)) => (kind, openings[pick % openings.size][..], "")))
  for clause in copy deed.clauses { deed.set_label(clause.id, label_for(deed, clause)) }
  for at, numbered in clause_numbers(deed) {
    number = numbered else continue
    expect citable(deed, number, :estonian, 0)[0].id == deed.clauses[at].id

    // Left unpicked, it has to be a broken reference.
    expect not deed.clauses.any(clause => clause.label == number.cut('.').0)
  }
}

test "a new label is never one that a broken reference has, however that was typed" {
  typed = each("@jääk", "@JÄÄK", "@ja\u{308}a\u{308}k", "p@jääk.", "@jääki")
  deed = deed_of([(:clause, "Jääk", "@muu {typed}")])
  expect label_for(deed, deed.clauses[0]) == "jääk2"
}

// Few enough that a label is often another clause's word or number.
const labels: List<Text> = ["hind", "hind2", "müüja", "2", "1_1"]
const marks: List<Text> = [".", ",", ";", ":", ")", ").", ".)", "...", "-", "“", "?"]

// Every clause has every label and some numbers in its wording, with each mark after them.
fn wordy_deed(outline: Outline) -> Deed {
  wording =
    (labels + ["1", "1.1", "2.1"]).flat_map(word => marks.map(mark => word + mark)).join(" ")
  var deed = deed_of(outline.map(((kind, _)) => (kind, wording[..], "")))
  for at, clause in copy deed.clauses {
    label = labels.get(outline[at].1 % 8) else continue
    if not deed.clauses.any(it => it.label == label) { deed.set_label(clause.id, label) }
  }

  deed
}

test "punctuation after a reference offers nothing that could take its place" (outline: Outline) {
  deed = wordy_deed(outline)
  for clause in deed.clauses.filter(it => not it.label.is_empty()) {
    for mark in marks {
      expect citable(deed, clause.label + mark, :estonian, 0) == []
    }
  }
}

test "a number with a full stop offers that clause, and then just those under it" (
  outline: Outline,
) {
  deed = wordy_deed(outline)
  numbers = clause_numbers(deed).filter_map(number => number)
  for own in numbers.filter(number => not deed.clauses.any(clause => clause.label == number)) {
    under = numbers.filter(number => number.starts_with("{own}."))
    expect citable(deed, "{own}.", :estonian, 0).map(it => it.number) == [own] + under
  }
}

test "picking from the middle of a label leaves none of it over" {
  price = Citable { id: 1, number: "2.1", label: "hind", text: "" }
  expect price.picked("hind", "hi", "nd järgi") == ("hind", " järgi")
}

test "a clause that's labelled with a figure doesn't hide the numbers that begin with it" {
  var deed = deed_of([(:clause, "Hind", ""), (:clause, "Valdus", "")])
  deed.set_label(deed.clauses[1].id, "1")
  expect citable(deed, each("1.1", "1.1."), :estonian, 0).map(it => it.number) == ["1.1"]
}
