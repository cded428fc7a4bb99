import ./builders { deed_of }

fn numbered(kinds: [Kind]) -> Text {
  clause_numbers(deed_of(kinds.map(kind => (kind, "", ""))))
    .map(number => number else "-")
    .join(" ")
}

test "each level starts again under a new parent, and unnumbered text takes no number" {
  expect numbered([
    :title, :heading, :clause, :subclause, :subclause, :unnumbered, :clause, :subclause, :heading,
    :clause, :signature,
  ]) == "- 1 1.1 1.1.1 1.1.2 - 1.2 1.2.1 2 2.1 -"
}

test "a skipped level never shows as a zero" {
  expect numbered([:subclause, :clause, :heading, :subclause]) == "1.1.1 1.2 2 2.1.1"
  expect numbered([]) == ""
}

test "a clause that's moved takes its translation along, and gets its new place's number" {
  var deed =
    deed_of([(:heading, "Ese", "Object"), (:clause, "üks", ""), (:heading, "Hind", "Price")])
  deed.move(2, 2)
  expect deed.clauses.map(clause => "{clause.text.estonian}/{clause.text.english}")
    == ["Ese/Object", "Hind/Price", "üks/"]
  expect clause_numbers(deed)[2] == "2.1"
}
