import ../deed/sample { sample_deed }
import ./examples { furniture, half_translated, pairs_of, short_sale }

fn placed(boxes: Pair<Text>, destination: Destination) -> Deed {
  place_pairs(sample_deed(), pairs_of(boxes), destination) else panic("the place is there")
}

fn kinds(deed: Deed) -> Text { deed.clauses.map(clause => clause.kind.name).join(" ") }

test "a new deed has just the pasted pairs, and the terms that were declared" {
  deed = placed(short_sale, :new_deed)
  expect kinds(deed) == "title unnumbered heading clause heading clause subclause"
  expect deed.clauses[1].text.estonian == "8. jaanuaril 2027 Tallinnas"
  expect deed.terms == sample_deed().terms
}

test "only an unnumbered first pair of a new deed is a title" {
  expect kinds(placed(half_translated, :new_deed)) == "clause clause unnumbered clause"
  expect kinds(placed(short_sale, :after(1))).starts_with("title unnumbered unnumbered heading")
}

test "pairs go after any pair of the open deed, and leave the rest as it was" {
  sample = sample_deed()
  at = each(0, 3, 18)
  deed = placed(furniture, :after(sample.clauses[at].id))
  expect deed.clauses[at + 1].text == Pair { estonian: "Hind", english: "Price" }
  expect deed.clauses[..at + 1] + deed.clauses[at + 4..] == sample.clauses
}

test "nothing is placed after a pair that has gone" {
  expect place_pairs(sample_deed(), pairs_of(furniture), :after(99)) is none
}
