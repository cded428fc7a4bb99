import ../checking/review { review_deed }
import ../checking/verdicts { problems, warned_words }
import ../deed/deed { Deed }
import ../deed/builders { deed_of }
import ../deed/language { Pair }
import ./examples { pairs_of, printed, with_a_gap, with_a_list }
import ./placing { Destination, place_pairs }

// The boxes go at the end of `open`.
fn pasted(boxes: Pair<Text>, open: Deed = Deed()) -> Deed {
  destination: Destination = if open.clauses.last() is some(last) {
    :after(last.id)
  } else {
    :new_deed
  }

  place_pairs(open, pairs_of(boxes), destination) else panic("the place is there")
}

fn last_pair(deed: Deed) -> Text {
  Language.all.map(language => printed(deed, language)[deed.clauses.size - 1]).join("|")
}

test "a citation means the clause that was pasted with its number, wherever that moves" {
  var deed = pasted(with_a_gap("Vaata punkte 1.1 ja 1.3.", "See clauses 1.1 and 1.3."))
  expect last_pair(deed) == "Vaata punkte 1.1 ja 1.2.|See clauses 1.1 and 1.2."
  expect review_deed(deed).flat_map(problems) == []
  expect deed.clauses.map(clause => clause.label) == ["ese", "hind", ""]
  deed.move(deed.clauses[1].id, 0)
  expect last_pair(deed) == "Vaata punkte 1.2 ja 1.1.|See clauses 1.2 and 1.1."
}

test "a citation of a number that wasn't pasted is broken, though a clause now has that number" {
  deed = pasted(with_a_gap("Vaata punkti 1.2.", "See clause 1.2."))
  expect last_pair(deed) == "Vaata punkti [?1_2].|See clause [?1_2]."
  expect review_deed(deed).flat_map(problems) == [:broken_reference("1_2")]
  expect warned_words(review_deed(deed)[2]) == Pair { estonian: "@1_2", english: "@1_2" }
}

test "citations that differ between the languages are warned of" {
  deed = pasted(with_a_gap("Vaata punkti 1.1.", "See clause 1.3."))
  expect review_deed(deed).flat_map(problems) == [:disagreement(:reference)]
}

test "a one-part number stays as typed, and a number that touches its word gets a space" {
  deed = pasted(with_a_gap("§ 5 p 1, p1.3,1.1 ja p.1.3-1.4", "clause 1.3(a)"))
  expect last_pair(deed) == "§ 5 p 1, p 1.2,1.1 ja p.1.2-1.3|clause 1.2(a)"
}

test "a clause that only one box has can be cited from either" {
  deed = pasted(Pair { estonian: "3.3 p 3.2", english: "3.2 Price\n3.3 clause 3.2" })
  expect last_pair(deed) == "p 1.1|clause 1.1"
}

test "a new label takes over no reference, in the open deed or in the boxes" {
  var open = deed_of([(:clause, "@hind @ese", "@1_2_"), (:clause, "a", "b")])
  open.set_label(1, "1_2")
  open.set_label(2, "ese")
  deed = pasted(with_a_gap("p 1.1, 1.2, 1.3, @ese, @ese2", "mari@hind2"), open)
  expect printed(deed, :estonian)[0] == "[?hind] 1.2" and printed(deed, :english)[0] == "[?1_2_]"
  expect last_pair(deed) == "p 1.3, [?1_2__], 1.4, 1.2, [?ese2]|mari@hind2"
}

test "a second paste doesn't mend or share the first one's broken reference" {
  first = pasted(with_a_gap("p 1.2", "p 1.2"))
  second = pasted(Pair.of(_ => "1.2 a\n1.3 p 1.2 ja 1.1"), first)
  expect printed(second, :estonian)[2..] == ["p [?1_2]", "a", "p 1.4 ja [?1_1]"]
}

test "each citation in a list follows its clause" {
  (typed, moved) = each(
    ("See clauses 1.1; 1.2.", "See clauses 1.2; 1.3."),
    ("See clauses 1.1 through 1.2.", "See clauses 1.2 through 1.3."),
    ("See clauses 1.1 (version 1.2) and 1.2.", "See clauses 1.2 (version 1.2) and 1.3."),
    (
      "See clause 1.1 (Price); 1.2 million euros is due.",
      "See clause 1.2 (Price); 1.2 million euros is due.",
    ),
  )
  var deed = pasted(with_a_list("Vt.", typed))
  deed.insert(1, :clause, Pair { estonian: "", english: "" })
  expect last_pair(deed) == "Vt.|{moved}"
}
