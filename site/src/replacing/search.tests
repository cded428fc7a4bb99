import ../checking/review { review_deed }
import ../deed/deed { Kind }
import ../deed/builders { deed_of, term_of }
import ../deed/language { Pair }
import ../deed/sample { sample_deed }

fn matches_in(deed: Deed, find: Str, only: Language? = none) -> List<Match> {
  find_matches(searchable(review_deed(deed)), find, only)
}

fn replaced(deed: Deed, find: Str, replacement: Str, only: Language? = none) -> Deed {
  with_replacements(deed, matches_in(deed, find, only), replacement)
}

test "what's put in isn't searched again" {
  deed = deed_of([(:clause, "John Smith ja Jane Smith", "John Smith and Jane Smith")])
  expect matches_in(deed, "Smith").size == 4
  expect replaced(deed, "Smith", "Smith-Jones").clauses[0].text.english
    == "John Smith-Jones and Jane Smith-Jones"
  expect replaced(deed_of([(:clause, "_____", "_____")]), "__", "x")
    == deed_of([(:clause, "xx_", "xx_")])
}

test "a match never runs from one passage into the next" {
  deed = deed_of([(:clause, "a", "b"), (:clause, "b", "a")])
  expect matches_in(deed, each("ab", "a b", "bb", "ba")).is_empty()
}

test "every kind of passage is searched, and the terms stay" {
  kind = Kind.all[each(0..Kind.all.size)]
  var deed = deed_of([(kind, "Ostja", "Buyer (Ostja)")])
  deed.terms.push(term_of("Ostja, Ostjale", "Buyer"))
  after = replaced(deed, "Ostja", " $& \\1\u{a0}")
  expect after.clauses[0].text
    == Pair { estonian: " $& \\1\u{a0}", english: "Buyer ( $& \\1\u{a0})" }
  expect after.terms == deed.terms
}

test "a word that's also a label is replaced, and the references to its clause still resolve" {
  after = replaced(sample_deed(), "hind", "summa")
  expect after.clauses[5].text.estonian.starts_with("Punktis @ese nimetatud Korteri summa on")
  expect after.clauses[5].label == "hind" and after.clauses[16] == sample_deed().clauses[16]
}

// Each is a letter as it's typed, and a plain character for how it looks. There are so few that
// matches are common. Nothing can look like the reference.
const pieces: List<(Text, Text)> = [
  ("u", "u"), ("ü", "y"), ("u\u{308}", "y"), (" ", " "), ("\u{a0}", " "), ("U", "U"), (".", "."),
  ("🏠", "h"), ("(@u)", "#"),
]

type DrawnPassage = List<u8> where it.size <= 12
type DrawnFind = List<u8> where 1 <= it.size <= 3
type DrawnDeed = List<(DrawnPassage, DrawnPassage)> where it.size <= 3

fn typed(drawn: [u8]) -> Text { drawn.map(it => pieces[it % pieces.size].0).join("") }

fn looks(drawn: [u8]) -> Text { drawn.map(it => pieces[it % pieces.size].1).join("") }

// Matches go from left to right and don't overlap, just as std's split finds them. This gives the
// new passage and what was taken out.
fn model(passage: [u8], find: [u8], replacement: Str) -> (Text, List<Text>) {
  var kept = List<Text>(), taken = List<Text>(), at = 0
  plain = looks(passage)
  for part in plain.split_text(looks(find)) {
    kept.push(typed(passage[at..at + part.size]))
    at += part.size + find.size
    if at <= passage.size { taken.push(typed(passage[at - find.size..at])) }
  }

  (kept.join(replacement), taken)
}

test "drawn deeds are searched and changed as a plain model says" (
  drawn: DrawnDeed,
  drawn_find: DrawnFind,
  replacement: Text,
  only: Language?,
) {
  find = drawn_find.map(it => u8(it % (pieces.size - 1)))
  var deed = Deed(), expected = Deed(), listed = List<(Int, Language, Text)>()
  for at, (estonian, english) in drawn {
    passages = Pair { estonian, english }
    var text = Pair.of(language => typed(passages.side(language)))
    id = deed.insert(at, :clause, text, label: "u")
    for language in Language.all.filter(it => only is none or only == it) {
      (after, taken) = model(passages.side(language), find, replacement)
      text.side(language) = after
      listed.append(taken.map(it => (id, language, it)))
    }

    expected.insert(at, :clause, text, label: "u")
  }

  matches = matches_in(deed, typed(find), only)
  expect matches.map(it => {
    passage = deed.clauses[it.clause_id - 1].text.side(it.language)
    (it.clause_id, it.language, "{it.span.of(passage)}")
  }) == listed

  expect with_replacements(deed, matches, replacement) == expected
}
