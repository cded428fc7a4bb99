import ../deed/builders { term_of }
import ../deed/terms { refusal_of }
import ./meaning { Meaning }
import ./mentions { find_mentions }

fn meanings(text: Str, terms: [Term], language: Language) -> List<Meaning> {
  find_mentions(text, language, Glossary(terms, language)).map(mention => mention.meaning)
}

test "a term is found with a word processor's apostrophe, or when it looks like a number" {
  terms = [term_of("Ostja", "Buyer"), term_of("Pank", "Buyer's Bank"), term_of("Parkla", "P1")]
  expect meanings("the Buyer’s Bank", terms, :english) == [:term(1)]
  expect meanings("space P1", terms, :english) == [:term(2)]
}

// Each has the ways of typing one word that all print alike, or nearly.
const lookalikes: List<Text> = [
  "Buyer's|Buyer’s",
  "Co-owner|Co\u{2010}owner|Co\u{2011}owner",
  "Müüja|Mu\u{308}u\u{308}ja|Müü\u{ad}ja",
  "Five Year|Five\u{a0}Year|Five  Year",
  "Viie Aasta",
  "May 2027",
  "P1",
  "1.",
]

// Each is a word, and how it's typed in the declaration and in the passage.
type Name = List<(u8, u8, u8)> where 1 <= it.size <= 3

test "any name is found as its term however it's typed, and no other term can have it" (
  name: Name,
  language: Language,
) {
  var declared = "", typed = ""
  for (word, first, second) in name {
    ways = lookalikes[word % lookalikes.size].split('|').list()
    declared.add("{ways[first % ways.size]} ")
    typed.add("{ways[second % ways.size]} ")
  }

  term = term_of(declared, declared)
  expect meanings("on {typed}ja", [term], language) == [:term(0)]
  expect refusal_of(term_of(typed, typed), [term]) is some(:taken(_, _))
}
