import ../deed/drafts { term_of }
import ./meaning { Meaning }
import ./mentions { find_mentions }

fn meanings(text: Str, terms: [Term], language: Language) -> List<Meaning> {
  find_mentions(text, language, Glossary(terms, language)).map(mention => mention.meaning)
}

test "a term is found with a word processor's apostrophe, or when it looks like a number" {
  terms = [term_of("Ostja", "Buyer"), term_of("Pank", "Buyer's Bank"), term_of("Parkla", "P1")]
  expect meanings("the Buyer’s Bank", terms, :english) == [:term(1)]
  expect meanings("space P1", terms, :english) == [:term(2)]
}
