// Finds the deed's defined terms in a passage, by the forms that were declared for them.
import ../deed/deed { Term }
import ../deed/language { Language }
import ../deed/terms { spellings }
import ./meaning { Reading }
import ./tokens { Token, tokenize, word_at }

type Entry { term: Size, words: List<Token> }

// One language's forms, filed under their first words.
pub type Glossary { entries: Map<Text, List<Entry>> }

pub fn Glossary.new(terms: [Term], language: Language) -> Glossary {
  var entries = Map<Text, List<Entry>>()
  for term, pair in terms {
    for form in spellings(pair.side(language)) {
      words = tokenize(form)
      if not words.is_empty() {
        entries.get_or_insert(words[0].lower, []).push(Entry { term, words })
      }
    }
  }

  Glossary { entries }
}

// The longest form wins, so "Purchase Price" isn't read as "Purchase".
pub fn Glossary.read_term(self, tokens: [Token]) -> Reading? {
  candidates = try @entries.get(word_at(tokens, 0))
  entry = try candidates
    .filter(candidate => begins_with(tokens, candidate.words))
    .max_by(candidate => candidate.words.size)
  Reading { meaning: :term(entry.term), size: entry.words.size }
}

fn begins_with(tokens: [Token], words: [Token]) -> Bool {
  for at, declared in words {
    typed = tokens.get(at) else return false
    if typed.lower != declared.lower { return false }

    // "Buyer" is a defined term, and so is "BUYER", but "buyer" is an ordinary word.
    if typed.text == typed.lower and declared.text != declared.lower { return false }
  }

  true
}
