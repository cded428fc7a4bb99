// What a test can ask about one clause and its translation.
import ../deed/builders { deed_of }
import ../deed/deed { Term }
import ../deed/language { Language, Pair }
import ./explanations { describe, headline, readings }
import ./marked { as_typed }
import ./review { Checked, review_deed }
import ./warnings { Problem }

pub fn reviewed(estonian: Str, english: Str, terms: [Term] = []) -> Checked {
  var deed = deed_of([(:clause, estonian, english)])
  deed.terms = terms
  review_deed(deed)[0]
}

// Puts each language's phrase in place of the "_" in its sentence.
pub fn filled_in(sentences: (Text, Text), phrases: Pair<Text>) -> Checked {
  reviewed(sentences.0.replace("_", phrases.estonian), sentences.1.replace("_", phrases.english))
}

pub fn problems(checked: Checked) -> List<Problem> {
  checked.warnings.map(warning => warning.problem)
}

// What each warning underlines, as "Estonian / English".
pub fn underlined(checked: Checked) -> List<Text> {
  checked.warnings.map(warning => {
    sides = Pair.of(
      language => warning.marked.side(language)
        .map(mention => mention.span.of(checked.clause.text.side(language)))
        .join("+")
    )
    "{sides.estonian} / {sides.english}"
  })
}

// The words that are drawn with a warning's underline, with "+" between the stretches.
pub fn warned_words(checked: Checked) -> Pair<Text> {
  Pair.of(
    language => as_typed(checked, language)
      .all_pieces()
      .filter(piece => piece.mark?.problem is not none)
      .map(piece => piece.text)
      .join("+")
  )
}

// Whether both passages have something that the page describes as "Read as" this.
pub fn both_read_as(checked: Checked, value: Str) -> Bool {
  [checked.mentions.estonian, checked.mentions.english].all(
    mentions => mentions.any(mention => describe(mention.meaning, [], []) == value)
  )
}

// Each warning as its card has it, in the form "headline: Estonian reading | English reading".
pub fn explained(checked: Checked) -> List<Text> {
  checked.warnings.map(warning => {
    sides = Language.all.map(language => readings(checked, warning, language, [], []))
    "{headline(checked, warning, [])}: {sides.join(" | ")}"
  })
}
