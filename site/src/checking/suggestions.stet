// Spots a word that looks like a form of a term, but hasn't been declared as one. It's only a
// guess, so a person has to accept it.
import ../deed/deed { Term }
import ../deed/language { Language }
import ../reading/mentions { Mention }
import ../reading/tokens { tokenize }
import ./explanations { meanings_marked }
import ./review { Checked }
import ./warnings { Warning }

pub data Suggestion { term: Term, language: Language, form: Text }

pub fn suggest_forms(checked: Checked, warning: Warning, terms: [Term]) -> List<Suggestion> {
  var suggestions = List<Suggestion>()
  for language in Language.all {
    for meaning in meanings_marked(warning, language.other()) {
      :term(at) = meaning else continue
      term = terms.get(at) else continue
      form = likely_form(
        term.side(language).name,
        checked.clause.text.side(language),
        checked.mentions.side(language),
      ) else continue
      suggestions.push(Suggestion { term, language, form })
    }
  }

  suggestions
}

fn likely_form(name: Str, text: Str, mentions: [Mention]) -> Text? {
  if name.has(' ') { return none }

  // A stem's last letter can change, as that of "Ostuhind" does in "Ostuhinnale".
  stem = name.first_chars(max(4, name.char_count() - 1))
  for token in tokenize(text) {
    is_known = mentions.any(mention => mention.span.start <= token.span.start < mention.span.end)
    if token.text.starts_with(stem) and not is_known { return token.text }
  }

  none
}

// The term as it would be with the form declared.
pub fn Suggestion.accepted(self) -> Term {
  var term = @term
  term.side(@language).forms.push(@form)
  term
}
