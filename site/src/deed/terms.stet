// The rules for declaring a defined term.
import unicode
import ../reading/tokens { tokenize }
import ./deed { Term, Wording }
import ./language { Language }

pub type Refusal = unnamed(Language) | taken(form: Text, owner: Text)

pub fn spellings(wording: Wording) -> List<Text> { wording.forms + [wording.name] }

// Why a term can't join the others. A form that two terms shared could be read as either.
pub fn refusal_of(term: Term, others: [Term]) -> Refusal? {
  for language in Language.all {
    wording = term.side(language)
    if unicode.trim(wording.name).is_empty() { return :unnamed(language) }
    for form in spellings(wording) {
      owner = others.first_where(
        other => spellings(other.side(language)).any(it => words_of(it) == words_of(form))
      ) else continue
      return :taken(form, owner.side(language).name)
    }
  }

  none
}

fn words_of(form: Str) -> List<Text> { tokenize(form).map(token => token.lower) }
