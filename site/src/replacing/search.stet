// Lists the matches in a whole deed, and replaces those that were listed.
import ../checking/review { Checked }
import ../deed/deed { Deed }
import ../deed/language { Language }
import ../reading/tokens { Span }
import ./letters { Letter, letters_of }
import ./matching { match_spans }

// A passage is read once, and then searched at each key.
pub data Searchable { clause_id: Int, language: Language, letters: List<Letter> }

pub data Match { clause_id: Int, language: Language, span: Span }

pub fn searchable(clauses: [Checked]) -> List<Searchable> {
  var passages = List<Searchable>()
  for checked in clauses {
    for language in Language.all {
      letters = letters_of(checked.clause.text.side(language), checked.mentions.side(language))
      passages.push(Searchable { clause_id: checked.clause.id, language, letters })
    }
  }

  passages
}

// Both languages are searched, unless `only` names one.
pub fn find_matches(passages: [Searchable], find: Str, only: Language?) -> List<Match> {
  wanted = letters_of(find)
  var matches = List<Match>()
  for passage in passages {
    if only is some(language) and language != passage.language { continue }
    for span in match_spans(wanted, passage.letters) {
      matches.push(Match { clause_id: passage.clause_id, language: passage.language, span })
    }
  }

  matches
}

// `matches` have to be from this version of the deed.
pub fn with_replacements(deed: Deed, matches: [Match], replacement: Str) -> Deed {
  var changed = copy deed
  for clause in deed.clauses {
    for language in Language.all {
      spans = spans_in(matches, clause.id, language)
      changed.set_text(clause.id, language, splice(clause.text.side(language), spans, replacement))
    }
  }

  changed
}

fn spans_in(matches: [Match], id: Int, language: Language) -> List<Span> {
  matches.filter(it => it.clause_id == id and it.language == language).map(it => it.span)
}

fn splice(text: Str, spans: [Span], replacement: Str) -> Text {
  var spliced = "", at = 0
  for span in spans {
    spliced.add(text[at..span.start])
    spliced.add(replacement)
    at = span.end
  }

  spliced + text[at..]
}
