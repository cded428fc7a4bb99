// Lists the matches in a whole deed, and replaces those that were listed.
import ../checking/review { Checked }
import ../deed/deed { Clause, Deed }
import ../deed/language { Language }
import ../reading/tokens { Span }
import ./letters { Letter, letters_of }
import ./matching { match_spans }

// A passage is read once, and then searched at each key.
pub data Searchable { clause_id: Int, language: Language, letters: List<Letter> }

pub data Match { clause_id: Int, language: Language, span: Span }

pub fn searchable(clauses: [Checked]) -> List<Searchable> {
  var passages = List<Searchable>()
  for checked in clauses {
    for language in Language.all {
      letters = letters_of(checked.clause.text.side(language), checked.mentions.side(language))
      passages.push(Searchable { clause_id: checked.clause.id, language, letters })
    }
  }

  passages
}

// Both languages are searched, unless `only` names one.
pub fn find_matches(passages: [Searchable], find: Str, only: Language?) -> List<Match> {
  // Each match of each passage in the chosen languages is listed in order, and nothing else is.
  spec sought = letters_of(find)
  claim result
    == passages.filter(it => only is none or only == it.language).flat_map(it => it.matches(sought))

  wanted = letters_of(find)
  var matches = List<Match>()
  for passage in passages {
    if only is some(language) and language != passage.language { continue }
    matches.append(passage.matches(wanted))
  }

  matches
}

fn Searchable.matches(self, wanted: [Letter]) -> List<Match> {
  match_spans(wanted, @letters)
    .map(span => Match { clause_id: @clause_id, language: @language, span })
}

// `matches` have to be from this version of the deed.
pub fn with_replacements(deed: Deed, matches: [Match], replacement: Str) -> Deed {
  // The terms stay, and each clause keeps its place, its kind and its label.
  claim result.terms == deed.terms and result.clauses.size == deed.clauses.size
  claim every at, before in deed.clauses {
    result.clauses[at] == Clause { ..before, text: result.clauses[at].text }
  }

  // In each passage, just its own matches give way to the replacement.
  claim every at, before in deed.clauses {
    every language: Language {
      result.clauses[at].text.side(language)
        == splice(before.text.side(language), spans_in(matches, before.id, language), replacement)
    }
  }

  // A passage that wasn't listed is exactly as it was.
  claim every at, before in deed.clauses {
    every language: Language {
      matches.any(it => it.clause_id == before.id and it.language == language)
        or result.clauses[at].text.side(language) == before.text.side(language)
    }
  }

  var changed = copy deed
  for clause in deed.clauses {
    for language in Language.all {
      spans = spans_in(matches, clause.id, language)
      changed.set_text(clause.id, language, splice(clause.text.side(language), spans, replacement))
    }
  }

  changed
}

fn spans_in(matches: [Match], id: Int, language: Language) -> List<Span> {
  claim every span: Span {
    result.has(span) == matches.has(Match { clause_id: id, language, span })
  }

  matches.filter(it => it.clause_id == id and it.language == language).map(it => it.span)
}

spec fn end_of(spans: [Span]) -> Int { spans.last()?.end else 0 }

// What stood before each span, each time followed by the replacement.
spec fn replaced_up_to_last(text: [u8], spans: [Span], replacement: [u8]) -> [u8] {
  last = spans.last() else return []
  earlier = spans[..spans.size - 1]
  kept = if 0 <= end_of(earlier) <= last.start <= text.size {
    text[end_of(earlier)..last.start]
  } else {
    []
  }

  replaced_up_to_last(text, earlier, replacement) + kept + replacement
}

fn splice(text: Str, spans: [Span], replacement: Str) -> Text {
  claim end_of(spans) <= text.size
    and result.bytes == replaced_up_to_last(text, spans, replacement) + text.bytes[end_of(spans)..]

  var spliced = "", at = 0
  for span in spans {
    spliced.add(text[at..span.start])
    spliced.add(replacement)
    at = span.end
  }

  spliced + text[at..]
}
