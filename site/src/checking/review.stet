// A whole deed, numbered, read and checked.
import ../deed/deed { Clause, Deed }
import ../deed/language { Language, Pair }
import ../deed/numbering { clause_numbers }
import ../deed/references { anchors_of }
import ../reading/glossary { Glossary }
import ../reading/mentions { Mention, find_mentions }
import ./warnings { Mentions, Problem, Warning, check_clause }

pub data Checked { clause: Clause, number: Text?, mentions: Mentions, warnings: List<Warning> }

pub fn review_deed(deed: Deed) -> List<Checked> {
  // Every pair stays in its place and has its own number, whichever translations are missing.
  claim result.size == deed.clauses.size
  claim every at in 0..result.size {
    result[at].clause == deed.clauses[at] and result[at].number == clause_numbers(deed)[at]
  }

  (numbers, anchors) = (clause_numbers(deed), anchors_of(deed))
  glossaries = Pair.of(language => Glossary(deed.terms, language))
  var checked = List<Checked>()
  for at, clause in deed.clauses {
    mentions = Pair.of(
      language => find_mentions(clause.text.side(language), language, glossaries.side(language))
    )
    checked.push(Checked {
      clause,
      number: numbers[at],
      warnings: check_clause(clause, mentions, anchors),
      mentions,
    })
  }

  checked
}

// The problem of the first warning that underlines this mention.
pub fn Checked.problem_with(self, language: Language, mention: Mention) -> Problem? {
  @warnings.first_where(warning => warning.marked.side(language).has(mention))?.problem
}

// What to call a clause on the screen, such as "Clause 2.1" or "Title".
pub fn Checked.name(self) -> Text {
  if @number is some(number) { "Clause {number}" } else { @clause.kind.label }
}
