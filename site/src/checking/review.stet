// A whole deed, numbered, read and checked.
import ../deed/deed { Clause, Deed }
import ../deed/language { Language, Pair }
import ../deed/numbering { clause_numbers }
import ../deed/references { anchors_of }
import ../reading/glossary { Glossary }
import ../reading/mentions { Mention, find_mentions }
import ../reading/tokens { are_in_order }
import ./warnings { Mentions, Problem, Warning, check_clause, needs_a_look, underlines }

pub type Checked {
  pub readonly clause: Clause,
  pub readonly number: Text?,
  pub readonly mentions: Mentions,
  pub readonly warnings: List<Warning>,
}
  claim every language: Language {
    are_in_order(
      @mentions.side(language).map(mention => mention.span),
      @clause.text.side(language).size,
    )
  }

pub fn review_deed(deed: Deed) -> List<Checked> {
  // Every pair stays in its place and has its own number, whichever translations are missing.
  claim result.size == deed.clauses.size
  claim every at in 0..result.size {
    result[at].clause == deed.clauses[at] and result[at].number == clause_numbers(deed)[at]
  }

  // Each passage is read by its own language's conventions and terms, and with every label.
  claim every pair in result {
    every language: Language {
      pair.mentions.side(language) == find_mentions(
        pair.clause.text.side(language),
        language,
        Glossary(deed.terms, language),
        deed.clauses.map(clause => clause.label),
      )
    }
  }

  // It's compared with its own translation, and no warning is dropped or added.
  claim every pair in result {
    pair.warnings == check_clause(pair.clause, pair.mentions, anchors_of(deed))
  }

  claim every pair in result {
    every language: Language {
      every mention in pair.mentions.side(language) {
        underlines(pair.warnings, language, mention)
          == needs_a_look(mention, language, pair.clause, pair.mentions, anchors_of(deed))
      }
    }
  }

  (numbers, anchors) = (clause_numbers(deed), anchors_of(deed))
  glossaries = Pair.of(language => Glossary(deed.terms, language))
  labels = deed.clauses.map(clause => clause.label)
  var checked = List<Checked>()
  for at, clause in deed.clauses {
    mentions = Pair.of(
      language => find_mentions(
        clause.text.side(language),
        language,
        glossaries.side(language),
        labels,
      )
    )
    checked.push(Checked {
      clause,
      number: numbers[at],
      warnings: check_clause(clause, mentions, anchors),
      mentions,
    })
  }

  checked
}

// The problem of the first warning that underlines this mention.
pub fn Checked.problem_with(self, language: Language, mention: Mention) -> Problem? {
  claim (result is not none) == underlines(@warnings, language, mention)
  claim if result is some(problem) {
    any warning in @warnings {
      warning.problem == problem and warning.marked.side(language).has(mention)
    }
  }

  @warnings.first_where(warning => warning.marked.side(language).has(mention))?.problem
}

// What to call a clause on the screen, such as "Clause 2.1" or "Title".
pub fn Checked.name(self) -> Text {
  if @number is some(number) { "Clause {number}" } else { @clause.kind.label }
}
