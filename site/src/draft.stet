// The deed that's being worked on, and all that follows from it.
import storage
import ./checking/review { review_deed }
import ./deed/deed { Deed, Kind }
import ./deed/language { Language, Pair }
import ./deed/references { anchors_of }
import ./deed/sample { sample_deed }
import ./layout/pages { paginate }
import ./layout/rows { blocks_of, indent_for, set_row }

live saved = storage.slot("deed", sample_deed(), area: :unsent)

pub live deed = @saved.value
pub live checked = review_deed(@deed)
pub live anchors = anchors_of(@deed)
live indent = indent_for(@checked.map(clause => clause.number))
pub live rows = @checked.map(clause => set_row(clause, @anchors, @indent))
pub live sheets = paginate(blocks_of(@rows))

pub fn type_text(id: Int, language: Language, text: Str) {
  @saved.change(it => it.set_text(id, language, text))
}

// Returns the new clause's id.
pub fn add_clause(at: Size, kind: Kind) -> Int {
  @saved.change(it => it.insert(min(at, it.clauses.size), kind, Pair { estonian: "", english: "" }))
}
