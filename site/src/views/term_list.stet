// The deed's defined terms.
import fields
import icons { Icon }
import extra/data_table
import ../checking/warnings { times_mentioned }
import ../deed/deed { Term, Wording }
import ../deed/language { Language }
import ../draft
import ./term_dialog { TermDialog }

pub data TermRow { position: Size, estonian: Text, english: Text, clauses: Int }

pub TermRow is fields.Fields

type Editing = nothing | new_term | declared(Term)

var editing = Editing.nothing

fn row_for(position: Size) -> TermRow {
  term = draft.terms[position]
  clauses = draft.checked.count(
    checked => Language.all.any(
      language => times_mentioned(checked.mentions.side(language), :term(position)) > 0
    )
  )
  TermRow { position, estonian: term.estonian.name, english: term.english.name, clauses }
}

pub view TermList() {
  live rows = List.filled_by(draft.terms.size, position => row_for(position))
  live columns = [
    data_table.column("estonian", "Estonian", cell_class: "wrap"),
    data_table.column("english", "English", cell_class: "wrap"),
    data_table.column("clauses", "Clauses"),
  ]
  live table = data_table.table(@rows, row => "{row.position}", @columns, is_paged: false)

  <div class="stack">
    <p class="muted hint">
      "Where a clause uses a term in any of its forms, the translation has to use its pair."
    </p>
    if @rows.is_empty() {
      <p class="empty">
        "No terms are declared yet. Begin with the parties, such as Ostja and Buyer."
      </p>
    } else {
      <data_table.Table table={@table} label="Defined terms">
        view cell(row, field) {
          term = draft.terms.get(row.position) else return
          match field {
            "estonian" => <WordingCell
              wording={term.estonian}
              on.open={@editing = :declared(term)}
            />
            "english" => <WordingCell wording={term.english} on.open={@editing = :declared(term)}/>
            else => "{row.clauses}"
          }
        }
      </data_table.Table>
    }
    <button on.click={@editing = :new_term}><Icon name={icons.plus}/>"Declare a term"</button>
  </div>
}

// This is drawn outside the panes, which start afresh when the window gets narrow or wide.
pub view OpenTerm() {
  match @editing {
    :nothing => {}
    :new_term => <TermDialog original={none} on.close={@editing = :nothing}/>
    :declared(term) => <TermDialog original={term} on.close={@editing = :nothing}/>
  }
}

view WordingCell(wording: Wording, on.open) {
  <div>
    <button class="link" aria-label="Edit {wording.name}" on.click={on.open()}>
      {wording.name}
    </button>
    <p class="muted hint">{wording.forms.join(", ")}</p>
  </div>
}
