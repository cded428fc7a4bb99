// A table of every amount, date and number, as each language has it.
import icons { Icon }
import extra/data_table
import ../checking/ledger { Figure, list_figures }
import ../cursor
import ../deed/language { Language }
import ../draft

pub view FigureList() {
  live figures = list_figures(draft.checked)
  live columns = [
    data_table.column("value", "Read as", sortable: false, cell_class: "wrap"),
    data_table.column("estonian", "Estonian", sortable: false, cell_class: "wrap"),
    data_table.column("english", "English", sortable: false, cell_class: "wrap"),
  ]
  live table = data_table.table(@figures, figure => "{figure.position}", @columns, is_paged: false)

  <div class="stack">
    if @figures.is_empty() {
      <p class="empty">"Amounts and dates will be listed here as you type them."</p>
    } else {
      <p class="muted hint">
        "Figures that agree: {@figures.count(figure => figure.agrees)} of {@figures.size}"
      </p>
      <data_table.Table table={@table} label="Figures">
        view cell(figure, field) {
          match field {
            "estonian" => <Spelling
              clause_id={figure.clause_id}
              language={:estonian}
              text={figure.estonian}
            />
            "english" => <Spelling
              clause_id={figure.clause_id}
              language={:english}
              text={figure.english}
            />
            else => <Verdict figure={figure}/>
          }
        }
      </data_table.Table>
    }
  </div>
}

view Verdict(figure: Figure) {
  <div class="verdict" class.agrees={figure.agrees}>
    <span role="img" aria-label={if figure.agrees { "Agrees" } else { "Needs a look" }}>
      <Icon name={if figure.agrees { icons.check } else { icons.triangle_alert }}/>
    </span>
    <strong>{figure.value}</strong>
    <small class="muted">{figure.clause}</small>
  </div>
}

view Spelling(clause_id: Int, language: Language, text: Str) {
  <button class="plain spelling" on.click={cursor.go_to_passage(clause_id, language)}>
    if text.is_empty() { <em>"not there"</em> } else { <span lang={language.tag}>{text}</span> }
  </button>
}
