// The form for replacing some wording throughout the deed, which lists what it will replace.
import fields
import extra/data_table
import widgets/dialog
import widgets/toasts
import ../checking/quoting { Excerpt }
import ../checking/review { Checked }
import ../deed/language { Language }
import ../draft
import ../replacing/search { Match, find_matches, searchable }

// How much is quoted on each side of a match.
const quoted_words = 6

pub view ReplaceDialog(on.close) {
  var find = ""
  var replacement = ""
  var only: Language? = none

  live passages = searchable(draft.checked)
  live matches = find_matches(@passages, @find, @only)

  // A new search starts at the top of its list.
  task rewind {
    restart on @find, @only

    Window.scroll("matches", 0, 0)
  }

  fn accept() {
    count = @matches.size
    if not draft.replace_matches(@matches, @replacement) {
      toasts.show(
        "Another tab has changed the deed, so nothing was replaced. Look at the list again.",
        kind: :warning,
      )
      return
    }

    toasts.show("Replaced {count.with_noun("match", "matches")}.", kind: :success)
    on.close()
  }

  // Enter would otherwise submit the form, and erase the matches.
  fn move_on(key: KeyEvent) {
    if key.key != "Enter" { return }
    key.prevent_default()
    Window.focus("replacement")
  }

  <dialog.AlertDialog aria-label="Replace" class="long-dialog" on.close={on.close()}>
    <form autocomplete="off" autocapitalize="off" spellcheck="false" on.submit={accept()}>
      <h2>"Replace throughout the deed"</h2>
      <div class="fields">
        <label>"Find" <input value={edit @find} on.keydown={move_on(event)}/></label>
        <label>"Replace with" <input id="replacement" value={edit @replacement}/></label>
        <label>
          "Search in"
          <select value={edit @only}>
            <option value="">"Both languages"</option>
            for language in Language.all { <option value={language.name}>{language.label}</option> }
          </select>
        </label>
      </div>
      <p class="muted hint">
        "Capitals and accents have to match, and a match may be part of a longer word. The declared terms and references such as @hind stay as they are."
      </p>
      if @matches.is_empty() {
        <p class="empty matches">"Each match will be listed here as you type."</p>
      } else {
        <MatchTable matches={@matches}/>
      }
      <footer>
        <p class="count" role="status">
          if @matches.is_empty() {
            "No matches"
          } else {
            {@matches.size.with_noun("match", "matches")}
          }
        </p>
        <button type="button" on.click={on.close()}>"Cancel"</button>
        <button class="primary" disabled={@matches.is_empty()}>"Replace all"</button>
      </footer>
    </form>
  </dialog.AlertDialog>
}

// One letter can have thousands of matches, so a row's words are only worked out when it's drawn.
data Row { position: Size }

Row is fields.Fields

view MatchTable(matches: [Match]) {
  live rows = List.filled_by(matches.size, position => Row { position })
  live columns = [
    data_table.column("clause", "Clause", width: 120, cell_class: "card-top", has_data: false),
    data_table.column("language", "Language", width: 100, cell_class: "card-top", has_data: false),
    data_table.column("words", "Match", cell_class: "wrap", has_data: false),
  ]
  live table = data_table.table(@rows, row => "{row.position}", @columns, is_paged: false)

  <data_table.Table table={@table} label="Matches" id="matches" class="matches">
    view cell(row, field) {
      found = matches.get(row.position) else return
      checked = draft.checked_by_id.get(found.clause_id) else return
      match field {
        "clause" => "{checked.name()}"
        "language" => "{found.language.label}"
        else => <Quotation checked={checked} found={found}/>
      }
    }
  </data_table.Table>
}

view Quotation(checked: Checked, found: Match) {
  quoted = Excerpt.around(checked.clause.text.side(found.language), found.span, quoted_words)

  <span class="quotation" lang={found.language.tag}>
    {quoted.before}
    <strong>{quoted.marked}</strong>
    {quoted.after}
  </span>
}
