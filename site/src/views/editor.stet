// The clauses, each followed by its translation.
import icons { Icon }
import extra/sortable { Sortable }
import ../checking/review { Checked }
import ../cursor
import ../deed/deed { Clause, Kind }
import ../deed/sample { sample_deed }
import ../draft
import ../files
import ./passage { Passage }

table kind_after(kind: Kind) -> Kind {
  :title      => :unnumbered
  :unnumbered => :heading
  :heading    => :clause
  else        => kind
}

fn add_clause_at(at: Size) {
  kind = draft.deed.clauses.get(at - 1).map(before => kind_after(before.kind)) else :title
  cursor.go_to_passage(draft.add_clause(at, kind), :estonian)
}

fn add_clause_after(id: Int) {
  at = draft.deed.position(id) else return
  add_clause_at(at + 1)
}

data Entry { id: Int, name: Text }

pub view Editor() {
  // This has none of the text, so that typing doesn't draw the whole list again.
  live outline = draft.checked.map(checked => Entry { id: checked.clause.id, name: checked.name() })

  <div class="editor">
    if draft.deed == sample_deed() {
      <p class="welcome hint">
        "This sample has four slips to mend. Follow its warnings, or "
        <button class="link" on.click={files.switch_to(files.blank_deed())}>
          "start your own deed"
        </button> "."
      </p>
    }
    <p class="muted hint">
      "Type a clause, then its translation. "
      <kbd>"Enter"</kbd>
      " moves on, and "
      <kbd>"@"</kbd>
      " cites a clause."
    </p>
    <Sortable
      items={@outline}
      id={entry => entry.id}
      name={entry => entry.name}
      label="Clauses"
      by_handle_only={true}
      on.move={draft.move_clause(value.id, value.to.index)}
    >
      view row(entry) {
        if draft.checked_by_id.get(entry.id) is some(checked) { <ClauseCard checked={checked}/> }
      }
    </Sortable>
    <button on.click={add_clause_at(draft.deed.clauses.size)}>
      <Icon name={icons.plus}/>"Add a clause"
    </button>
  </div>
}

view ClauseCard(checked: Checked) {
  live id = checked.clause.id
  live name = checked.name()

  // Holding Enter down shouldn't fill the deed with empty clauses.
  fn finish() {
    if not (checked.clause.lacks(:estonian) and checked.clause.lacks(:english)) {
      add_clause_after(@id)
    }
  }

  <div
    class="clause"
    id="clause-{@id}"
    class.current={cursor.clause_id == @id}
    data-kind={checked.clause.kind.name}
    on.focusin={cursor.enter_clause(@id)}
  >
    <header>
      if checked.number is some(number) { <strong>{number}</strong> }
      <select
        aria-label="Kind of {@name}"
        value={checked.clause.kind}
        on.change={draft.set_kind(@id, value)}
      >
        for kind in Kind.all { <option value={kind.name}>{kind.label}</option> }
      </select>
      if checked.number is not none {
        <span class="label" data-tip="Type @ and this label to cite the clause">
          "@"
          <input
            aria-label="Label of {@name}"
            placeholder="label"
            value={checked.clause.label}
            on.input={draft.type_label(@id, value)}
          />
        </span>
      }
      <button
        class="ghost icon small"
        aria-label="Add after {@name}"
        data-tip="Add a clause below"
        on.click={add_clause_after(@id)}
      >
        <Icon name={icons.plus}/>
      </button>
      <button
        class="ghost icon small"
        aria-label="Delete {@name}"
        data-tip="Delete in both languages"
        on.click={draft.delete_clause(@id, @name)}
      >
        <Icon name={icons.trash_2}/>
      </button>
    </header>
    <Passage
      checked={checked}
      language={:estonian}
      on.finish={cursor.go_to_passage(@id, :english)}
    />
    <Passage checked={checked} language={:english} on.finish={finish()}/>
  </div>
}
