// The clauses, each followed by its translation.
import icons { Icon }
import ../checking/review { Checked }
import ../cursor
import ../deed/deed { Clause, Kind }
import ../draft
import ./passage { Passage }

table kind_after(kind: Kind) -> Kind {
  :title      => :unnumbered
  :unnumbered => :heading
  :heading    => :clause
  else        => kind
}

fn add_clause_at(at: Size) {
  kind = draft.deed.clauses.get(at - 1).map(before => kind_after(before.kind)) else :title
  cursor.go_to_passage(draft.add_clause(at, kind), :estonian)
}

fn add_clause_after(id: Int) {
  at = draft.deed.position(id) else return
  add_clause_at(at + 1)
}

pub view Editor() {
  <div class="editor">
    <p class="muted hint">
      "Type a clause, then its translation. " <kbd>"Enter"</kbd> " moves on."
    </p>
    for checked in draft.checked key checked.clause.id { <ClauseCard checked={checked}/> }
    <button on.click={add_clause_at(draft.deed.clauses.size)}>
      <Icon name={icons.plus}/>"Add a clause"
    </button>
  </div>
}

view ClauseCard(checked: Checked) {
  live id = checked.clause.id

  // Holding Enter down shouldn't fill the deed with empty clauses.
  fn finish() {
    if not (checked.clause.lacks(:estonian) and checked.clause.lacks(:english)) {
      add_clause_after(@id)
    }
  }

  <div
    class="clause"
    class.current={cursor.clause_id == @id}
    data-kind={checked.clause.kind.name}
    on.focusin={cursor.enter_clause(@id)}
  >
    <header>
      if checked.number is some(number) { <strong>{number}</strong> }
    </header>
    <Passage
      checked={checked}
      language={:estonian}
      on.finish={cursor.go_to_passage(@id, :english)}
    />
    <Passage checked={checked} language={:english} on.finish={finish()}/>
  </div>
}
