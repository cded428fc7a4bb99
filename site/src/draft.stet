// The deed that's being worked on, and all that follows from it.
import storage
import extra/undo { History }
import widgets/toasts
import ./checking/review { review_deed }
import ./deed/deed { Clause, Deed, Kind, Term }
import ./deed/language { Language, Pair }
import ./deed/references { anchors_of, label_from }
import ./deed/sample { sample_deed }
import ./layout/printing { sheets_of }
import ./layout/rows { indent_for, set_row }
import ./pasting/pairing { Paired }
import ./pasting/placing { Destination, place_pairs }
import ./replacing/search { Match, with_replacements }
import ./storage_keys { deed_key }
import ./unread

// Keys that are typed in one field with no longer a pause than this are undone together.
const typing_pause = 2s

type Field = passage(id: Int, language: Language) | label(id: Int)

// The keys that the latest step of the history is made of.
type Typing { field: Field, at: Moment, has_added: Bool }

// Once another tab has changed the deed, an undo here would erase its work.
live saved =
  storage.slot(deed_key, sample_deed(), area: :unsent, on.outside_change: forget_history())

var history = History<Deed>.new(max_steps: 200)
var last_typed: Typing? = none

pub live can_undo = @history.can_undo()
pub live can_redo = @history.can_redo()

pub live deed = @saved.value
pub live terms = @deed.terms
pub live checked = review_deed(@deed)
pub live warning_count = @checked.sum(clause => clause.warnings.size)
pub live anchors = anchors_of(@deed)
live indent = indent_for(@checked.map(clause => clause.number))
live rows = @checked.map(clause => set_row(clause, @anchors, @indent))
pub live sheets = sheets_of(@rows)

// A view that looks its own clause up in one of these is drawn again only when that clause changes.
pub live checked_by_id = Map.of(@checked, it => (it.clause.id, it))
pub live rows_by_block = Map.of(List.filled_by(@rows.size, at => at), at => (at, @rows[at]))

fn forget_history() {
  @history.clear()
  forget_last_edit()
}

// Once the deed is another version, its last edit can't be carried on or put back.
fn forget_last_edit() {
  @last_typed = none
  offer_to_put_back.stop()
}

// Every edit goes through here, to be saved and to become a step that can be undone.
fn change(make_change: pure fn(edit Deed), typed_in: Field? = none) {
  before = copy @deed
  @saved.change(it => make_change(edit it))
  unread.look_for_replaced()
  if @deed == before { return }
  if @deed.clauses.map(it => it.id) != before.clauses.map(it => it.id) { offer_to_put_back.stop() }

  earlier = @last_typed.take()
  field = typed_in else return @history.record(before)
  (from, to) = (field.text_in(before), field.text_in(@deed))
  now = Clock.now()

  // If one step both added some text and erased it, no Undo could reach that text.
  goes_on = earlier is some(typing)
    and typing.field == field
    and now - typing.at <= typing_pause
    and (only_adds(from, to) or not typing.has_added)
  if not goes_on { @history.record(before) }
  @last_typed = Typing { field, at: now, has_added: not only_adds(to, from) }
}

// Another tab may have deleted the clause.
fn Field.text_in(self, version: Deed) -> Text {
  match self {
    :passage(id, language) =>
      version.clauses[version.position(id) else return ""].text.side(language)
    :label(id) => version.clauses[version.position(id) else return ""].label
  }
}

// Whether `to` is `from` with something put in at one place.
fn only_adds(from: [u8], to: [u8]) -> Bool {
  if to.size < from.size { return false }
  var same = 0
  while same < from.size and from[same] == to[same] { same += 1 }
  to.ends_with(from[same..])
}

fn go_to_version(version: Deed) {
  @saved.set(version)
  unread.look_for_replaced()
}

pub fn undo() {
  var earlier = copy @deed
  if @history.undo(edit earlier) { go_to_version(earlier) }
  forget_last_edit()
}

pub fn redo() {
  var later = copy @deed
  if @history.redo(edit later) { go_to_version(later) }
  forget_last_edit()
}

pub fn type_text(id: Int, language: Language, text: Str) {
  change(it => it.set_text(id, language, text), typed_in: :passage(id, language))
}

pub fn type_label(id: Int, text: Str) {
  change(it => it.set_label(id, label_from(text)), typed_in: :label(id))
}

// Returns the new clause's id.
pub fn add_clause(at: Size, kind: Kind) -> Int {
  change(it => it.insert(min(at, it.clauses.size), kind, Pair { estonian: "", english: "" }))
  @deed.clauses[min(at, @deed.clauses.size - 1)].id
}

pub fn set_kind(id: Int, kind: Kind) { change(it => it.set_kind(id, kind)) }

pub fn move_clause(id: Int, to: Size) { change(it => it.move(id, to)) }

pub fn delete_clause(id: Int, name: Text) {
  at = @deed.position(id) else return
  clause = copy @deed.clauses[at]
  change(it => it.remove(id))
  offer_to_put_back(clause, at, name)
}

// `at` is only its place while the other clauses keep theirs, so whatever shifts them stops this.
action offer_to_put_back(clause: Clause, at: Size, name: Text) {
  restart if running

  if await toasts.show_with_button("{name} was deleted.", "Put it back") {
    change(it => it.insert(min(at, it.clauses.size), clause.kind, clause.text, label: clause.label))
  }
}

// Labels the clause that's cited, and types the text that cites it, as one step.
pub fn cite(cited_id: Int, label: Str, id: Int, language: Language, text: Str) {
  change(it => {
    it.set_label(cited_id, label)
    it.set_text(id, language, text)
  })
}

// Puts a term in the place of `original`, or last if it's new.
pub fn save_term(term: Term, original: Term?) {
  change(it => {
    if it.terms.find_where(other => original == other) is some(at) {
      it.terms[at] = term
    } else {
      it.terms.push(term)
    }
  })
}

pub fn remove_term(term: Term) { change(it => it.terms.retain(other => other != term)) }

pub fn replace_deed(next: Deed) {
  forget_last_edit()
  change(it => it = next)
}

// Returns the first pasted clause's id, or none if the clause that it was to follow has gone.
pub fn paste(pairs: [Paired], destination: Destination) -> Int? {
  forget_last_edit()
  change(it => if place_pairs(it, pairs, destination) is some(next) { it = next })
  @deed.clauses[try destination.start_in(@deed)].id
}

// Returns false, and replaces nothing, if another tab turns out to have changed the deed.
pub fn replace_matches(matches: [Match], replacement: Str) -> Bool {
  (searched, next) = (copy @deed, with_replacements(@deed, matches, replacement))
  @saved.read_again()
  if @deed != searched { return false }
  change(it => it = next)

  // It's a step even if it changed nothing, or her Undo would take back an earlier edit.
  if next == searched { @history.record(searched) }
  @last_typed = none
  true
}
