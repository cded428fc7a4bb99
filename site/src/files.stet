// Starting another deed, and keeping deeds as files.
import json
import unicode
import widgets/dialog
import widgets/toasts
import ./cursor
import ./deed/deed { Deed }
import ./deed/language { Pair }
import ./deed/references { label_from }
import ./deed/sample { sample_deed }
import ./draft

// The deed as it was last saved to a file.
var on_file: Deed? = none

pub fn blank_deed() -> Deed {
  var blank = Deed()
  blank.insert(0, :title, Pair { estonian: "", english: "" })
  blank
}

pub action switch_to(next: Deed) {
  skip if running

  if not await may_replace() { return }
  draft.replace_deed(next)
  if next.clauses.first() is some(first) { cursor.go_to_passage(first.id, :estonian) }
}

// Asks her, if the open deed has work that isn't in a file.
pub fn may_replace() -> Bool {
  is_safe = @on_file == draft.deed or draft.deed == sample_deed() or draft.deed == blank_deed()
  if is_safe { return true }
  await dialog.confirm(
    "Replace the deed that's open?",
    detail: "This browser keeps one deed at a time. To keep this one, cancel and save it to a file first.",
    accept: "Replace it",
    is_destructive: true,
  )
}

pub action open_file(file: File) {
  queue if running

  text = await Files.read_text(file) else ""
  opened = json.try_decode<Deed>(text) else {
    toasts.show("{Files.name(file)} isn't a deed that was saved from this page.", kind: :error)
    return
  }

  switch_to(opened)
}

pub fn save_file() {
  Files.download(
    Files.from_bytes(file_name(draft.deed), "application/json", json.encode(draft.deed))
  )
  @on_file = draft.deed
}

fn file_name(deed: Deed) -> Text {
  title = label_from(unicode.trim(deed.clauses.first()?.text.estonian else ""))
  if title.is_empty() { "deed.json" } else { "{title.first_chars(60)}.json" }
}
