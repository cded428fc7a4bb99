// Stored deeds that couldn't be read, which she's told of until she closes their notices.
import browser
import json
import storage
import ./deed/deed { Deed }
import ./storage_keys { closed_key, deed_key, replaced_key }

// They're held here too, since storage may be full, and only keeps the last that was replaced.
pub var texts = List<Text>()
var closed = List<Text>()

live other_tabs = storage.watch(deed_key, on.outside_change: look())

task look_on_opening { look() }

fn look() {
  look_for_replaced()
  text = Storage.get(:unsent, deed_key) else return
  if json.try_decode<Deed>(text) is not none or @closed.has(text) { return }

  // Another deed is shown in its place, so she's told even if she closed that on an earlier visit.
  if not @texts.has(text) { @texts.push(text) }
  if Storage.get(:unsent, closed_key) == text { _ = Storage.set(:unsent, closed_key, none) }
}

// A tab can miss another's write, and only meet it by saving over it.
pub fn look_for_replaced() {
  text = Storage.get(:unsent, replaced_key) else return
  is_known = @texts.has(text) or @closed.has(text) or Storage.get(:unsent, closed_key) == text
  if not is_known { @texts.push(text) }
}

pub fn download(text: Text) { Files.download(File([text], "unread-deed.txt")) }

pub fn close(text: Text) {
  @texts.retain(other => other != text)
  @closed.push(text)

  // If this fails, the notice is only shown again at the next visit.
  _ = Storage.set(:unsent, closed_key, text)
}
