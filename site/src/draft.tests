import test_tabs { BrowserTab, css, open_tab }
import ./deed/builders { deed_of }
import ./views/gestures { open_with }

with test_tabs

type Stroke = add | erase | replace

test "whatever is typed and then erased, however quickly, Undo can reach" {
  set_time_limit(120s)
  tab = open_with(deed_of([(:clause, "", "")]))
  field = "Clause 1.1 in English"
  tab.type(field, "a")
  var typed: List<Text> = ["a"]
  for letter in ["b", "c", "d"] {
    match each(Stroke.add, Stroke.erase, Stroke.replace) {
      :add => tab.press(letter)
      :erase => tab.press("backspace")
      :replace => tab.type(field, letter)
    }

    typed.push(tab.value(field))
  }

  var reached: List<Text> = [tab.value(field)]
  while not tab.is_disabled("Undo") {
    tab.click("Undo")
    reached.push(tab.value(field))
  }

  expect typed.filter(text => not reached.any(it => it.contains(text))) == []
}

type Interruption = nothing | typing | adding | undoing | undoing_and_typing | another_deed

test "whatever happens after a deletion, Put it back is gone or puts the clause in its own place" {
  tab = open_with(deed_of(["a", "b", "c", "d"].map(text => (:clause, text, text))))
  tab.click("Delete Clause 1.3")
  interruption = Interruption.all[each(0..Interruption.all.size)]
  match interruption {
    :nothing => {}
    :typing => tab.type("Clause 1.1 in English", "x")
    :adding => tab.click("Add after Clause 1.1")
    :undoing => tab.click("Undo")
    :undoing_and_typing => {
      tab.click("Undo")
      tab.type("Clause 1.3 in English", "x")
    }
    :another_deed => {
      other = open_tab("/")
      for control in ["Deed", "New deed", "Replace it"] { other.click(control) }
    }
  }

  if interruption is :nothing | :typing or tab.is_visible("Put it back") {
    tab.click("Put it back")
    expect tab.texts(css("[lang=et] > .line:not(.hole)")) == ["a", "b", "c", "d"]
  }
}

type Arrival = before_opening | from_another_tab | unheard
type Overwrite = typing | undoing | new_deed | another_tab

// Whether the page tells of just this text, and gives it back as it was.
fn offers(tab: BrowserTab, text: Str) -> Bool {
  if tab.count(css(".notice")) != 1 { return false }
  tab.click("Download the stored text")
  tab.downloads().last()?.text() == text
}

test "however a stored deed comes to be replaced unread, it's offered until she closes the notice" {
  set_time_limit(120s)
  text = " \{\"clauses\":[\{\"id\":1,\"kind\":\"lisa\"}],\r\n\"müük\n"
  arrival = Arrival.all[each(0..Arrival.all.size)]
  tab = open_with(deed_of([(:clause, "a", "a")]))
  tab.type("Clause 1.1 in English", "b")
  tab.store(:unsent, "deed", text, is_heard: arrival == :from_another_tab)
  if arrival == :before_opening { tab.reload() }
  if arrival != :unheard { expect offers(tab, text) }

  match Overwrite.all[each(0..Overwrite.all.size)] {
    :typing => tab.type("Clause 1.1 in English", "c")
    :undoing => if not tab.is_disabled("Undo") { tab.click("Undo") }
    :new_deed => {
      for control in ["Deed", "New deed"] { tab.click(control) }
      if tab.is_visible("Replace it") { tab.click("Replace it") }
    }
    :another_tab => {
      other = open_tab("/")
      other.type("Title in English", "c")
      expect offers(other, text)
    }
  }

  expect offers(tab, text)
  tab.reload()
  expect offers(tab, text)
  tab.click("Close the notice")
  expect not tab.is_visible(css(".notice"))
}

test "a notice that's closed only comes back while the sample stands in for her deed" {
  set_time_limit(120s)
  tab = open_with(deed_of([(:clause, "a", "a")]))
  tab.store(:unsent, "deed", "[")
  tab.click("Close the notice")
  tab.reload()
  expect offers(tab, "[")
  tab.click("Close the notice")
  tab.type("Title in English", "c")
  expect not tab.is_visible(css(".notice"))
  tab.reload()
  expect not tab.is_visible(css(".notice"))

  // The same text is news when it takes the place of another deed.
  tab.store(:unsent, "deed", "[")
  tab.type("Title in English", "d")
  tab.reload()
  expect offers(tab, "[")
}

test "each text that can't be read has its own notice, even when the browser is full" {
  set_time_limit(120s)
  tab = open_with(deed_of([(:clause, "a", "a")]))
  tab.store(:unsent, "deed", "[1")
  tab.type("Clause 1.1 in English", "c")
  tab.store(:unsent, "deed", "[2")
  tab.set_storage_full(true)
  tab.type("Clause 1.1 in English", "d")
  tab.click(css(".notice:first-of-type button", text: "Download the stored text"))
  tab.click(css(".notice:first-of-type [aria-label='Close the notice']"))
  expect tab.downloads()[0].text() == "[1" and offers(tab, "[2")
}
