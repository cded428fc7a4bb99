import test_tabs { BrowserTab, css, open_tab }
import ./deed/builders { deed_of }
import ./views/gestures { open_with }

with test_tabs

test "a stored deed that can't be read is told of, and can be downloaded after typing" {
  set_time_limit(120s)
  cut_off = `{"clauses":[{"id":1,"kind":"title"`
  tab = open_tab("/")
  expect not tab.is_visible(css(".notice"))
  tab.store(:unsent, "deed", cut_off, is_heard: false)
  tab.reload()
  expect tab.is_visible(css(".notice"))
  tab.type("Title in Estonian", "LEPING")
  expect tab.is_visible(css(".notice"))
  tab.click("Download the stored text")
  expect tab.downloads().map(file => file.text()) == [cut_off]
}

type Arrival = before_opening | from_another_tab | unheard
type Overwrite = typing | undoing | new_deed | another_tab

// Whether the page tells of just this text, and gives it back as it was.
fn offers(tab: BrowserTab, text: Str) -> Bool {
  if tab.count(css(".notice")) != 1 { return false }
  tab.click("Download the stored text")
  tab.downloads().last()?.text() == text
}

test "however a stored deed comes to be replaced unread, it's offered until she closes the notice" {
  set_time_limit(120s)
  text = " \{\"clauses\":[\{\"id\":1,\"kind\":\"lisa\"}],\r\n\"müük\n"
  arrival = Arrival.all[each(0..Arrival.all.size)]
  tab = open_with(deed_of([(:clause, "a", "a")]))
  tab.type("Clause 1.1 in English", "b")
  tab.store(:unsent, "deed", text, is_heard: arrival == :from_another_tab)
  if arrival == :before_opening { tab.reload() }
  if arrival != :unheard { expect offers(tab, text) }

  match Overwrite.all[each(0..Overwrite.all.size)] {
    :typing => tab.type("Clause 1.1 in English", "c")
    :undoing => if not tab.is_disabled("Undo") { tab.click("Undo") }
    :new_deed => {
      for control in ["Deed", "New deed"] { tab.click(control) }
      if tab.is_visible("Replace it") { tab.click("Replace it") }
    }
    :another_tab => {
      other = open_tab("/")
      other.type("Title in English", "c")
      expect offers(other, text)
    }
  }

  expect offers(tab, text)
  tab.reload()
  expect offers(tab, text)
  tab.click("Close the notice")
  expect not tab.is_visible(css(".notice"))
}

test "a notice that's closed only comes back while the sample stands in for her deed" {
  set_time_limit(120s)
  tab = open_with(deed_of([(:clause, "a", "a")]))
  tab.store(:unsent, "deed", "[")
  tab.click("Close the notice")
  tab.reload()
  expect offers(tab, "[")
  tab.click("Close the notice")
  tab.type("Title in English", "c")
  expect not tab.is_visible(css(".notice"))
  tab.reload()
  expect not tab.is_visible(css(".notice"))

  // The same text is news when it takes the place of another deed.
  tab.store(:unsent, "deed", "[")
  tab.type("Title in English", "d")
  tab.reload()
  expect offers(tab, "[")
}

test "each text that can't be read has its own notice, even when the browser is full" {
  set_time_limit(120s)
  tab = open_with(deed_of([(:clause, "a", "a")]))
  tab.store(:unsent, "deed", "[1")
  tab.type("Clause 1.1 in English", "c")
  tab.store(:unsent, "deed", "[2")
  tab.set_storage_full(true)
  tab.type("Clause 1.1 in English", "d")
  tab.click(css(".notice:first-of-type button", text: "Download the stored text"))
  tab.click(css(".notice:first-of-type [aria-label='Close the notice']"))
  expect tab.downloads()[0].text() == "[1" and offers(tab, "[2")
}
