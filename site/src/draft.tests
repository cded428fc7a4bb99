import json
import test_tabs { BrowserTab, open_tab }
import ./deed/drafts { deed_of }

with test_tabs

// Opens a deed that has a clause for each text.
fn open_deed(texts: [Str]) -> BrowserTab {
  tab = open_tab("/")
  tab.store(:unsent, "deed", json.encode(deed_of(texts.map(text => (:clause, text, text)))))
  tab
}

type Stroke = add | erase | replace

test "whatever is typed and then erased, however quickly, Undo can reach" {
  tab = open_deed(["a"])
  field = "Clause 1.1 in English"
  tab.press_in(field, "end")
  var typed: List<Text> = ["a"]
  for letter in ["b", "c", "d"] {
    match each(Stroke.add, Stroke.erase, Stroke.replace) {
      :add => tab.press(letter)
      :erase => tab.press("backspace")
      :replace => tab.type(field, letter)
    }

    typed.push(tab.value(field))
  }

  var reached: List<Text> = [tab.value(field)]
  while not tab.is_disabled("Undo") {
    tab.click("Undo")
    reached.push(tab.value(field))
  }

  expect typed.filter(text => not reached.any(it => it.contains(text))) == []
}
