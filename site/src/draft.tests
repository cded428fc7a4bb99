import test_tabs { css, open_tab }
import ./deed/builders { deed_of }
import ./views/gestures { open_with }

with test_tabs

type Stroke = add | erase | replace

test "whatever is typed and then erased, however quickly, Undo can reach" {
  set_time_limit(120s)
  tab = open_with(deed_of([(:clause, "", "")]))
  field = "Clause 1.1 in English"
  tab.type(field, "a")
  var typed: List<Text> = ["a"]
  for letter in ["b", "c", "d"] {
    match each(Stroke.add, Stroke.erase, Stroke.replace) {
      :add => tab.press(letter)
      :erase => tab.press("backspace")
      :replace => tab.type(field, letter)
    }

    typed.push(tab.value(field))
  }

  var reached: List<Text> = [tab.value(field)]
  while not tab.is_disabled("Undo") {
    tab.click("Undo")
    reached.push(tab.value(field))
  }

  expect typed.filter(text => not reached.any(it => it.contains(text))) == []
}

type Interruption = nothing | typing | adding | undoing | undoing_and_typing | another_deed

test "whatever happens after a deletion, Put it back is gone or puts the clause in its own place" {
  tab = open_with(deed_of(["a", "b", "c", "d"].map(text => (:clause, text, text))))
  tab.click("Delete Clause 1.3")
  interruption = Interruption.all[each(0..Interruption.all.size)]
  match interruption {
    :nothing => {}
    :typing => tab.type("Clause 1.1 in English", "x")
    :adding => tab.click("Add after Clause 1.1")
    :undoing => tab.click("Undo")
    :undoing_and_typing => {
      tab.click("Undo")
      tab.type("Clause 1.3 in English", "x")
    }
    :another_deed => {
      other = open_tab("/")
      for control in ["Deed", "New deed", "Replace it"] { other.click(control) }
    }
  }

  if interruption is :nothing | :typing or tab.is_visible("Put it back") {
    tab.click("Put it back")
    expect tab.texts(css("[lang=et] > .line:not(.hole)")) == ["a", "b", "c", "d"]
  }
}
