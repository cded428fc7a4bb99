import test_tabs { BrowserTab, css, open_tab }
import ../deed/builders { deed_of }
import ./gestures { open_with }

with test_tabs

test "@ offers clauses by number, and labels the one that's picked" {
  tab = open_tab("/")
  tab.type("Clause 2.2 in English", "See clause @4.")
  expect tab.texts(css("[role=option]")) == [
    "4 Representations",
    "4.1 The Seller confirms that she is…",
    "4.2 The Buyer confirms that he has…",
  ]
  tab.press("down")
  tab.press("down")
  tab.press("enter")
  expect tab.value("Clause 2.2 in English") == "See clause @ostja"
  expect tab.texts(css("#pair-9 [lang=en] .line")) == ["See clause 4.2"]
  expect tab.is_focused("Clause 2.2 in English")
  tab.click("Undo")
  expect tab.value("Label of Clause 4.2") == ""
}

test "a label that's typed in full comes before clauses that only have the word" {
  tab = open_tab("/")
  tab.type("Clause 4.1 in Estonian", "@hind")
  tab.press("enter")
  expect tab.value("Clause 4.1 in Estonian") == "@hind"
}

test "a new label never revives a broken reference" {
  tab = open_tab("/")
  tab.type("Clause 2.2 in English", "@ostja and @4.2")
  tab.press("enter")
  expect tab.texts(css("#pair-9 [lang=en] .line")) == ["[?ostja] and 4.2"]
}

test "a field underlines its own words" {
  tab = open_tab("/")
  expect tab.texts(css("#clause-8 [lang=et] mark"))
    == ["166 500 eurot", "Ostja", "Müüjale", "1. märtsiks 2027"]
  expect tab.texts(css("#clause-8 [lang=en] .warned")) == ["03/01/2027"]
}

test "Shift and Enter start a new line, and not a new clause" {
  tab = open_tab("/")
  tab.type("Clause 1 in English", "Object")
  tab.press("shift+enter")
  expect tab.value("Clause 1 in English") == "Object\n" and tab.count(css(".clause")) == 19
}

test "a number that's typed after @ never prints as another clause's" {
  tab = open_tab("/")
  tab.type("Clause 4.1 in Estonian", "2. osamakse")
  tab.type("Clause 2.2 in English", "@4.1")
  tab.press("enter")
  tab.type("Title in English", "@2")
  tab.press("enter")
  expect tab.texts(css("#pair-1 [lang=en] .line")) == ["2"]
}

fn offered(tab: BrowserTab) -> List<Text> { tab.texts(css("[role=option] strong")) }

// The clause that's added to the sample, as it prints in each column.
fn added(tab: BrowserTab) -> List<Text> { tab.texts(css("#pair-20 .line")) }

test "a full stop after a reference is punctuation, and Enter then moves on" {
  tab = open_tab("/")
  tab.click("Add after Clause 5.1")
  tab.type("Clause 5.2 in Estonian", "Vt punkti @4.1")
  tab.press("enter")
  tab.press(".")
  expect offered(tab) == []
  tab.press("enter")
  expect tab.is_focused("Clause 5.2 in English")
  tab.type("Clause 5.2 in English", "See clause @4.1.")
  tab.press("enter")
  expect added(tab) == ["Vt punkti 4.1.", "See clause 4.1."] and tab.is_visible("4 warnings")
}

test "a number with a full stop offers that clause first, and picking it keeps the full stop" {
  tab = open_tab("/")
  tab.click("Add after Clause 5.1")
  tab.type("Clause 5.2 in Estonian", "Vt punkti @2.1.")
  expect offered(tab) == ["2.1", "2.1.1", "2.1.2"]
  tab.press("enter")
  expect tab.value("Clause 5.2 in Estonian") == "Vt punkti @hind."
  expect added(tab)[0] == "Vt punkti 2.1."
  tab.type("Clause 5.2 in Estonian", "Vt punkti @2.1.2")
  tab.press("enter")
  expect tab.value("Clause 5.2 in Estonian") == "Vt punkti @jääk"
}

test "a heading that's picked by its number and a full stop is labelled from its first word" {
  tab = open_tab("/")
  tab.click("Add after Clause 5.1")
  tab.type("Clause 5.2 in Estonian", "Vt @4.")
  tab.press("enter")
  expect tab.value("Clause 5.2 in Estonian") == "Vt @kinnitused."
  expect tab.value("Label of Clause 4") == "kinnitused" and added(tab)[0] == "Vt 4."
}

test "Undo opens no list at a reference that it moves to where the caret was" {
  tab = open_tab("/")
  before = tab.value("Clause 2.1 in Estonian")
  tab.press_in("Clause 2.1 in Estonian", "ctrl+home")
  for key in "Nimetatud".chars { tab.press("{key}") }
  for key in ["space", "ctrl+z"] { tab.press(key) }
  expect offered(tab) == []
  tab.press("enter")
  expect tab.value("Clause 2.1 in Estonian") == before and tab.is_focused("Clause 2.1 in English")
}

test "a reference that's picked in front of a word doesn't run into it" {
  tab = open_tab("/")
  tab.click("Add after Clause 5.1")
  tab.type("Clause 5.2 in Estonian", "järgi")
  for key in ["home", "@", "2", ".", "1", "enter"] { tab.press(key) }
  expect added(tab)[0] == "2.1 järgi"
}

// None of these is an edit of the reference.
type Gesture = punctuate(Text) | type_in_front_and_undo(Int)

test "a picked reference keeps its clause, whatever she does around it" {
  set_time_limit(120s)
  (word, last_key) = (each("", "järgi"), each("enter", "tab"))
  field = "Clause 1.3 in Estonian"
  tab = open_with(deed_of([
    (:clause, "Hind", "Price"),
    (:clause, "Hinnang: hind. hind, hind; hind) hind: hind?", "Estimate"),
    (:clause, "", "See"),
  ]))

  marks = ".,;):?".char_list().map(mark => Gesture.punctuate("{mark}"))
  for gesture in marks + List.filled_by(5, at => Gesture.type_in_front_and_undo(at + 1)) {
    tab.type(field, word)
    for key in ["home", "@", "1", ".", "1", "enter"] { tab.press(key) }
    match gesture {
      :punctuate(mark) => tab.press(mark)
      :type_in_front_and_undo(count) => {
        tab.press("home")
        for _ in 0..count { tab.press("x") }
        tab.press("ctrl+z")
      }
    }

    tab.press(last_key)
    expect tab.texts(css("#pair-3 [lang=et] [data-topic=reference]")) == ["1.1"]
  }
}
