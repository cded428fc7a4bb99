import test_tabs { BrowserTab, css, open_tab, wait }
import ../deed/drafts { deed_of }
import ./gestures { open_with }

with test_tabs

test "@ offers clauses by number, and labels the one that's picked" {
  tab = open_tab("/")
  tab.type("Clause 2.2 in English", "See clause @4.")
  expect tab.texts(css("[role=option]"))
    == ["4.1 The Seller confirms that she is…", "4.2 The Buyer confirms that he has…"]
  tab.press("down")
  tab.press("enter")
  expect tab.value("Clause 2.2 in English") == "See clause @ostja"
  expect tab.texts(css("#pair-9 [lang=en] .line")) == ["See clause 4.2"]
  expect tab.is_focused("Clause 2.2 in English")
  tab.click("Undo")
  expect tab.value("Label of Clause 4.2") == ""
}

test "a label that's typed in full comes before clauses that only have the word" {
  tab = open_tab("/")
  tab.type("Clause 4.1 in Estonian", "@hind")
  tab.press("enter")
  expect tab.value("Clause 4.1 in Estonian") == "@hind"
}

test "a new label never revives a broken reference" {
  tab = open_tab("/")
  tab.type("Clause 2.2 in English", "@ostja and @4.2")
  tab.press("enter")
  expect tab.texts(css("#pair-9 [lang=en] .line")) == ["[?ostja] and 4.2"]
}

test "a field underlines its own words" {
  tab = open_tab("/")
  expect tab.texts(css("#clause-8 [lang=et] mark"))
    == ["166 500 eurot", "Ostja", "Müüjale", "1. märtsiks 2027"]
  expect tab.texts(css("#clause-8 [lang=en] .warned")) == ["03/01/2027"]
}

test "Shift and Enter start a new line, and not a new clause" {
  tab = open_tab("/")
  tab.type("Clause 1 in English", "Object")
  tab.press("shift+enter")
  expect tab.value("Clause 1 in English") == "Object\n" and tab.count(css(".clause")) == 19
}

test "a number that's typed after @ never prints as another clause's" {
  tab = open_tab("/")
  tab.type("Clause 4.1 in Estonian", "2. osamakse")
  tab.type("Clause 2.2 in English", "@4.1")
  tab.press("enter")
  tab.type("Title in English", "@2")
  tab.press("enter")
  expect tab.texts(css("#pair-1 [lang=en] .line")) == ["2"]
}

fn offered(tab: BrowserTab) -> List<Text> { tab.texts(css("[role=option] strong")) }

// The clause that's added to the sample, as it prints in each column.
fn added(tab: BrowserTab) -> List<Text> { tab.texts(css("#pair-20 .line")) }

test "a full stop after a reference is punctuation, and Enter then moves on" {
  tab = open_tab("/")
  tab.click("Add after Clause 5.1")
  tab.type("Clause 5.2 in Estonian", "Vt punkti @4.1")
  tab.press("enter")
  tab.press(".")
  expect offered(tab) == []
  tab.press("enter")
  expect tab.is_focused("Clause 5.2 in English")
  tab.type("Clause 5.2 in English", "See clause @4.1.")
  tab.press("enter")
  expect added(tab) == ["Vt punkti 4.1.", "See clause 4.1."] and tab.is_visible("4 warnings")
}

test "a number with a full stop offers that clause first, and picking it keeps the full stop" {
  tab = open_tab("/")
  tab.click("Add after Clause 5.1")
  tab.type("Clause 5.2 in Estonian", "Vt punkti @2.1.")
  expect offered(tab) == ["2.1", "2.1.1", "2.1.2"]
  tab.press("enter")
  expect tab.value("Clause 5.2 in Estonian") == "Vt punkti @hind."
  expect added(tab)[0] == "Vt punkti 2.1."
  tab.type("Clause 5.2 in Estonian", "Vt punkti @2.1.2")
  tab.press("enter")
  expect tab.value("Clause 5.2 in Estonian") == "Vt punkti @jääk"
}

test "Undo opens no list at a reference that it moves to where the caret was" {
  tab = open_tab("/")
  before = tab.value("Clause 2.1 in Estonian")
  tab.press_in("Clause 2.1 in Estonian", "ctrl+home")
  for key in "Nimetatud".chars { tab.press("{key}") }
  for key in ["space", "ctrl+z"] { tab.press(key) }
  expect offered(tab) == []
  tab.press("enter")
  expect tab.value("Clause 2.1 in Estonian") == before and tab.is_focused("Clause 2.1 in English")
}

test "a reference that's picked in front of a word doesn't run into it" {
  tab = open_tab("/")
  tab.click("Add after Clause 5.1")
  tab.type("Clause 5.2 in Estonian", "järgi")
  for key in ["home", "@", "2", ".", "1", "enter"] { tab.press(key) }
  expect added(tab)[0] == "2.1 järgi"
}

// None of these is an edit of the reference.
type Gesture = punctuate(u8) | type_in_front_and_undo(u8) | enter | tab_key
type Gestures = List<Gesture> where it.size <= 4

test "a picked reference keeps its clause, whatever she does around it" (
  gestures: Gestures,
  is_before_word: Bool,
) {
  set_time_limit(120s)
  field = "Clause 1.3 in Estonian"
  tab = open_with(deed_of([
    (:clause, "Hind", "Price"),
    (:clause, "Hinnang: hind. hind, hind; hind) hind.) hind).", "Estimate"),
    (:clause, "", "See"),
  ]))

  tab.type(field, if is_before_word { "järgi" } else { "" })
  for key in ["home", "@", "1", ".", "1", "enter"] { tab.press_in(field, key) }
  for gesture in gestures {
    match gesture {
      :punctuate(pick) => tab.press_in(field, [".", ",", ";", ")"][pick % 4])
      :type_in_front_and_undo(count) => {
        wait(3s)
        tab.press_in(field, "home")
        for _ in 0..=count % 5 { tab.press("x") }
        for key in ["ctrl+z", "enter"] { tab.press(key) }
        tab.press_in(field, "end")
      }
      :enter => tab.press_in(field, "enter")
      :tab_key => tab.press_in(field, "tab")
    }
  }

  expect tab.texts(css("#pair-3 [lang=et] [data-topic=reference]")) == ["1.1"]
}
