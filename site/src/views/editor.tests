import test_tabs { css, open_tab, wait }

with test_tabs

test "correcting an amount takes its underlines away, and the correction is saved" {
  tab = open_tab("/")
  expect tab.texts(css("#pair-7 .warned")) == ["18 500 eurot", "€15,800"]
  tab.type("Clause 2.1.1 in English", "the Buyer has deposited EUR 18,500.00;")
  expect tab.count(css("#pair-7 .warned")) == 0
  tab.reload()
  expect tab.texts(css("#pair-7 [lang=en] .line")) == ["the Buyer has deposited EUR 18,500.00;"]
}

test "Enter goes to the translation, and then begins one new clause" {
  tab = open_tab("/")
  tab.press_in("Clause 3.1 in Estonian", "enter")
  expect tab.is_focused("Clause 3.1 in English")
  tab.press("enter")
  expect tab.is_focused("Clause 3.2 in Estonian") and tab.value("Clause 3.2 in Estonian") == ""
  for _ in 0..4 { tab.press("enter") }
  expect tab.value("Clause 3.3 in English").starts_with("Until the delivery")
}

test "erasing a passage leaves a hole, and later clauses keep their translations" {
  tab = open_tab("/")
  tab.type("Clause 1.1 in Estonian", "")
  expect tab.texts(css("#pair-4 .hole")) == ["eestikeelne tekst puudub"]
  expect tab.texts(css("#pair-4 .clause-number")) == ["1.1.", "1.1."]
  expect tab.texts(css("#pair-10 .clause-number")) == ["3.", "3."]
  expect tab.texts(css("#pair-10 .line")) == ["Valduse üleandmine", "Delivery of possession"]
}

test "a click on a hole goes to the field that fills it" {
  tab = open_tab("/")
  tab.click(each("Clauses", "Terms"))
  tab.click(css(".hole"))
  expect tab.is_focused("Clause 2.2 in English")
}

test "a change of kind renumbers both columns, and their references" {
  tab = open_tab("/")
  tab.type("Kind of Unnumbered", "Heading")
  expect tab.texts(css("#pair-6 .clause-number")) == ["3.1.", "3.1."]
  expect tab.texts(css("#pair-6 [data-topic=reference]")) == ["2.1", "2.1"]
}

test "a clause is moved together with its translation" {
  tab = open_tab("/")
  tab.press_in("Move Clause 3.1", "space")
  tab.press("down")
  tab.press("space")
  expect tab.value("Clause 3.2 in Estonian").starts_with("Müüja annab")
  expect tab.value("Clause 3.2 in English").starts_with("The Seller shall deliver")
  expect tab.texts(css("#pair-12 [data-topic=reference]")) == ["3.2", "3.2"]
}

test "deleting a cited clause breaks its references, until it's put back" {
  tab = open_tab("/")
  tab.click("Delete Clause 1.1")
  expect tab.texts(css("#pair-6 .warned")) == ["[?ese]", "[?ese]"]
  is_undone = each(true, false)
  if is_undone { tab.click("Undo") }
  tab.type("Title in English", "SALE")
  expect tab.is_visible("Put it back") == not is_undone
  if not is_undone { tab.click("Put it back") }
  expect tab.texts(css("#pair-6 [data-topic=reference]")) == ["1.1", "1.1"]
  expect tab.value("Title in English") == "SALE"
}

test "a label keeps only what a reference can spell" {
  tab = open_tab("/")
  tab.type("Label of Clause 4.1", "@Müüja kinnitus!")
  expect tab.value("Label of Clause 4.1") == "müüja_kinnitus"
}

test "Undo takes back a burst of typing at a time" {
  tab = open_tab("/")
  expect tab.is_disabled("Undo")
  tab.type("Clause 1 in English", "Ob")
  wait(3s)
  for letter in ["j", "e", "c", "t"] { tab.press(letter) }
  tab.press("ctrl+z")
  expect tab.value("Clause 1 in English") == "Ob"
  tab.click("Undo")
  expect tab.value("Clause 1 in English") == "Object of the sale" and tab.is_disabled("Undo")
  tab.click("Redo")
  expect tab.value("Clause 1 in English") == "Ob"
}

test "two tabs keep each other's typing, and neither can undo the other's" {
  (first, second) = (open_tab("/"), open_tab("/"))
  first.type("Title in Estonian", "LEPING")
  second.type("Title in English", "CONTRACT")
  expect first.texts(css("#pair-1 .line")) == ["LEPING", "CONTRACT"]
  expect first.is_disabled("Undo")
}

test "Undo brings back a translation that was typed over as soon as it was written" {
  tab = open_tab("/")
  tab.type("Clause 2.2 in English", "Interest is due")
  tab.type("Clause 2.2 in English", "a")
  tab.click("Undo")
  expect tab.value("Clause 2.2 in English") == "Interest is due"
}

test "a deleted clause isn't put back under another heading" {
  tab = open_tab("/")
  tab.click("Delete Clause 4.1")
  tab.click("Add after Title")
  if tab.is_visible("Put it back") { tab.click("Put it back") }
  expect tab.is_visible("Clause 3.2 in English") and not tab.is_visible("Clause 3.3 in English")
}
