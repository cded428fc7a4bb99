import test_tabs { css, open_tab }

with test_tabs

test "correcting an amount takes its underlines away, and the correction is saved" {
  tab = open_tab("/")
  expect tab.texts(css("#pair-7 .warned")) == ["18 500 eurot", "€15,800"]
  tab.type("Clause 2.1.1 in English", "the Buyer has deposited EUR 18,500.00;")
  expect tab.count(css("#pair-7 .warned")) == 0
  tab.reload()
  expect tab.texts(css("#pair-7 [lang=en] .line")) == ["the Buyer has deposited EUR 18,500.00;"]
}

test "Enter goes to the translation, and then begins one new clause" {
  tab = open_tab("/")
  tab.press_in("Clause 3.1 in Estonian", "enter")
  expect tab.is_focused("Clause 3.1 in English")
  tab.press("enter")
  expect tab.is_focused("Clause 3.2 in Estonian") and tab.value("Clause 3.2 in Estonian") == ""
  for _ in 0..4 { tab.press("enter") }
  expect tab.value("Clause 3.3 in English").starts_with("Until the delivery")
}

test "erasing a passage leaves a hole, and later clauses keep their translations" {
  tab = open_tab("/")
  tab.type("Clause 1.1 in Estonian", "")
  expect tab.texts(css("#pair-4 .hole")) == ["eestikeelne tekst puudub"]
  expect tab.texts(css("#pair-4 .clause-number")) == ["1.1.", "1.1."]
  expect tab.texts(css("#pair-10 .clause-number")) == ["3.", "3."]
  expect tab.texts(css("#pair-10 .line")) == ["Valduse üleandmine", "Delivery of possession"]
}

test "a click on a hole goes to the field that fills it" {
  tab = open_tab("/")
  tab.click(css(".hole"))
  expect tab.is_focused("Clause 2.2 in English")
}
