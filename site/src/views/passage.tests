import test_tabs { css, open_tab }

with test_tabs

test "@ offers clauses by number, and labels the one that's picked" {
  tab = open_tab("/")
  tab.type("Clause 2.2 in English", "See clause @4.")
  expect tab.texts(css("[role=option]"))
    == ["4.1 The Seller confirms that she is…", "4.2 The Buyer confirms that he has…"]
  tab.press("down")
  tab.press("enter")
  expect tab.value("Clause 2.2 in English") == "See clause @ostja"
  expect tab.texts(css("#pair-9 [lang=en] .line")) == ["See clause 4.2"]
  expect tab.is_focused("Clause 2.2 in English")
  tab.click("Undo")
  expect tab.value("Label of Clause 4.2") == ""
}

test "a label that's typed in full comes before clauses that only have the word" {
  tab = open_tab("/")
  tab.type("Clause 4.1 in Estonian", "@hind")
  tab.press("enter")
  expect tab.value("Clause 4.1 in Estonian") == "@hind"
}

test "a new label never revives a broken reference" {
  tab = open_tab("/")
  tab.type("Clause 2.2 in English", "@ostja and @4.2")
  tab.press("enter")
  expect tab.texts(css("#pair-9 [lang=en] .line")) == ["[?ostja] and 4.2"]
}

test "a field underlines its own words" {
  tab = open_tab("/")
  expect tab.texts(css("#clause-8 [lang=et] mark"))
    == ["166 500 eurot", "Ostja", "Müüjale", "1. märtsiks 2027"]
  expect tab.texts(css("#clause-8 [lang=en] .warned")) == ["03/01/2027"]
}

test "Shift and Enter start a new line, and not a new clause" {
  tab = open_tab("/")
  tab.type("Clause 1 in English", "Object")
  tab.press("shift+enter")
  expect tab.value("Clause 1 in English") == "Object\n" and tab.count(css(".clause")) == 19
}

test "a number that's typed after @ never prints as another clause's" {
  tab = open_tab("/")
  tab.type("Clause 4.1 in Estonian", "2. osamakse")
  tab.type("Clause 2.2 in English", "@4.1")
  tab.press("enter")
  tab.type("Title in English", "@2")
  tab.press("enter")
  expect tab.texts(css("#pair-1 [lang=en] .line")) == ["2"]
}
