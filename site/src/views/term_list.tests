import test_tabs { css, open_tab }

with test_tabs

test "each term is listed with the number of clauses that use it" {
  tab = open_tab("/")
  tab.click("Terms")
  expect tab.texts(css("tbody :is(button, td:nth-child(3))")).join(" ")
    == "Müüja Seller 9 Ostja Buyer 8 Korter Property 7 Ostuhind Purchase Price 4"
}

test "a new term is checked in the forms that were typed, and in those made from its genitive" {
  tab = open_tab("/")
  tab.type("Title in Estonian", "Hüpoteeki Hüpoteegiga")
  tab.click("Terms")
  tab.click("Declare a term")
  tab.type("Estonian term", "Hüpoteek")
  tab.type("English term", "Mortgage")
  tab.type("Genitive", "Hüpoteegi")
  if each(true, false) { tab.click("Add its regular cases") }
  tab.type("Other Estonian forms", "Hüpoteeki")
  tab.click("Save term")
  expect tab.texts(css("#pair-1 .warned")) == ["Hüpoteeki", "Hüpoteegiga"]
}

test "a term needs both languages, and can't take another term's form" {
  tab = open_tab("/")
  tab.click("Terms")
  tab.click("Declare a term")
  tab.type("Estonian term", "Pank")
  tab.click("Save term")
  expect tab.texts(css("dialog .alert")) == ["Type the term in English."]
  tab.type("English term", "buyer ")
  tab.click("Save term")
  expect tab.texts(css("dialog .alert")) == ["“buyer” already belongs to the term “Buyer”."]
  tab.click("Cancel")
  expect tab.is_disabled("Undo")
}

test "a term can be changed in its place, or removed" {
  tab = open_tab("/")
  tab.click("Terms")
  tab.click("Edit Korter")
  tab.type("English term", "Apartment")
  tab.click("Save term")
  expect tab.is_visible("10 warnings")
  tab.click("Edit Apartment")
  tab.click("Remove term")
  expect tab.is_visible("3 warnings")
}

test "a term that's half typed outlasts the window getting narrow" {
  tab = open_tab("/")
  tab.click("Terms")
  tab.click("Declare a term")
  tab.type("Estonian term", "Hüpoteek")
  tab.resize(900, 900)
  expect tab.count(css("dialog")) == 1
  expect tab.value("Estonian term") == "Hüpoteek"
}
