import test_tabs { css, open_tab }
import ./views/gestures { column }

with test_tabs

test "the README's example goes from a new deed, through its warning, to a printed sheet" {
  set_time_limit(120s)
  tab = open_tab("/")
  for control in ["Deed", "New deed"] { tab.click(control) }
  for (field, text) in [
    ("Title in Estonian", "MÜÜGILEPING"),
    ("Title in English", "CONTRACT OF SALE"),
  ] {
    expect tab.is_focused(field)
    tab.type(field, text)
    tab.press("enter")
  }

  tab.type("Kind of Unnumbered", "Clause")
  tab.type("Clause 1.1 in Estonian", "Hind on 185 000 eurot.")
  tab.press("enter")
  expect tab.is_focused("Clause 1.1 in English")
  tab.type("Clause 1.1 in English", "The price is EUR 158,000.")
  expect tab.texts(css(".preview .warned")) == ["185 000 eurot", "EUR 158,000"]
  expect tab.texts(css(".warning-card :is(h3, button small)"))
    == ["The amounts differ", "Read as 185 000 EUR", "Read as 158 000 EUR"]

  tab.click(css(".warning-card [data-language=en]"))
  for _ in "158,000".chars { tab.press("backspace") }
  for key in "185,000".chars { tab.press("{key}") }
  expect tab.is_visible("No warnings")

  tab.click("Print")
  expect tab.count(css("dialog")) == 0
  tab.set_printing(true)
  expect tab.count(css(".sheet")) == 1 and not tab.is_visible("Print")
  expect column(tab, :estonian) == ["MÜÜGILEPING", "1.1. Hind on 185 000 eurot."]
  expect column(tab, :english) == ["CONTRACT OF SALE", "1.1. The price is EUR 185,000."]
}
