import test_tabs { css, open_tab }

with test_tabs

test "the table has each figure as both languages spell it, and leads back to it" {
  tab = open_tab("/")
  tab.resize(1400, 1400)
  tab.click("Figures")
  expect tab.is_visible("Figures that agree: 10 of 15")
  expect tab.texts(css("tr:has(.verdict:not(.agrees)) :is(strong, .spelling)")) == [
    "18 500 EUR", "18 500 eurot", "not there",
    "15 800 EUR", "not there", "€15,800",
    "1 March 2027", "1. märtsiks 2027", "not there",
    "3 January 2027", "not there", "03/01/2027",
    "0.05 %", "0,05%", "not there",
  ]

  tab.click(css(".spelling", text: "ten working days"))
  expect tab.is_focused("Clause 3.1 in English")
}
