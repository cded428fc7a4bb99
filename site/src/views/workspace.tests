import test_tabs { css, open_tab }

with test_tabs

test "on a phone, each pane is a tab, and a warning still leads to its passage" {
  tab = open_tab("/")
  tab.resize(390, 800)
  expect not tab.is_visible(css(".preview")) and not tab.overflows_horizontally(css("html"))
  tab.click("Preview")
  expect tab.count(css(".sheet")) == 2
  tab.click(css("[role=tab]:has(.badge)"))
  tab.click(css(".warning-card:first-of-type [data-language=en]"))
  expect tab.is_focused("Clause 2.1.1 in English")
  tab.set_printing(true)
  expect tab.count(css(".sheet")) == 2
}

test "no run of clicks and keys makes the page panic" {
  set_time_limit(5m)
  open_tab("/").run_random_steps(60)
}

test "what's typed in any kind of field outlasts a change of layout" {
  set_time_limit(120s)
  (before, after) = each((1400, 900), (900, 1400))
  (panel, opener, field) = each(
    ("Clauses", "Title in English", "Title in English"),
    ("Clauses", "Label of Clause 1", "Label of Clause 1"),
    ("Terms", "Declare a term", "English term"),
    ("Terms", "Edit Korter", "Genitive"),
  )
  tab = open_tab("/")
  tab.resize(before, 900)
  tab.click(panel)
  tab.click(opener)
  tab.type(field, "pant")
  tab.resize(after, 900)
  expect tab.is_visible(field)
  expect tab.value(field) == "pant"
}
