import test_tabs { css, open_tab }
import ../checking/review { review_deed }
import ../deed/builders { deed_of }
import ./gestures { is_in_view }

test "each example is read, and agrees" {
  for checked in review_deed(
    deed_of(examples.map(example => (:clause, example.1[..], example.2[..])))
  ) {
    expect checked.mentions.estonian.size == 1 and checked.warnings.is_empty()
  }
}

test "the help opens and closes" with test_tabs {
  tab = open_tab("/")
  tab.click("Help")
  expect tab.is_visible("kell 14.30 = 2:30 p.m.")
  expect tab.has_text(css("dialog"), "Paste a deed… in the Deed menu")
  expect tab.has_text(css("dialog"), "Replace… in the Deed menu")
  tab.click("Close")
  expect not tab.is_visible("kell 14.30 = 2:30 p.m.")
}

test "in a low window, the help opens at its top" with test_tabs {
  tab = open_tab("/")
  tab.resize(1280, 640)
  tab.click("Help")
  expect is_in_view(tab, css("dialog h2"), 640.0)
}
