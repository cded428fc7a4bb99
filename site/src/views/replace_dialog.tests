import json
import test_tabs { BrowserTab, css, open_tab }
import ../deed/deed { Kind }
import ../deed/builders { deed_of }
import ../deed/language { Pair }
import ./gestures { column, is_in_view, open_with, warnings }

with test_tabs

fn fill_in(tab: BrowserTab, find: Str, replacement: Str) {
  tab.click("Deed")
  tab.click("Replace…")
  tab.type("Find", find)
  tab.type("Replace with", replacement)
}

fn count(tab: BrowserTab) -> Text { tab.texts(css("dialog [role=status].count")).join("") }

fn listed(tab: BrowserTab) -> List<Text> {
  tab.texts(css(".matches td[data-label]")).chunks(3).map(cells => cells.join(" | "))
}

// A replacement may move a page break, so this runs a whole column together.
fn wording(tab: BrowserTab, language: Language) -> Text { column(tab, language).join(" ") }

fn passages(tab: BrowserTab, clause: Str) -> List<Text> {
  Language.all.map(language => tab.value("{clause} in {language.label}"))
}

test "a name is listed and replaced in both columns, is saved, and one Undo brings it back" {
  set_time_limit(120s)
  tab = open_tab("/")
  sample = Pair.of(language => wording(tab, language))
  fill_in(tab, "Mari Maasikas", "Kadri Tamm")
  expect count(tab) == "4 matches" and tab.value("Search in") == ""
  expect listed(tab) == [
    "Unnumbered | Estonian | …jaanuaril 2027. Notariaalaktis osalejad on Mari Maasikas, isikukood 48003150000 (edaspidi Müüja), ja…",
    "Unnumbered | English | …The parties to it are Mari Maasikas, personal identification code 48003150000 (the…",
    "Signature | Estonian | Müüja Mari Maasikas",
    "Signature | English | Mari Maasikas, Seller",
  ]
  tab.click("Replace all")
  expect tab.is_visible("Replaced 4 matches.") and not tab.is_visible("Replace with")
  after = Pair.of(language => wording(tab, language))
  expect after.estonian.ends_with(". Müüja Kadri Tamm Ostja Oliver Example")
  expect after.english.ends_with(". Kadri Tamm, Seller Oliver Example, Buyer")
  expect after == Pair.of(language => sample.side(language).replace("Mari Maasikas", "Kadri Tamm"))
  expect tab.is_visible("4 warnings")
  tab.click("Undo")
  expect Pair.of(language => wording(tab, language)) == sample and tab.is_disabled("Undo")
  tab.click("Redo")
  tab.reload()
  expect Pair.of(language => wording(tab, language)) == after
}

test "one language can be searched alone" {
  set_time_limit(120s)
  tab = open_tab("/")
  estonian = wording(tab, :estonian)
  fill_in(tab, "Tallinn", "Tartu")
  expect count(tab) == "4 matches" and listed(tab)[0].contains("Tallinna notar")
  for language in Language.all {
    tab.type("Search in", language.label)
    expect count(tab) == "2 matches"
    expect listed(tab).map(row => row.contains("| {language.label} |")) == [true, true]
  }

  tab.click("Replace all")
  english = wording(tab, :english)
  expect english.contains("notary of Tartu") and english.contains("Kase 12-5, Tartu")
  expect wording(tab, :estonian) == estonian
}

test "the deed is checked again after each replacement" {
  set_time_limit(120s)
  tab = open_tab("/")
  fill_in(tab, "15,800", "18,500")
  expect count(tab) == "1 match" and listed(tab)[0].starts_with("Clause 2.1.1 | English |")
  tab.click("Replace all")
  expect tab.is_visible("Replaced 1 match.") and tab.is_visible("3 warnings")
  before = warnings(tab)
  fill_in(tab, "166 500", "160 000")
  expect count(tab) == "1 match"
  tab.click("Replace all")
  expect tab.is_visible("4 warnings")
  expect warnings(tab).join("|") == "Clause 2.1.2|The amounts differ|{before.join("|")}"
}

test "with no match nothing can be replaced, and cancelling changes nothing" {
  set_time_limit(120s)
  tab = open_tab("/")
  sample = wording(tab, :english)
  fill_in(tab, "", "Tamm")
  for find in ["maasikas", "Maasik.s", ""] {
    tab.type("Find", find)
    tab.press_in("Replace with", "enter")
    expect count(tab) == "No matches" and listed(tab).is_empty() and tab.is_disabled("Replace all")
  }

  tab.type("Find", "Maasikas")
  expect tab.is_enabled("Replace all")
  if each(true, false) { tab.click("Cancel") } else { tab.press("escape") }
  expect not tab.is_visible("Replace with")
  expect wording(tab, :english) == sample and tab.is_disabled("Undo")
}

test "a sum with a no-break space is found by an ordinary one" {
  tab = open_with(deed_of([(:clause, "Hind on 185\u{a0}000 eurot.", "The price is EUR 185,000.")]))
  fill_in(tab, "185 000", "190 000")
  expect count(tab) == "1 match"
  tab.click("Replace all")
  expect passages(tab, "Clause 1.1") == ["Hind on 190 000 eurot.", "The price is EUR 185,000."]
  expect warnings(tab) == ["Clause 1.1", "The amounts differ"]
}

test "Enter in Find goes on to Replace with, whose spaces are kept" {
  tab = open_with(deed_of([(:clause, "a b", "a  b")]))
  tab.click("Deed")
  tab.click("Replace…")
  expect tab.is_focused("Find")
  tab.press("space")
  tab.press(each("enter", "shift+enter"))
  expect tab.is_focused("Replace with") and count(tab) == "3 matches"
  for key in ["space", "x", "space", "enter"] { tab.press(key) }
  expect passages(tab, "Clause 1.1") == ["a x b", "a x  x b"]
}

test "erasing a whole passage leaves a hole, and one Undo keeps the typing before it" {
  tab = open_with(deed_of([(:clause, "Kavand", "Draft"), (:clause, "Valdus", "Possession")]))
  tab.type("Clause 1.2 in English", "Possession!")
  fill_in(tab, "Draft", "")
  tab.click("Replace all")
  expect wording(tab, :english) == "1.1. translation missing 1.2. Possession!"
  expect wording(tab, :estonian) == "1.1. Kavand 1.2. Valdus"
  expect warnings(tab) == ["Clause 1.1", "The English is missing"]
  if each(true, false) { tab.click("Undo") } else { tab.press("ctrl+z") }
  expect wording(tab, :english) == "1.1. Draft 1.2. Possession!"
}

test "a replacement is a step of its own amid typing, even if it changes nothing" {
  replacement = each("b", "a")
  field = "Clause 1.1 in English"
  tab = open_with(deed_of([(:clause, "a", "")]))
  tab.paste(field, "a")
  fill_in(tab, "a", replacement)
  tab.click("Replace all")
  tab.paste(field, "c")
  for expected in [[replacement, replacement], ["a", "a"], ["a", ""]] {
    tab.click("Undo")
    expect passages(tab, "Clause 1.1").join("|") == expected.join("|")
  }

  expect tab.is_disabled("Undo")
}

test "the list follows another tab's edits, and one that it hadn't heard of is never replaced unseen" {
  tab = open_with(deed_of([(:clause, "Mari", "Mari")]))
  tab.type("Clause 1.1 in English", "Mari!")
  fill_in(tab, "Mari", "Kadri")
  edited = deed_of([(:clause, "Mari ja Mari", "Ms Mari")])
  if each(true, false) {
    other = open_tab("/")
    for language in Language.all {
      other.type("Clause 1.1 in {language.label}", edited.clauses[0].text.side(language))
    }
  } else {
    tab.store(:unsent, "deed", json.encode(edited), is_heard: false)
    expect count(tab) == "2 matches"
    tab.click("Replace all")
    expect tab.has_text(css(".toast"), "nothing was replaced")
    tab.click(css(".toast button"))
  }

  expect count(tab) == "3 matches" and listed(tab)[2] == "Clause 1.1 | English | Ms Mari"
  tab.click("Replace all")
  expect passages(tab, "Clause 1.1") == ["Kadri ja Kadri", "Ms Kadri"]
  tab.click("Undo")
  expect passages(tab, "Clause 1.1") == ["Mari ja Mari", "Ms Mari"] and tab.is_disabled("Undo")
}

test "typing that a full browser couldn't save is still there after a replacement" {
  tab = open_with(deed_of([(:clause, "Mari", "")]))
  tab.set_storage_full(true)
  tab.type("Clause 1.1 in English", "Ms Mari")
  fill_in(tab, "Mari", "Kadri")
  tab.press("enter")
  expect passages(tab, "Clause 1.1") == ["Kadri", "Ms Kadri"]
}

test "six hundred matches are listed and replaced, with the count and buttons in view" {
  set_time_limit(5m)
  clause: (Kind, Str, Str) = (:clause, "Mari Maasikas kinnitab.", "Mari Maasikas confirms.")
  tab = open_with(deed_of(List.filled(300, clause)))
  tab.resize(1280, 640)
  fill_in(tab, "Maasikas", "Tamm")
  expect count(tab) == "600 matches"
  for target in ["Find", css("dialog .count"), "Cancel", "Replace all"] {
    expect is_in_view(tab, target, 640.0)
  }

  expect listed(tab)[0] == "Clause 1.1 | Estonian | Mari Maasikas kinnitab."
  tab.scroll_by(css(".matches"), 0.0, 100_000.0)
  expect listed(tab).last() == "Clause 1.300 | English | Mari Maasikas confirms."
  tab.press_in("Find", "backspace")
  expect listed(tab)[0].starts_with("Clause 1.1 | Estonian")
  tab.press("s")
  tab.click("Replace all")
  expect tab.is_visible("Replaced 600 matches.")
  after =
    deed_of(List.filled(300, (clause.0, "Mari Tamm kinnitab."[..], "Mari Tamm confirms."[..])))
  expect tab.stored(:unsent, "deed") == json.encode(after)
  expect not tab.has_text(css("main"), "Maasikas") and tab.has_text(css("main"), "Tamm")
}

test "in a low window, the last replacement's toast doesn't cover either dialog's buttons" {
  tab = open_with(deed_of([(:clause, "Mari", "Mari")]))
  tab.resize(1280, 640)
  fill_in(tab, "Mari", "Kadri")
  tab.click("Replace all")
  tab.click("Deed")
  tab.click(each("Replace…", "Paste a deed…"))
  expect not tab.bounding_box(css(".toast")).overlaps(tab.bounding_box(css("dialog footer")))
}
