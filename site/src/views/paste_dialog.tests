import test_tabs { BrowserTab, css, open_tab }
import ../pasting/examples { furniture, half_translated, short_sale, with_a_gap, with_a_list }
import ./gestures { column, is_in_view, paste_over, warnings }

with test_tabs

fn fill_boxes(tab: BrowserTab, boxes: Pair<Text>) {
  tab.click("Deed")
  tab.click("Paste a deed…")
  for language in Language.all { tab.paste(language.label, boxes.side(language)) }
}

fn listed(tab: BrowserTab, title: Str) -> List<Text> {
  tab.texts(css("section[aria-label=\"{title}\"] li"))
}

const after_first_clause = "After Clause 1.1: Müüja müüb Ostjale korteriomandi…"

test "a pasted deed is checked and saved like any other, and one Undo takes it back" {
  set_time_limit(120s)
  tab = open_tab("/")
  sample = column(tab, :estonian)
  fill_boxes(tab, short_sale)
  expect tab.is_visible("You'll get 7 pairs.") and tab.count(css(".findings li")) == 0
  tab.click("Paste")
  expect tab.is_focused("Title in Estonian") and not tab.is_visible("Where it goes")
  pasted = column(tab, :estonian)
  expect pasted == [
    "MÜÜGILEPING", "8. jaanuaril 2027 Tallinnas", "1. Ese", "1.1. Müüja müüb korteri.", "2. Hind",
    "2.1. Hind on 185 000 eurot.", "2.1.1. Ettemaks on 18 500 eurot.",
  ]
  expect warnings(tab) == ["Clause 2.1.1", "The amounts differ"]
  tab.click("Terms")
  expect ["Müüja", "Ostja", "Korter", "Ostuhind"].all(term => tab.is_visible("Edit {term}"))
  tab.click("Undo")
  expect column(tab, :estonian) == sample and tab.is_disabled("Undo")
  tab.click("Redo")
  tab.reload()
  expect column(tab, :estonian) == pasted
}

test "the holes are told of as she edits the boxes, and shift nothing" {
  tab = open_tab("/")
  fill_boxes(tab, Pair { ..half_translated, english: "" })
  expect tab.is_visible("You'll get 4 pairs.") and listed(tab, "Holes").size == 4
  tab.paste("English", half_translated.english)
  expect listed(tab, "Holes") == ["No English for 1.2 Hind.", "No English for (a) ettemaks"]
  tab.click("Paste")
  expect column(tab, :estonian) == ["1.1. Ese.", "1.2. Hind.", "(a) ettemaks", "1.3. Valdus."]
  expect column(tab, :english)
    == ["1.1. Object.", "1.2. translation missing", "translation missing", "1.3. Possession."]
}

test "lines whose numbers were kept as text are pointed out" {
  tab = open_tab("/")
  kept = ["18 500 eurot", "2027. aasta maamaks", "1.1 Kordus", "1.1.1.1 Sügav"]
  fill_boxes(tab, Pair { estonian: "1.1 Algus\n{kept.join("\n")}\n1.2 Lõpp", english: "" })
  expect listed(tab, "Numbers kept as text")
    == ["1.1 Kordus is out of order in the Estonian", "1.1.1.1 Sügav is too deep in the Estonian"]
  expect tab.texts(css("dialog h3")) == ["Holes (6)", "Numbers kept as text (2)"]
  tab.click("Paste")
  expect column(tab, :estonian)[1..5].join("|") == kept.join("|")
  expect tab.texts(css(".column[lang=et] .clause-number")) == ["1.1.", "1.2."]
}

test "clauses go into the open deed unasked, and its references follow their own clauses" {
  tab = open_tab("/")
  tab.type("Title in English", "SALE")
  fill_boxes(tab, furniture)
  tab.type("Where it goes", after_first_clause)
  expect listed(tab, "Pasted numbers that change")
    == ["7 becomes 2", "7.1 becomes 2.1", "7.2 becomes 2.2"]
  expect listed(tab, "The open deed's numbers that change")[1] == "2.1 becomes 3.1"
  tab.click("Paste")
  expect tab.is_focused("Clause 2 in Estonian")
  expect column(tab, :estonian)[6] == "2.2. Punkt 2.1 ei hõlma klaverit."
  expect column(tab, :english)[6] == "2.2. Clause 2.1 excludes the piano."
  expect tab.value("Label of Clause 3.1") == "hind"
  expect tab.texts(css("#pair-17 .clause-number")) == ["6.1.", "6.1."]
  expect tab.texts(css("#pair-17 [data-topic=reference]")) == ["3.1", "3.1"]
  expect tab.is_visible("4 warnings")
  tab.click("Undo")
  expect tab.count(css(".clause")) == 19 and tab.value("Title in English") == "SALE"
}

test "a new deed asks before it replaces unsaved work, and declining leaves the boxes filled" {
  tab = open_tab("/")
  tab.click("Delete Title")
  fill_boxes(tab, half_translated)
  tab.click("Paste")
  if each(true, false) {
    tab.click(css("dialog.confirm button", text: "Cancel"))
  } else {
    tab.press("escape")
  }

  expect Pair.of(language => tab.value(language.label)) == half_translated
  expect tab.count(css(".clause")) == 18
  tab.click("Paste")
  tab.click("Replace it")
  expect tab.count(css(".clause")) == 4 and not tab.is_visible("Put it back")
  expect tab.is_focused("Clause 1.1 in Estonian")
}

test "two blank boxes can't be accepted, and cancelling changes nothing" {
  set_time_limit(120s)
  tab = open_tab("/")
  fill_boxes(tab, Pair { estonian: " \n\t", english: "\u{200b}" })
  expect tab.is_disabled("Paste")
  paste_over(tab, "English", short_sale.english)
  expect tab.is_enabled("Paste")
  if each(true, false) { tab.click("Cancel") } else { tab.press("escape") }
  expect not tab.is_visible("Where it goes")
  expect tab.count(css(".clause")) == 19 and tab.is_disabled("Undo")
}

test "the keys for Undo in a box leave the deed alone" {
  set_time_limit(120s)
  tab = open_tab("/")
  tab.click("Delete Title")
  fill_boxes(tab, half_translated)
  tab.press_in("English", "ctrl+z")
  expect tab.count(css(".clause")) == 18
}

test "the chosen place follows its pair through another tab's edits, until that deletes it" {
  set_time_limit(120s)
  (tab, other) = (open_tab("/"), open_tab("/"))
  fill_boxes(tab, half_translated)
  tab.type("Where it goes", after_first_clause)
  other.click("Delete Title")
  if each(true, false) {
    other.click("Delete Clause 1.1")
    expect tab.is_disabled("Paste") and tab.is_visible(css("dialog .alert"))
    tab.type("Where it goes", "After Clause 1: Müügi ese")
  }

  tab.click("Paste")
  expect other.value("Clause 2 in Estonian") == "Ostuhind ja selle tasumine"
  expect other.value("Clause 2.1 in Estonian").starts_with("Punktis @ese")
  expect other.is_visible("Valdus.") and not other.is_visible("Title in Estonian")
}

// Each tick box, with the words around its citation.
fn citations(tab: BrowserTab) -> List<Text> {
  tab.texts(css(".cited")).map(words => "{if tab.is_checked(words) { "☑" } else { "☐" }} {words}")
}

test "ticked citations become references, which follow their clauses" {
  set_time_limit(120s)
  tab = open_tab("/")
  fill_boxes(tab, with_a_gap("Vaata punkte 1.1 ja 1.3.", "See clauses 1.1 and 1.3."))
  expect listed(tab, "Pasted numbers that change") == ["1.3 becomes 1.2", "1.4 becomes 1.3"]
  expect tab.texts(css("label:has(:checked) strong")) == ["1.1", "1.3", "1.1", "1.3"]
  expect tab.texts(css("dialog h3"))
    == ["Estonian citations (2)", "English citations (2)", "Pasted numbers that change (2)"]
  tab.click("Paste")
  expect Language.all.map(language => column(tab, language)[2])
    == ["1.3. Vaata punkte 1.1 ja 1.2.", "1.3. See clauses 1.1 and 1.2."]
  expect tab.is_visible("No warnings")
  tab.press_in("Move Clause 1.2", "space")
  tab.press("up")
  tab.press("space")
  expect Language.all.map(language => column(tab, language)[2])
    == ["1.3. Vaata punkte 1.2 ja 1.1.", "1.3. See clauses 1.2 and 1.1."]
}

test "an unticked citation stays as typed, though she goes on to edit its box" {
  tab = open_tab("/")
  passages: Pair<Text> = Pair {
    estonian: "Kehtivad laenulepingu punkt 1.1 ja seaduse § 5 punkt 1. Intress on 1,1%.",
    english: "Clause 1.1 of the loan agreement and § 5 clause 1 of the Act apply. The interest is 1.1%.",
  }

  fill_boxes(tab, Pair {
    estonian: "1. Ese\n1.1 {passages.estonian}",
    english: "1. Object\n1.1 {passages.english}",
  })

  listing = citations(tab)
  expect listing == [
    "☑ 1.1 Kehtivad laenulepingu punkt 1.1 ja seaduse § 5 punkt 1. Intress…",
    "☐ …punkt 1.1 ja seaduse § 5 punkt 1. Intress on 1,1%.",
    "☑ 1.1 Clause 1.1 of the loan agreement and § 5…",
    "☐ …the loan agreement and § 5 clause 1 of the Act apply. The interest is…",
  ]
  for at in [0, 2] { tab.click(listing[at].cut(' ').1 else "") }
  if each(false, true) {
    tab.paste("Estonian", "\n1.2 Vaata punkti 1.1.")
    tab.paste("English", "\n1.2 See clause 1.1.")
    expect tab.count(css("input:checked")) == 2
  }

  tab.click("Paste")
  expect Pair.of(language => tab.value("Clause 1.1 in {language.label}")) == passages
  expect tab.count(css("#pair-2 [data-topic=reference]")) == 0 and tab.is_visible("No warnings")
}

test "a tick stays with its own line when one just like it is put in above" {
  set_time_limit(120s)
  tab = open_tab("/")
  fill_boxes(tab, Pair { estonian: "Öö p 1.1", english: "" })
  tab.click("Öö p 1.1")
  tab.press_in("Estonian", "home")
  for key in ["enter", "left"] { tab.press(key) }
  for key in ["Ö", "ö", "space", "p", "space", "1", ".", "1"] { tab.press(key) }
  tab.click("Paste")
  expect column(tab, :estonian) == ["Öö p [?1_1]", "Öö p 1.1"]
}

test "a one-part citation can be ticked, and a broken one is warned of" {
  tab = open_tab("/")
  fill_boxes(tab, Pair { estonian: "7. Vt p 7 ja 7.2", english: "7. See clauses 7 and 7.2" })
  for language in Language.all {
    tab.click(css("[aria-label='{language.label} citations'] input:not(:checked)"))
  }

  tab.click("Paste")
  expect column(tab, :english) == ["1. See clauses 1 and [?7_2]"]
  expect warnings(tab) == ["Clause 1", "No clause is labelled @7_2"]
}

test "in a low window, the buttons and the count stay in view however much is listed" {
  set_time_limit(120s)
  tab = open_tab("/")
  tab.resize(1280, 640)
  lines = List.filled_by(12, at => "2.{2 * at + 1} Vt punkti 2.1").join("\n")
  fill_boxes(tab, Pair { estonian: lines, english: "2.1 See clause 2.1" })
  expect tab.texts(css("dialog h3")) == [
    "Estonian citations (12)",
    "English citations (1)",
    "Holes (11)",
    "Pasted numbers that change (12)",
  ]
  for target in ["Cancel", "Paste", css("dialog [role=status]"), css("[aria-label=Holes] h3")] {
    expect is_in_view(tab, target, 640.0)
  }
}

// Thirty headings with nine clauses under each, as a word processor on Windows gives them.
fn long_box(word: Str, left_out: Str = "") -> Text {
  var text = ""
  for heading in 1..=30 {
    for clause in 0..=9 {
      number = if clause == 0 { "{heading}." } else { "{heading}.{clause}" }
      if number != left_out { text.add("{number} {word} {heading}/{clause}\r\n\r\n") }
    }
  }

  text
}

test "three hundred pairs stay level past their one hole, or leave no trace if she cancels" {
  set_time_limit(5m)
  tab = open_tab("/")
  sample = column(tab, :english)
  fill_boxes(tab, Pair { estonian: long_box("Tekst"), english: long_box("Text", left_out: "15.5") })
  expect tab.is_visible("You'll get 300 pairs.")
  expect tab.texts(css(".findings li")) == ["No English for 15.5 Tekst 15/5"]
  if each(true, false) {
    tab.click("Cancel")
    expect column(tab, :english) == sample and tab.is_disabled("Undo")
    return
  }

  tab.click("Paste")
  expect warnings(tab) == ["Clause 15.5", "The English is missing"]
  tab.set_printing(true)
  expect tab.count(css(".pair")) == 300
  expect tab.texts(css("#pair-300 :is(.clause-number, .line)"))
    == ["30.9.", "Tekst 30/9", "30.9.", "Text 30/9"]
  lines = tab.bounding_boxes(css("#pair-300 .line"))
  expect lines[0].y == lines[1].y
}

test "a list of citations goes on past the clauses' names" {
  tab = open_tab("/")
  fill_boxes(
    tab,
    with_a_list(
      "Vt punkte 1.1 (Hind) ja 1.2 (Valdus).",
      "See clauses 1.1 (Price) and 1.2 (Possession).",
    ),
  )

  expect tab.texts(css(".cited strong")) == ["1.1", "1.2", "1.1", "1.2"]
  expect tab.count(css("dialog input:checked")) == 4
  tab.click("Paste")
  tab.click("Add after Clause 1")
  expect column(tab, :estonian)[4] == "1.4. Vt punkte 1.2 (Hind) ja 1.3 (Valdus)."
  expect column(tab, :english)[4] == "1.4. See clauses 1.2 (Price) and 1.3 (Possession)."
}

test "a pasted list goes on past an em dash, and a paragraph's number stays as typed" {
  tab = open_tab("/")
  fill_boxes(
    tab,
    with_a_gap("Vt p-d 1.1—1.3 ja lõiget 1.3.", "See clauses 1.1—1.3 and paragraph 1.3."),
  )

  expect tab.texts(css(".cited strong")) == ["1.1", "1.3", "1.1", "1.3"]
  tab.click("Paste")
  expect column(tab, :estonian).last() == "1.3. Vt p-d 1.1—1.2 ja lõiget 1.3."
  expect column(tab, :english).last() == "1.3. See clauses 1.1—1.2 and paragraph 1.3."
}
