import test_tabs { BrowserTab, css, open_tab }
import ./gestures { paste_over }

with test_tabs

test "both columns show the same numbers" {
  tab = open_tab("/")
  expect tab.texts(css(".column[lang={each("et", "en")}] .clause-number")).join(" ")
    == "1. 1.1. 2. 2.1. 2.1.1. 2.1.2. 2.2. 3. 3.1. 3.2. 4. 4.1. 4.2. 5. 5.1."
}

test "references are resolved in both columns" {
  tab = open_tab("/")
  expect tab.texts(css(".column[lang=et] [data-topic=reference]")) == ["1.1", "2.1.2", "3.1", "2.1"]
  expect tab.texts(css(".column[lang=en] [data-topic=reference]")) == ["1.1", "3.1", "2.1"]
}

test "the sample's slips are underlined, and its hole is marked" {
  tab = open_tab("/")
  expect tab.texts(css(".column[lang=en] .warned")) == ["€15,800", "03/01/2027", "Property"]
  expect tab.texts(css(".hole")) == ["translation missing"]
}

fn tops(tab: BrowserTab, selector: Str) -> List<F64> {
  tab.bounding_boxes(css(selector)).map(box => box.y)
}

test "pairs begin level and stay inside their columns and pages, on screen and on paper" {
  set_time_limit(120s)
  tab = open_tab("/")
  paste_over(tab, "Clause 1.1 in English", "The Property is very well described. ".repeat(70))
  paste_over(
    tab,
    "Clause 2 in Estonian",
    "\n\nÕUEALA ŽÜRII {"Ш".repeat(40)} {"õäöüš„€”".repeat(20)}",
  )
  tab.set_printing(each(false, true))

  expect tops(tab, "[lang=et] > .clause-number") == tops(tab, "[lang=en] > .clause-number")

  // Only the slice that begins a pair has an id.
  expect tops(tab, ".pair[id] [lang=et] > .line:first-of-type")
    == tops(tab, ".pair[id] [lang=en] > .line:first-of-type")
  (areas, pairs) = (tab.bounding_boxes(css(".type-area")), tab.bounding_boxes(css(".pair")))
  expect areas.size == 4
  expect tab.texts(css("[lang=en] > .line")).join(" ").count("The Property is very well described.")
    == 70
  for at, pair in pairs {
    expect areas.any(
      area => area.y <= pair.y and pair.y + pair.height <= area.y + area.height + 1.0
    )
    expect at == 0 or not pair.overlaps(pairs[at - 1])
  }

  expect not tab.overflows_horizontally(css("#pair-4 [lang=en]"))
  expect not tab.overflows_horizontally(css("#pair-5 [lang=et]"))
}

test "the sheets show every word of a long passage once, and in order" {
  tab = open_tab("/")
  language = each(Language.estonian, Language.english)
  words = List.filled_by(400, at => "sõna{at}").join(" ")
  column = css("[data-kind=title] [lang={language.tag}] > .line")
  paste_over(tab, "Title in {language.label}", "@hind {words} (@jääk).")
  expect tab.count(css(".pair[data-kind=title]")) >= 2
  expect tab.texts(column).join(" ") == "2.1 {words} (2.1.2)."
}

test "a hole is marked on each page that its clause reaches" {
  tab = open_tab("/")
  paste_over(tab, "Clause 2.2 in Estonian", "rida\n".repeat(20))
  expect tab.count(css(".hole")) == 2 and tab.count(css(".clause-number", text: "2.2.")) == 2
}

test "printing asks about warnings first, and prints only sheets of A4" {
  tab = open_tab("/")
  tab.click("Print")
  expect tab.is_visible("Print with 4 warnings?")
  tab.click("Print anyway")
  tab.set_printing(true)
  expect not tab.is_visible("Print") and not tab.is_visible("4 warnings")
  expect tab.bounding_boxes(css(".sheet"))
      .map(box => "{box.width.to_fixed(0)}×{box.height.to_fixed(0)}")
    == ["794×1122", "794×1122"]
}

test "each sheet has its page number" {
  expect open_tab("/").texts(css(".sheet footer")) == ["1 / 2", "2 / 2"]
}

test "a figure that one side repeats is underlined there, in its field and on the sheet" {
  tab = open_tab("/")
  paste_over(tab, "Title in Estonian", "5 eurot, 7 päeva ja 5,00 €")
  paste_over(tab, "Title in English", "seven days and €5")
  place = each("#clause-1", "#pair-1")
  expect tab.texts(css("{place} [lang=et] .warned")) == ["5 eurot", "5,00 €"]
  expect tab.texts(css("{place} mark:not(.warned)")) == ["7 päeva", "seven days", "€5"]
}
