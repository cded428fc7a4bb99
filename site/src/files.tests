import test_tabs { BrowserTab, css, open_tab }

with test_tabs

fn choose(tab: BrowserTab, item: Str) {
  tab.click("Deed")
  tab.click(item)
}

test "a new deed is ready to type, and has no terms or figures" {
  tab = open_tab("/")
  tab.click("start your own deed")
  expect tab.is_focused("Title in Estonian") and tab.count(css(".pair")) == 1
  tab.click(each("Terms", "Figures"))
  expect tab.is_visible(css(".empty"))
}

test "a deed that's saved to a file opens again as it was, and outlasts a reload" {
  tab = open_tab("/")
  tab.type("Title in Estonian", "Kase 12 müük")
  before = tab.texts(css(".pair"))
  tab.press("ctrl+s")
  saved = tab.downloads()[0]
  expect saved.name == "kase_12_müük.json"

  choose(tab, "New deed")
  tab.add_file("saved.json", "application/json", saved.body)
  tab.type(css("input[type=file]"), "saved.json")
  expect tab.texts(css(".pair")) == before and tab.is_visible("5 warnings")
  tab.reload()
  expect tab.texts(css(".pair")) == before
}

test "work that isn't in a file is only replaced after a question, and Undo brings it back" {
  tab = open_tab("/")
  tab.click("Delete Title")
  choose(tab, "New deed")
  tab.click("Cancel")
  expect tab.count(css(".clause")) == 18 and tab.is_visible("Put it back")
  choose(tab, "New deed")
  tab.click("Replace it")
  expect tab.count(css(".clause")) == 1 and not tab.is_visible("Put it back")
  tab.click("Undo")
  expect tab.count(css(".clause")) == 18
}

test "a file that isn't a deed changes nothing" {
  tab = open_tab("/")
  shared_ids = json.encode(sample_deed()).replace(`"id":2,`, `"id":1,`)
  tab.add_file("other.json", "application/json", each("[1]", shared_ids).bytes)
  tab.type(css("input[type=file]"), "other.json")
  expect tab.is_visible("other.json isn't a deed that was saved from this page.")
  expect tab.is_disabled("Undo")
}

test "typing goes on when the browser can't save, and can still go to a file" {
  tab = open_tab("/")
  tab.set_storage_full(true)
  tab.type("Title in Estonian", "LEPING")
  tab.type("Title in English", "CONTRACT")
  expect tab.texts(css("#pair-1 .line")) == ["LEPING", "CONTRACT"]
  choose(tab, "Save to a file")
  expect tab.downloads()[0].text().contains(`"english":"CONTRACT"`)
}
