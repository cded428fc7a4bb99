import test_tabs { css, open_tab }

with test_tabs

test "both columns show the same numbers" {
  tab = open_tab("/")
  expect tab.texts(css(".column[lang={each("et", "en")}] .clause-number")).join(" ")
    == "1. 1.1. 2. 2.1. 2.1.1. 2.1.2. 2.2. 3. 3.1. 3.2. 4. 4.1. 4.2. 5. 5.1."
}

test "references are resolved in both columns" {
  tab = open_tab("/")
  expect tab.texts(css(".column[lang=et] [data-topic=reference]")) == ["1.1", "2.1.2", "3.1", "2.1"]
  expect tab.texts(css(".column[lang=en] [data-topic=reference]")) == ["1.1", "3.1", "2.1"]
}

test "the sample's slips are underlined, and its hole is marked" {
  tab = open_tab("/")
  expect tab.texts(css(".column[lang=en] .warned")) == ["€15,800", "03/01/2027", "Property"]
  expect tab.texts(css(".hole")) == ["translation missing"]
}
