import test_tabs { BrowserTab, css, open_tab }
import ./gestures { paste_over }

with test_tabs

test "the sample's four slips are listed, with how each side was read" {
  tab = open_tab("/")
  expect tab.texts(css(".warnings :is(h2, h3, small)")) == [
    "4 warnings",
    "Clause 2.1.1", "The amounts differ", "Read as 18 500 EUR", "Read as 15 800 EUR",
    "Clause 2.1.2", "The dates differ", "Read as 1 March 2027", "Read as 3 January 2027",
    "Clause 2.2", "The English is missing",
    "Clause 3.2", "The English has an extra defined term", "Read as Korter / Property",
  ]
}

test "a warning leads to either passage, and picks out both" {
  tab = open_tab("/")
  language = each(Language.estonian, Language.english)
  tab.click(css(".warning-card:first-of-type [data-language={language.tag}]"))
  expect tab.is_focused("Clause 2.1.1 in {language.label}")
  expect tab.texts(css(".preview .spotlit")) == ["18 500 eurot", "€15,800"]
}

test "an underline leads to its warning" {
  tab = open_tab("/")
  tab.click(css(".preview mark", text: "03/01/2027"))
  expect tab.texts(css("#spotlit-warning q"))
    == ["…Müüjale hiljemalt 1. märtsiks 2027.", "…later than 03/01/2027."]
}

// The headline and the readings of the first warning, once the title has this text.
fn first_warning(tab: BrowserTab, estonian: Str, english: Str) -> Text {
  paste_over(tab, "Title in Estonian", estonian)
  paste_over(tab, "Title in English", english)
  tab.texts(css(".warning-card:first-of-type :is(h3, button small)")).join(". ")
}

test "each kind of warning says what's wrong" {
  set_time_limit(120s)
  tab = open_tab("/")
  expect first_warning(tab, "1,500 €", "€1,500")
    == "The amounts differ. Read as 1.50 EUR. Read as 1 500 EUR"
  expect first_warning(tab, "5, 5 ja 6", "5")
    == "The Estonian has extra amounts. Read as 5 (2 times here, 1 in English); 6"
  expect first_warning(tab, "13 (kolmkümmend)", "13")
    == "The words don't match the figure. Read as 13, but spelled as 30"
  expect first_warning(tab, "esimesel märtsil (02.03.2027)", "2 March 2027")
    == "The words don't match the figure. Read as 2 March 2027, but spelled as 1 March"
  expect first_warning(tab, "1/2 (üks kolmandik)", "1/2 (one half)")
    == "The words don't match the figure. Read as 1/2, but spelled as 1/3"
  expect first_warning(tab, "500 eurot", "€500 dollars")
    == "The sum has two currencies. Read as 500 EUR, but also given in USD"
  expect first_warning(tab, "Kase 12-5", "Kase 5-12")
    == "The numbers have changed places. Read as 12-5. Read as 5-12"
  expect tab.texts(css(".warning-card:first-of-type mark")) == ["12-5", "5-12"]
  expect first_warning(tab, "31. juuni", "31 June")
    == "There's no such date. Read as 31 June. Read as 31 June"
  expect first_warning(tab, "@hind", "@ese")
    == "The references differ. Read as clause 2.1. Read as clause 1.1"
  expect first_warning(tab, "@muu", "@muu") == "No clause is labelled @muu"
  expect first_warning(tab, "", "") == "Nothing is typed yet"
  tab.type("Label of Clause 4.1", "hind")
  expect first_warning(tab, "@hind", "@hind") == "Several clauses are labelled @hind"
}

test "a reference without its space is warned of, and an email address isn't" {
  tab = open_tab("/")
  expect first_warning(tab, "punktis@hind", "clause@hind") == "A space is missing before the @"
  expect tab.texts(css("#pair-1 .warned")) == ["@hind", "@hind"]
  expect tab.texts(css("#pair-1 .line")) == ["punktis@hind", "clause@hind"]

  _ = first_warning(tab, "mari@hind.ee", "mari@hind.ee")
  expect tab.is_visible("4 warnings")
  expect tab.texts(css("#pair-1 .line")) == ["mari@hind.ee", "mari@hind.ee"]
}

test "mending the four slips leaves no warnings" {
  tab = open_tab("/")
  tab.click("Add “Korteriga” as a form of Korter")
  paste_over(tab, "Clause 2.1.1 in English", "the Buyer has deposited €18,500;")
  paste_over(tab, "Clause 2.1.2 in English", "the Buyer pays the Seller €166,500 by 1 March 2027.")
  expect tab.is_visible("1 warning")
  paste_over(
    tab,
    "Clause 2.2 in English",
    "The Seller may claim 0.05% of the sum in clause @jääk daily.",
  )
  expect tab.is_visible("No warnings") and tab.count(css(".preview .warned")) == 0
}

test "a warning says how it read a numbered day, or a sum whose bracket has extra words" {
  set_time_limit(120s)
  tab = open_tab("/")
  expect first_warning(tab, "10. tööpäeval", "on the 10th calendar day")
    == "The amounts differ. Read as working day no. 10. Read as 10"
  expect first_warning(tab, "500 eurot", "EUR 500.- (in words: fifty euros, net)")
    == "The words don't match the figure. Read as 500 EUR, but spelled as 50 EUR"
}
