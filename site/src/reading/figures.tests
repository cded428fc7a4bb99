fn value(text: Str, language: Language) -> Text {
  read_figure(text, language)?.text() else "unread"
}

test "each language has its own decimal mark" {
  expect value("1,500", :estonian) == "1.5"
  expect value("1,500", :english) == "1 500"
  expect value("1.500", :estonian) == "1 500"
  expect value("1.500", :english) == "1.5"
}

test "separators make no difference to a figure that can mean just one thing" {
  typed = each("185 000,50", "185.000,5", "185,000.50", "185'000.500", "185000,5", "0185000.5")
  expect value(typed, each(Language.estonian, Language.english)) == "185 000.5"
}

test "a zero before the mark makes it a decimal mark" {
  expect value("0,125", :english) == "0.125"
  expect value("0.125", :estonian) == "0.125"
}

test "a figure that neither language would write isn't guessed at" {
  expect value(each("", "1,00,000", "1.2.3", "1,000,00", "12:30", "1,"), :english) == "unread"
}

test "no digit is lost, however long the figure" {
  expect value("90071992547409930000001,000000000000000000001", :estonian)
    == "90 071 992 547 409 930 000 001.000000000000000000001"
}

test "a sum reads the same in both languages, and a cent more doesn't" (cents: u32) {
  english = "{Int(cents / 100).with_commas()}.{Int(cents % 100).zero_pad(2)}"
  estonian = english.replace(",", each(" ", "", "'")).replace(".", ",")
  more = Int(cents) + 1
  expect read_figure(estonian, :estonian) is not none
  expect read_figure(estonian, :estonian) == read_figure(english, :english)
  expect read_figure(estonian, :estonian)
    != read_figure("{more / 100}.{(more % 100).zero_pad(2)}", :english)
}

test "shifting multiplies by a power of ten" {
  expect read_figure("1,25", :estonian)?.shifted(6).text() == "1 250 000"
  expect read_figure("0.00125", :english)?.shifted(3).text() == "1.25"
}
