import ./spelling { Case, EnglishStyle, Groups, joined, spell_english, spell_estonian }
import ./tokens { tokenize }

// The value, if the words are one number from start to end.
fn value(text: Str, language: Language) -> Text {
  words = tokenize(text)
  found = read_words(words, language) else return "unread"
  if found.size == words.size { found.value.text().replace(" ", "") } else { "only part" }
}

test "Estonian numbers are read in the nominative and in other cases" {
  expect value("sada kaheksakümmend viis tuhat", :estonian) == "185000"
  expect value("Kaks miljonit üheksasada üksteist", :estonian) == "2000911"
  expect value("kahesaja viieteistkümne", :estonian) == "215"
  expect value("kolmekümnele", :estonian) == "30"
  expect value("kaheks", :estonian) == "2"
  expect value("kümme", :estonian) == "10"
  expect value("null koma null viis", :estonian) == "0.05"
}

test "English numbers are read with or without their joining words" {
  expect value("one hundred and eighty-five thousand", :english) == "185000"
  expect value("two million, nine hundred eleven", :english) == "2000911"
  expect value("twelve hundred", :english) == "1200"
  expect value("zero point zero five", :english) == "0.05"
}

test "words that only begin like a number, or come in the wrong order, aren't one" {
  expect value(each("sadam", "ühendus", "teist", "kolmas", "five"), :estonian) == "unread"
  expect value(
    each("five five", "ten one", "two and three", "one thousand million", "zero hundred"),
    :english,
  ) == "only part"
}

test "any number that's spelled out in Estonian reads back" (groups: Groups, case: Case) {
  expect value(spell_estonian(joined(groups), case), :estonian) == "{joined(groups)}"
}

test "any number that's spelled out in English reads back" (groups: Groups, style: EnglishStyle) {
  expect value(spell_english(joined(groups), style), :english) == "{joined(groups)}"
}

test "every number up to 1100 reads back, in each style and case" {
  for number in 0..=1100 {
    for style in EnglishStyle.all {
      expect value(spell_english(number, style), :english) == "{number}"
    }

    for case in Case.all {
      expect value(spell_estonian(number, case), :estonian) == "{number}"
    }
  }
}
