import ./tokens { tokenize }

// The value, if the words are one number from start to end.
fn value(text: Str, language: Language) -> Text {
  words = tokenize(text)
  found = read_words(words, language) else return "unread"
  if found.size == words.size { found.value.text().replace(" ", "") } else { "only part" }
}

test "Estonian numbers are read in the nominative and in other cases" {
  expect value("sada kaheksakümmend viis tuhat", :estonian) == "185000"
  expect value("Kaks miljonit üheksasada üksteist", :estonian) == "2000911"
  expect value("kahesaja viieteistkümne", :estonian) == "215"
  expect value("kolmekümnele", :estonian) == "30"
  expect value("kaheks", :estonian) == "2"
  expect value("kümme", :estonian) == "10"
  expect value("null koma null viis", :estonian) == "0.05"
}

test "English numbers are read with or without their joining words" {
  expect value("one hundred and eighty-five thousand", :english) == "185000"
  expect value("two million, nine hundred eleven", :english) == "2000911"
  expect value("twelve hundred", :english) == "1200"
  expect value("zero point zero five", :english) == "0.05"
}

test "words that only begin like a number, or come in the wrong order, aren't one" {
  expect value(each("sadam", "ühendus", "teist", "kolmas", "five"), :estonian) == "unread"
  expect value(
    each("five five", "ten one", "two and three", "one thousand million", "zero hundred"),
    :english,
  ) == "only part"
}

fn spell_estonian(number: Int) -> Text {
  digits = ["", "üks", "kaks", "kolm", "neli", "viis", "kuus", "seitse", "kaheksa", "üheksa"]
  match number {
    0..=9 => digits[number]
    10 => "kümme"
    11..=19 => "{digits[number - 10]}teist"
    20..=99 => "{digits[number / 10]}kümmend {digits[number % 10]}"
    100..=999 => "{digits[number / 100]}sada {spell_estonian(number % 100)}"
    else => "{spell_estonian(number / 1000)} tuhat {spell_estonian(number % 1000)}"
  }
}

test "any number that's spelled out in Estonian reads back" (thousands: u16, rest: u16) {
  number = max(1, Int(thousands) % 1000 * 1000 + Int(rest) % 1000)
  expect value(spell_estonian(number), :estonian) == "{number}"
}
