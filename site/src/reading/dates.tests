import ./tokens { tokenize }

fn reads(text: Str, language: Language) -> Text {
  reading = read_date(tokenize(text), language) else return "unread"
  :date(date) = reading.meaning else return "no date"
  "{describe_date(date)}{if reading.flaw is none { "" } else { "?" }}"
}

test "an Estonian date is read in any case and order" {
  typed = each(
    "8. märts 2027",
    "8. märtsil 2027. a",
    "8 märtsiks 2027",
    "2027. aasta 8. märtsini",
    "08.03.2027",
    "8.3.2027",
    "2027-03-08",
  )
  expect reads(typed, :estonian) == "8 March 2027"
}

test "an English date in figures has its day first" {
  typed =
    each("8 March 2027", "8th day of March, 2027", "March 8, 2027", "Mar. 8th 2027", "08/03/2027")
  expect reads(typed, :english) == "8 March 2027"
}

test "every month has the same number in both languages" {
  estonian = "jaanuaril veebruaril märtsil aprillil mail juunil juulil augustil septembril oktoobril novembril detsembril"
  english = "Jan Feb Mar Apr May Jun Jul Aug Sept Oct Nov Dec"
  month = each(0..12)
  expected = reads("1.{month + 1}.2027", :estonian)
  expect reads("1. {estonian.words().list()[month]} 2027", :estonian) == expected
  expect reads("1 {english.words().list()[month]} 2027", :english) == expected
}

test "a date may leave out its day or its year" {
  expect reads(each("2027. aasta mais", "mais 2027"), :estonian) == "May 2027"
  expect reads(each("29 February", "February 29th"), :english) == "29 February"
}

test "a sum isn't taken for a year, nor a verb for a month" {
  expect reads("1. märtsiks 2000 eurot", :estonian) == "1 March"
  expect reads("1 March 2027 EUR 500", :english) == "1 March 2027"
  expect reads("5 may be", :english) == "unread"
}

test "a day that isn't in the calendar is flawed" {
  expect reads("29.02.2027", :estonian) == "29 February 2027?"
  expect reads("29.02.2028", :estonian) == "29 February 2028"
  expect reads("03/25/2027", :english) == "3 of month 25, 2027?"
}
