// Writes one date into a clause and its translation, in any of the ways that each language accepts.
import ../deed/language { Language, Pair }
import ./review { Checked }
import ./verdicts { both_read_as, filled_in, problems, warned_words }

// Beside a month's name, only these are read as years.
type Year = Int where 1800 <= it <= 2999
type Month = Int where 1 <= it <= 12
type DayOfMonth = Int where 1 <= it <= 31

// It needn't be in the calendar.
data Day { year: Year, month: Month, day: DayOfMonth }

fn Day.month_length(self) -> Int {
  match @month {
    2 if @year % 4 == 0 and (@year % 100 != 0 or @year % 400 == 0) => 29
    2 => 28
    4 | 6 | 9 | 11 => 30
    else => 31
  }
}

fn Day.in_calendar(self) -> Day { Day { ..self, day: min(@day, @month_length()) } }

// The last year runs on into the first.
fn Day.next(self) -> Day {
  if @day < @month_length() { return Day { ..self, day: @day + 1 } }
  if @month < 12 { return Day { ..self, month: @month + 1, day: 1 } }
  Day { year: if @year == 2999 { 1800 } else { @year + 1 }, month: 1, day: 1 }
}

// <d> and <m> are the day and the month in figures, and <dd> and <mm> always have two digits.
const estonian_forms: List<Text> = [
  "<d>.<m>.<y>",
  "<dd>.<mm>.<y>",
  "<dd>/<mm>/<y>",
  "<y>-<mm>-<dd>",
  "<dd>. <mm>. <y>",
  "<d>-<m>-<y>",
  "<d>-<nominative>-<y>",
  "<y>–<mm>–<dd>",
  "<y>.<mm>.<dd>",
  "<d>. <nominative> <y>",
  "<d>. <genitive> <y>",
  "<d>. <genitive>l <y>",
  "<dd>.<genitive>ks <y>",
  "<d> <genitive>st <y>",
  "<d>. <partitive> <y>",
  "<y>. aasta <d>. <genitive>ni",
  "<y>. a <d>. <genitive>l",
  "<y> a. <d>. <nominative>",
]

const english_forms: List<Text> = [
  "<d>/<m>/<y>", "<dd>/<mm>/<y>", "<dd>.<mm>.<y>", "<y>-<mm>-<dd>", "<d> <Month> <y>",
  "<dd> <Mon> <y>", "<dth> <Month> <y>", "<dth> of <Month> <y>", "<dth> day of <Month>, <y>",
  "<Month> <d>, <y>", "<Month> <dth>, <y>", "<Mon>. <d> <y>", "<dd>-<mm>-<y>", "<dd>–<mm>–<y>",
  "<y>\u{2011}<mm>\u{2011}<dd>", "<y>/<mm>/<dd>", "<d>-<Mon>-<y>", "<dth> of <Month> of <y>",
]

const nominatives =
  "jaanuar veebruar märts aprill mai juuni juuli august september oktoober november detsember"

const genitives =
  "jaanuari veebruari märtsi aprilli mai juuni juuli augusti septembri oktoobri novembri detsembri"

const partitives = "jaanuari veebruari märtsi aprilli maid juunit juulit augustit septembrit oktoobrit novembrit detsembrit"

const english_months =
  "January February March April May June July August September October November December"

fn ordinal(day: Int) -> Text {
  match day {
    1 | 21 | 31 => "{day}st"
    2 | 22 => "{day}nd"
    3 | 23 => "{day}rd"
    else => "{day}th"
  }
}

// Each has the days from 1 to 20, and then the 30th.
const english_days = "first second third fourth fifth sixth seventh eighth ninth tenth eleventh twelfth thirteenth fourteenth fifteenth sixteenth seventeenth eighteenth nineteenth twentieth thirtieth"

const nominative_days = "esimene teine kolmas neljas viies kuues seitsmes kaheksas üheksas kümnes üheteistkümnes kaheteistkümnes kolmeteistkümnes neljateistkümnes viieteistkümnes kuueteistkümnes seitsmeteistkümnes kaheksateistkümnes üheksateistkümnes kahekümnes kolmekümnes"

const genitive_days = "esimese teise kolmanda neljanda viienda kuuenda seitsmenda kaheksanda üheksanda kümnenda üheteistkümnenda kaheteistkümnenda kolmeteistkümnenda neljateistkümnenda viieteistkümnenda kuueteistkümnenda seitsmeteistkümnenda kaheksateistkümnenda üheksateistkümnenda kahekümnenda kolmekümnenda"

fn day_in_words(day: DayOfMonth, days: Str, twenty: Str, thirty: Str) -> Text {
  words = days.words().list()
  match day {
    1..=20 => words[day - 1]
    21..=29 => "{twenty}{words[day - 21]}"
    30 => words[20]
    else => "{thirty}{words[0]}"
  }
}

fn written(date: Day, form: Str) -> Text {
  (year, month, day) = (date.year, date.month, date.day)
  english = english_months.words().list()[month - 1]
  form
    .replace("<y>", "{year}")
    .replace("<m>", "{month}")
    .replace("<mm>", month.zero_pad(2))
    .replace("<d>", "{day}")
    .replace("<dd>", day.zero_pad(2))
    .replace("<dth>", ordinal(day))
    .replace("<Month>", english)
    .replace("<Mon>", english[..3])
    .replace("<nominative>", nominatives.words().list()[month - 1])
    .replace("<genitive>", genitives.words().list()[month - 1])
    .replace("<partitive>", partitives.words().list()[month - 1])
}

const sentences: List<(Text, Text)> = [
  ("_", "_"),
  ("Leping jõustub _.", "The contract takes effect on _."),
  ("Leping sõlmiti _ Tallinnas.", "On _, the contract was made in Tallinn."),
  ("Ostja (sündinud _) võib taganeda.", "The buyer (born _) may withdraw."),
  ("Ostja tasub _ 500 eurot.", "The buyer pays on _ 500 euros."),
  ("Ostja tasub _ 2000 eurot.", "The buyer pays on _ EUR 2,000."),
  ("Ostja tasub 185 000 eurot _.", "The buyer pays €185,000 on _."),
  ("Ostja tasub 185 000 € _.", "The buyer pays 185,000 EUR on _."),
  ("Valdus antakse üle _ kell 14.30.", "Possession passes on _ at 2:30 p.m."),
  ("Valdus antakse üle _ päeva lõpuks.", "Possession passes by the end of _."),
  ("Punkti 3.1 järgi _;\n10 päeva hiljem.", "Under clause 3.1, _;\n10 days later."),
]

data Setting { forms: Pair<u8>, sentence: u8, has_hard_spaces: Bool = false }

fn Setting.phrases(self, date: Day) -> Pair<Text> {
  Pair.of(language => {
    forms = if language == :english { english_forms } else { estonian_forms }
    text = written(date, forms[@forms.side(language) % forms.size])
    if @has_hard_spaces { text.replace(" ", "\u{a0}") } else { text }
  })
}

fn Setting.checked(self, phrases: Pair<Text>) -> Checked {
  filled_in(sentences[@sentence % sentences.size], phrases)
}

test "a date agrees with itself, however each side writes it" (drawn: Day, setting: Setting) {
  date = drawn.in_calendar()
  checked = setting.checked(setting.phrases(date))
  expect problems(checked) == []
  expect both_read_as(checked, written(date, "<d> <Month> <y>"))
}

test "another day, month or year underlines both dates, and nothing else" (
  drawn: Day,
  other: Day,
  setting: Setting,
  wrong: Language,
) {
  date = drawn.in_calendar()
  for changed in [
    date.next(),
    Day { ..date, month: other.month },
    Day { ..date, year: other.year },
  ] {
    if changed == date { continue }
    var phrases = setting.phrases(date)
    phrases.side(wrong) = setting.phrases(changed.in_calendar()).side(wrong)
    checked = setting.checked(phrases)
    expect problems(checked) == [:disagreement(:date)]
    expect warned_words(checked) == phrases
  }
}

test "the day after a month's last is underlined, though both sides have it" (
  year: Year,
  setting: Setting,
) {
  for month in [2, 4, 6, 9, 11] {
    first = Day { year, month, day: 1 }
    phrases = setting.phrases(Day { ..first, day: first.month_length() + 1 })
    checked = setting.checked(phrases)
    expect problems(checked) == [:flaw(:impossible_date)]
    expect warned_words(checked) == phrases
  }
}

test "a date with no year or no day agrees only with one that leaves out the same" (drawn: Day) {
  date = drawn.in_calendar()
  (estonian, english) = each(
    ("<d>. <genitive>l", "<dth> of <Month>"),
    ("<d>. <nominative>", "<Month> <d>"),
    ("<genitive>s <y>", "<Month> <y>"),
    ("<y>. aasta <genitive>s", "<Month> of <y>"),
  )
  var phrases = Pair { estonian: written(date, estonian), english: written(date, english) }
  expect problems(filled_in(sentences[1], phrases)) == []
  next_month = Day { ..date, month: date.month % 12 + 1 }.in_calendar()
  for other in [written(next_month, english), written(date, "<d> <Month> <y>")] {
    phrases.english = other
    expect warned_words(filled_in(sentences[1], phrases)) == phrases
  }
}

test "a date whose day is in words agrees with that date in figures" (
  drawn: Day,
  setting: Setting,
) {
  for day in 1..=drawn.month_length() {
    date = Day { ..drawn, day }
    english = day_in_words(day, english_days, "twenty-", "thirty ")
    nominative = day_in_words(day, nominative_days, "kahekümne ", "kolmekümne ")
    genitive = day_in_words(day, genitive_days, "kahekümne ", "kolmekümne ")
    for (language, form) in [
      (Language.english, "the {english} day of <Month> <y>"),
      (Language.english, "<Month> the {english}, <y>"),
      (Language.estonian, "{nominative} <nominative> <y>"),
      (Language.estonian, "<y>. aasta {genitive}l <genitive>l"),
    ] {
      var phrases = setting.phrases(date)
      phrases.side(language) = written(date, form)
      expect problems(setting.checked(phrases)) == []
    }
  }
}

test "a person who's named like a month isn't a date" (place: DayOfMonth, year: Year) {
  for name in ["Jaan Tamm", "Mai Kask", "August Õun", "Juuli Saar", "Mai-Liis Kuusk", "JAAN TAMM"] {
    names = Pair.of(_ => "{name}")
    expect problems(filled_in(("{place}. _", "{place}. _"), names)) == []
    expect problems(filled_in(("ostis {year}. a _", "_ bought it in {year}"), names)) == []
  }
}

test "a month is still one with a capital, or with a name after it" (day: DayOfMonth) {
  estonian = each("_. Mai 2027 Tallinn", "2027. a _. mai Tallinnas", "_. MAIL 2027 TALLINNAS")
  expect problems(filled_in((estonian, "_ May 2027"), Pair.of(_ => "{day}"))) == []
}
