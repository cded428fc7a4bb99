// Writes one date into a clause and its translation, in any of the ways that each language accepts.
import ../deed/language { Language, Pair }
import ../reading/spelling {
  DayOfMonth, english_day, english_day_figure, estonian_ordinal, spell_english, spell_estonian,
}
import ./review { Checked }
import ./verdicts { both_read_as, filled_in, problems, reviewed, underlined, warned_words }

// Beside a month's name, only these are read as years.
type Year = Int where 1800 <= it <= 2999
type Month = Int where 1 <= it <= 12

// It needn't be in the calendar.
data Day { year: Year, month: Month, day: DayOfMonth }

fn Day.month_length(self) -> Int {
  match @month {
    2 if @year % 4 == 0 and (@year % 100 != 0 or @year % 400 == 0) => 29
    2 => 28
    4 | 6 | 9 | 11 => 30
    else => 31
  }
}

fn Day.in_calendar(self) -> Day { Day { ..self, day: min(@day, @month_length()) } }

// The last year runs on into the first.
fn Day.next(self) -> Day {
  if @day < @month_length() { return Day { ..self, day: @day + 1 } }
  if @month < 12 { return Day { ..self, month: @month + 1, day: 1 } }
  Day { year: if @year == 2999 { 1800 } else { @year + 1 }, month: 1, day: 1 }
}

// <d> and <m> are the day and the month in figures, and <dd> and <mm> always have two digits.
const estonian_forms: List<Text> = [
  "<d>.<m>.<y>",
  "<dd>.<mm>.<y>",
  "<dd>/<mm>/<y>",
  "<y>-<mm>-<dd>",
  "<dd>. <mm>. <y>",
  "<d>-<m>-<y>",
  "<d>-<nominative>-<y>",
  "<y>–<mm>–<dd>",
  "<y>.<mm>.<dd>",
  "<d>. <nominative> <y>",
  "<d>. <genitive> <y>",
  "<d>. <genitive>l <y>",
  "<dd>.<genitive>ks <y>",
  "<d> <genitive>st <y>",
  "<d>. <partitive> <y>",
  "<y>. aasta <d>. <genitive>ni",
  "<y>. a <d>. <genitive>l",
  "<y> a. <d>. <nominative>",
]

const english_forms: List<Text> = [
  "<d>/<m>/<y>", "<dd>/<mm>/<y>", "<dd>.<mm>.<y>", "<y>-<mm>-<dd>", "<d> <Month> <y>",
  "<dd> <Mon> <y>", "<dth> <Month> <y>", "<dth> of <Month> <y>", "<dth> day of <Month>, <y>",
  "<Month> <d>, <y>", "<Month> <dth>, <y>", "<Mon>. <d> <y>", "<dd>-<mm>-<y>", "<dd>–<mm>–<y>",
  "<y>\u{2011}<mm>\u{2011}<dd>", "<y>/<mm>/<dd>", "<d>-<Mon>-<y>", "<dth> of <Month> of <y>",
]

const nominatives =
  "jaanuar veebruar märts aprill mai juuni juuli august september oktoober november detsember"

const genitives =
  "jaanuari veebruari märtsi aprilli mai juuni juuli augusti septembri oktoobri novembri detsembri"

const partitives = "jaanuari veebruari märtsi aprilli maid juunit juulit augustit septembrit oktoobrit novembrit detsembrit"

const english_months =
  "January February March April May June July August September October November December"

// As it's spoken, as in "nineteen seventy-eight".
fn in_pairs(year: Year) -> Text {
  (century, rest) = (spell_english(year / 100, :british), spell_english(year % 100, :british))
  match year % 100 {
    0 => "{century} hundred"
    1..=9 => "{century} oh {rest}"
    else => "{century} {rest}"
  }
}

// A part in words is named by how the first day, or the year 2000, is said in that form.
fn written(date: Day, form: Str) -> Text {
  (year, month, day) = (date.year, date.month, date.day)
  english = english_months.words().list()[month - 1]
  form
    .replace("<first>", english_day(day))
    .replace("<esimene>", estonian_ordinal(day, :nominative))
    .replace("<esimese>", estonian_ordinal(day, :genitive))
    .replace("<two thousand>", spell_english(year, :british))
    .replace("<twenty hundred>", in_pairs(year))
    .replace("<kaks tuhat>", spell_estonian(year, :nominative))
    .replace("<kahe tuhandenda>", estonian_ordinal(year, :genitive))
    .replace("<y>", "{year}")
    .replace("<m>", "{month}")
    .replace("<mm>", month.zero_pad(2))
    .replace("<d>", "{day}")
    .replace("<dd>", day.zero_pad(2))
    .replace("<dth>", english_day_figure(day))
    .replace("<Month>", english)
    .replace("<Mon>", english[..3])
    .replace("<nominative>", nominatives.words().list()[month - 1])
    .replace("<genitive>", genitives.words().list()[month - 1])
    .replace("<partitive>", partitives.words().list()[month - 1])
}

const sentences: List<(Text, Text)> = [
  ("_", "_"),
  ("Leping jõustub _.", "The contract takes effect on _."),
  ("Leping sõlmiti _ Tallinnas.", "On _, the contract was made in Tallinn."),
  ("Ostja (sündinud _) võib taganeda.", "The buyer (born _) may withdraw."),
  ("Ostja tasub _ 500 eurot.", "The buyer pays on _ 500 euros."),
  ("Ostja tasub _ 2000 eurot.", "The buyer pays on _ EUR 2,000."),
  ("Ostja tasub 185 000 eurot _.", "The buyer pays €185,000 on _."),
  ("Ostja tasub 185 000 € _.", "The buyer pays 185,000 EUR on _."),
  ("Valdus antakse üle _ kell 14.30.", "Possession passes on _ at 2:30 p.m."),
  ("Valdus antakse üle _ päeva lõpuks.", "Possession passes by the end of _."),
  ("Punkti 3.1 järgi _;\n10 päeva hiljem.", "Under clause 3.1, _;\n10 days later."),
]

data Setting { forms: Pair<u8>, sentence: u8, has_hard_spaces: Bool = false }

fn Setting.phrases(self, date: Day) -> Pair<Text> {
  Pair.of(language => {
    forms = if language == :english { english_forms } else { estonian_forms }
    text = written(date, forms[@forms.side(language) % forms.size])
    if @has_hard_spaces { text.replace(" ", "\u{a0}") } else { text }
  })
}

fn Setting.checked(self, phrases: Pair<Text>) -> Checked {
  filled_in(sentences[@sentence % sentences.size], phrases)
}

test "a date agrees with itself, however each side writes it" (drawn: Day, setting: Setting) {
  date = drawn.in_calendar()
  checked = setting.checked(setting.phrases(date))
  expect problems(checked) == []
  expect both_read_as(checked, written(date, "<d> <Month> <y>"))
}

test "another day, month or year underlines both dates, and nothing else" (
  drawn: Day,
  other: Day,
  setting: Setting,
  wrong: Language,
) {
  date = drawn.in_calendar()
  for changed in [
    date.next(),
    Day { ..date, month: other.month },
    Day { ..date, year: other.year },
  ] {
    if changed == date { continue }
    var phrases = setting.phrases(date)
    phrases.side(wrong) = setting.phrases(changed.in_calendar()).side(wrong)
    checked = setting.checked(phrases)
    expect problems(checked) == [:disagreement(:date)]
    expect warned_words(checked) == phrases
  }
}

test "the day after a month's last is underlined, though both sides have it" (
  year: Year,
  setting: Setting,
) {
  for month in [2, 4, 6, 9, 11] {
    first = Day { year, month, day: 1 }
    phrases = setting.phrases(Day { ..first, day: first.month_length() + 1 })
    checked = setting.checked(phrases)
    expect problems(checked) == [:flaw(:impossible_date)]
    expect warned_words(checked) == phrases
  }
}

test "a date with no year or no day agrees only with one that leaves out the same" (drawn: Day) {
  date = drawn.in_calendar()
  (estonian, english) = each(
    ("<d>. <genitive>l", "<dth> of <Month>"),
    ("<d>. <nominative>", "<Month> <d>"),
    ("<genitive>s <y>", "<Month> <y>"),
    ("<y>. aasta <genitive>s", "<Month> of <y>"),
  )
  var phrases = Pair { estonian: written(date, estonian), english: written(date, english) }
  expect problems(filled_in(sentences[1], phrases)) == []
  next_month = Day { ..date, month: date.month % 12 + 1 }.in_calendar()
  for other in [written(next_month, english), written(date, "<d> <Month> <y>")] {
    phrases.english = other
    expect warned_words(filled_in(sentences[1], phrases)) == phrases
  }
}

test "a date whose day is in words agrees with that date in figures" (
  drawn: Day,
  setting: Setting,
) {
  for day in 1..=drawn.month_length() {
    date = Day { ..drawn, day }
    english = english_day(day)
    nominative = estonian_ordinal(day, :nominative)
    genitive = estonian_ordinal(day, :genitive)
    for (language, form) in [
      (Language.english, "the {english} day of <Month> <y>"),
      (Language.english, "<Month> the {english}, <y>"),
      (Language.estonian, "{nominative} <nominative> <y>"),
      (Language.estonian, "<y>. aasta {genitive}l <genitive>l"),
    ] {
      var phrases = setting.phrases(date)
      phrases.side(language) = written(date, form)
      expect problems(setting.checked(phrases)) == []
    }
  }
}

test "a person who's named like a month isn't a date" (place: DayOfMonth, year: Year) {
  for name in ["Jaan Tamm", "Mai Kask", "August Õun", "Juuli Saar", "Mai-Liis Kuusk", "JAAN TAMM"] {
    names = Pair.of(_ => "{name}")
    expect problems(filled_in(("{place}. _", "{place}. _"), names)) == []
    expect problems(filled_in(("ostis {year}. a _", "_ bought it in {year}"), names)) == []
  }
}

test "a month is still one with a capital, or with a name after it" (day: DayOfMonth) {
  estonian = each("_. Mai 2027 Tallinn", "2027. a _. mai Tallinnas", "_. MAIL 2027 TALLINNAS")
  expect problems(filled_in((estonian, "_ May 2027"), Pair.of(_ => "{day}"))) == []
}

const forms_in_words: List<(Language, Text)> = [
  (:estonian, "<esimese>l <genitive>l <kahe tuhandenda>l aastal"),
  (:estonian, "<esimese>ks <genitive>ks <kahe tuhandenda>l aastal"),
  (:estonian, "<d>. <genitive>l <kahe tuhandenda>l aastal"),
  (:estonian, "<esimene> <nominative> <kaks tuhat>"),
  (:estonian, "<esimese>l <genitive>l aastal <kaks tuhat>"),
  (:estonian, "<kahe tuhandenda> aasta <esimese>l <genitive>l"),
  (:estonian, "<kahe tuhandenda> aasta <genitive>kuu <esimese>l päeval"),
  (:estonian, "<y>. aasta <genitive> kuu <esimese>ks kuupäevaks"),
  (:estonian, "<y>. a <genitive> <d>. päeval"),
  (:estonian, "<genitive>kuu <esimese>l päeval <kahe tuhandenda>l aastal"),
  (:estonian, "<esimese>l <genitive>kuu päeval <y>. aastal"),
  (:estonian, "<esimese>l <genitive>l, <kahe tuhandenda>l aastal"),
  (:estonian, "<kahe tuhandenda>l aastal <esimese>l <genitive>l"),
  (:english, "the year <two thousand>, on the <first> day of <Month>"),
  (:english, "the <first> of <Month> in <two thousand>"),
  (:english, "the <first> of <Month> <two thousand>"),
  (:english, "the <first> day of <Month> in the year <two thousand>"),
  (:english, "the <first> day of <Month>, in the year <y>"),
  (:english, "the <dth> of <Month> of the year <two thousand>"),
  (:english, "<d> <Month> <twenty hundred>"),
  (:english, "<Month> the <first>, <two thousand>"),
  (:english, "<Month> <first>, <twenty hundred>"),
]

test "a date means the same day in words as in figures" (drawn: Day, setting: Setting) {
  date = drawn.in_calendar()
  for (language, form) in forms_in_words {
    var phrases = setting.phrases(date)
    phrases.side(language) = written(date, form)
    checked = setting.checked(phrases)
    expect problems(checked) == [] and both_read_as(checked, written(date, "<d> <Month> <y>"))

    phrases.side(language) = written(date.next(), form)
    expect problems(setting.checked(phrases)) == [:disagreement(:date)]
  }
}

test "every year means the same in words as in figures" {
  for year in 1800..=2999 {
    date = Day { year, month: 1, day: 8 }
    for forms in [
      ("8. jaanuaril <kahe tuhandenda>l aastal", "8 January <two thousand>"),
      ("8. jaanuar <kaks tuhat>", "8 January <twenty hundred>"),
    ] {
      phrases = Pair { estonian: written(date, forms.0), english: written(date, forms.1) }
      expect both_read_as(filled_in(sentences[0], phrases), "8 January {year}")
    }
  }
}

test "a day and a month in words are a date with no year" (drawn: Day, pick: u8) {
  date = drawn.in_calendar()
  sentence = [
    ("Leping jõustub _.", "The contract takes effect on _."),
    ("Valdus antakse üle _ kell 14.30.", "Possession passes on _ at 2:30 p.m."),
    ("Ostja tasub _ kaks tuhat eurot.", "On _, two thousand euros is paid."),
    ("Ostja tasub _ kaks tuhat (2000) eurot.", "On _, two thousand (2000) euros is paid."),
  ][pick % 4]
  for estonian in [
    "<esimene> <nominative>", "<esimese>l <genitive>l", "<esimese>st <genitive>st",
    "<esimese> <genitive>ni", "<genitive>kuu <esimese>l päeval", "<esimese>l <genitive> päeval",
  ] {
    for english in ["the <first> of <Month>", "the <first> <Month>", "<Month> the <first>"] {
      phrases = Pair { estonian: written(date, estonian), english: written(date, english) }
      checked = filled_in(sentence, phrases)
      expect problems(checked) == [] and both_read_as(checked, written(date, "<d> <Month>"))
    }
  }
}

test "a month alone isn't read, though an ordinal beside it counts something else" (date: Day) {
  for (estonian, english) in [
    ("<genitive>s", "in <Month>"),
    ("<esimene> <genitive>s tehtav makse", "the <first> <Month> payment"),
    ("<esimese>l <genitive> nädalal", "in the <first> week of <Month>"),
    ("<genitive>s <esimese>l päeval pärast teadet", "in <Month> the <first> instalment is due"),
    ("üks kolmandik <genitive> üürist", "one third, a fifth or one-tenth of <Month> rent"),
    ("üks viiendik <genitive> üürist", "a fifth of <Month>'s rent"),
    ("ühes <genitive> üüriga", "in <Month> <first> parties may object"),
  ] {
    phrases = Pair { estonian: written(date, estonian), english: written(date, english) }
    expect filled_in(sentences[0], phrases).mentions == Pair { estonian: [], english: [] }
  }
}

// The phrase has `date` in figures, which is what's compared, and `said` in words.
fn expect_words_checked(setting: Setting, date: Day, said: Day, language: Language, phrase: Str) {
  var phrases = setting.phrases(date)
  phrases.side(language) = phrase
  checked = setting.checked(phrases)
  expect both_read_as(checked, written(date, "<d> <Month> <y>"))
  if said == date {
    expect problems(checked) == []
  } else {
    expect problems(checked) is [:flaw(:words_differ(_))]
    expect warned_words(checked).side(language) != ""
    expect warned_words(checked).side(language.other()) == ""
  }
}

test "a date in words has to be the date in figures beside it, whichever is in the bracket" (
  drawn: Day,
  other: Day,
  setting: Setting,
  pick: u8,
) {
  date = drawn.in_calendar()
  (language, form) = forms_in_words[pick % forms_in_words.size]
  for said in [
    date,
    date.next(),
    Day { ..date, month: other.month }.in_calendar(),
    Day { ..date, year: other.year }.in_calendar(),
  ] {
    (words, figures) = (written(said, form), written(date, "<dd>.<mm>.<y>"))
    for phrase in ["{words} ({figures})", "{figures} ({words})"] {
      expect_words_checked(setting, date, said, language, phrase)
    }
  }
}

test "a day or a year that's said twice has to be the same both times" (
  drawn: Day,
  other: Day,
  setting: Setting,
) {
  date = drawn.in_calendar()
  for (language, form) in [
    (Language.estonian, "[d]. (<esimese>l) [genitive]l [y]. (<kahe tuhandenda>l) aastal"),
    (Language.estonian, "<esimese>l ([d].) [genitive]l <kahe tuhandenda>l aastal ([y])"),
    (Language.english, "the [dth] (<first>) day of [Month] [y] (<two thousand>)"),
    (Language.english, "[Month] the <first> ([dth]), <twenty hundred> ([y])"),
  ] {
    for said in [date, Day { ..date, day: other.day }, Day { ..date, year: other.year }] {
      phrase = written(date, written(said, form).replace("[", "<").replace("]", ">"))
      expect_words_checked(setting, date, said, language, phrase)
    }
  }
}

test "any two ways of writing a date are one date, if the second is alone in a bracket" (
  drawn: Day,
  first: Setting,
  second: Setting,
) {
  date = drawn.in_calendar()
  for inside in [date, date.next()] {
    phrases = Pair.of(
      language => "{first.phrases(date).side(language)} ({second.phrases(inside).side(language)})"
    )
    checked = filled_in(sentences[1], phrases)
    for language in Language.all {
      expect checked.mentions.side(language).map(mention => mention.flaw is none)
        == [inside == date]
    }
  }
}

test "a bracket may add what its date leaves out, and one that says more is read by itself" {
  (estonian, english) = each(
    ("8. jaanuaril (08.01.2027)", "8 January 2027"),
    ("08.01.2027. a (8. jaanuaril 2027. a.)", "08.01.2027 (on the eighth of January)"),
    ("08.01.2027 (hiljemalt 09.01.2027)", "8 January 2027 (9 January 2027 at the latest)"),
    ("01.05.2027 (esimene)", "1 May 2027 (first)"),
  )
  expect problems(reviewed(estonian, english)) == []
}

test "a date with hyphens or spaces doesn't agree with its day and month swapped" {
  expect underlined(reviewed("01-03-2027", "03-01-2027")) == ["01-03-2027 / 03-01-2027"]
  expect underlined(reviewed("01. 03. 2027", "03. 01. 2027")) == ["01. 03. 2027 / 03. 01. 2027"]
}

test "a day in words is part of its date" {
  expect underlined(reviewed("kaheksandal jaanuaril 2027", "the ninth of January 2027"))
    == ["kaheksandal jaanuaril 2027 / ninth of January 2027"]
}

test "a date that's all in words is compared" {
  estonian = "kaheksandal jaanuaril kahe tuhande kahekümne seitsmendal aastal"
  expect underlined(reviewed(estonian, "on the ninth of January two thousand and twenty-seven"))
    == ["{estonian.trim_suffix(" aastal")} / ninth of January two thousand and twenty-seven"]
  expect underlined(reviewed(estonian, "on 8 January 2027")) == []
  expect underlined(reviewed("esimesel märtsil", "on the second of April"))
    == ["esimesel märtsil / second of April"]
  expect underlined(reviewed("esimesel märtsil", "on 1 March")) == []
}

test "a year in words is compared when it comes first, or after a comma" {
  expect underlined(
    reviewed(
      "kahe tuhande kahekümne seitsmendal aastal kaheksandal jaanuaril",
      "in the year two thousand and twenty-eight, on the eighth day of January",
    )
  ) != []
  expect underlined(
    reviewed(
      "kaheksandal jaanuaril, kahe tuhande kahekümne seitsmendal aastal",
      "on the eighth of January in two thousand and twenty-eight",
    )
  ) != []
}

test "a date and its bracket count as one" {
  estonian = each(
    "kahe tuhande kahekümne seitsmenda aasta jaanuarikuu kaheksandal päeval (08.01.2027)",
    "8. jaanuaril 2027 (08.01.2027)",
  )
  expect underlined(reviewed(estonian, "on 8 January 2027")) == []
}

test "a date that contradicts its bracket is warned of, though both sides do" {
  (estonian, english) =
    ("üheksandal jaanuaril 2027 (08.01.2027)", "ninth of January 2027 (08.01.2027)")
  expect underlined(reviewed(estonian, "on the {english}")) == ["{estonian} / {english}"]
}

test "a share of a month's rent isn't a date, and a name doesn't hide one" {
  expect underlined(reviewed("üks kolmandik märtsi üürist", "one third of March rent")) == []
  expect underlined(reviewed("esimesel märtsil tasub Oliver", "on March first Oliver pays")) == []
}
