// Ordinals outside dates and shares, such as "the 10th working day" and "the 3rd (third) floor".
import ../deed/language { Language, Pair }
import ../reading/spelling { DayOfMonth, english_day, english_day_figure, estonian_ordinal }
import ./verdicts { both_read_as, filled_in, problems, reviewed, warned_words }

test "a numbered day differs from one of another kind, or with another number" {
  (estonian, english) = each(
    ("10. tööpäeval", "on the 10th calendar day"),
    ("10. pangapäeval", "on the 10th working day"),
    ("kümnendal tööpäeval", "on the twentieth working day"),
    ("10. tööpäeval", "within 10 working days"),
  )
  expect problems(reviewed(estonian, english)) == [:disagreement(:amount)]
}

test "an ordinal has to agree with its bracket" {
  (estonian, english) = each(
    ("iga kuu 10. kuupäevaks", "by the 10th (fifteenth) day of each month"),
    ("iga kuu 10. (viieteistkümnendaks) kuupäevaks", "by the 10th day of each month"),
  )
  expect problems(reviewed(estonian, english)) is [:flaw(:words_differ(_))]
}

test "sound ordinals get no warning" {
  (estonian, english) = each(
    ("10. tööpäeval", "on the tenth working day"),
    ("10. (kümnendal) tööpäeval", "on the 10th (tenth) business day"),
    ("iga kuu 10. kuupäevaks", "by the 10th day of each month"),
    ("iga kuu 10. kuupäevaks", "by the 10th of each month"),
    ("2027. aastal", "in 2027"),
    ("3. korrusel", "on the 3rd floor"),
  )
  expect problems(reviewed(estonian, english)) == []
}

// The Estonian nouns are in the genitive.
table Kind | estonian: Str                   | english: Str {
  plain    | "päeva|kuupäeva|kalendripäeva|" | "day|calendar day|"
  working  | "tööpäeva|Tööpäeva"             | "working day|business day|Business Day"
  banking  | "pangapäeva"                    | "banking day"
}

// F is the figure, W the words and D the day's noun.
const forms: List<Text> = [
  "F D",
  "W D",
  "F (W) D",
  "W (F) D",
  "F D (W)",
  "F D (W D)",
  "W D (F)",
  "F (in words: W, or so) D",
]

const sentences: List<(Text, Text)> = [
  ("_", "_"),
  ("Üür tasutakse iga kuu _.", "The rent is paid by the _ of each month."),
  ("Ostja tasub _ 500 eurot.", "On the _, the buyer pays EUR 500."),
  (
    "Ostja tasub 500 eurot hiljemalt _ (edaspidi tähtaeg).",
    "EUR 500 is due on the _ (the deadline).",
  ),
]

data Style { form: u8, noun: u8, case: u8 }

fn Style.form_for(self, kind: Kind) -> Text {
  form = forms[@form % forms.size]

  // The plain tenth is only read beside its figure.
  if kind == :plain and not form.has('F') { forms[0] } else { form }
}

fn written(
  number: DayOfMonth,
  said: DayOfMonth,
  kind: Kind,
  language: Language,
  style: Style,
) -> Text {
  nouns = (if language == :english { kind.english } else { kind.estonian }).split('|').list()
  noun = nouns[style.noun % nouns.size]
  ending = ["l", "ks", "st", ""][style.case % 4]
  (figure, words, day): (Text, Text, Text) = match (language, ending) {
    (:english, _) => (english_day_figure(number), english_day(said), noun)
    (:estonian, "") =>
      ("{number}.", estonian_ordinal(said, :nominative), noun.trim_suffix("a").lower_ascii())
    else => (
      [".", "-nda{ending}", "nda{ending}"].map(mark => "{number}{mark}")[style.case / 4 % 3],
      estonian_ordinal(said, :genitive) + ending,
      if noun.is_empty() { "" } else { noun + ending },
    )
  }

  style.form_for(kind)
    .replace("D", "<d>")
    .replace("W", words)
    .replace("F", figure)
    .replace("<d>", day)
}

test "two numbered days agree just when their numbers and their kinds do" (
  numbers: (DayOfMonth, DayOfMonth),
  kind: Kind,
  styles: Pair<Style>,
  sentence: u8,
) {
  for number in [numbers.0, numbers.1] {
    for other in Kind.all {
      checked = filled_in(sentences[sentence % sentences.size], Pair {
        estonian: written(numbers.0, numbers.0, kind, :estonian, styles.estonian),
        english: written(number, number, other, :english, styles.english),
      })

      is_same = number == numbers.0 and other == kind
      expect problems(checked) == if is_same { [] } else { [:disagreement(:amount)] }
    }
  }
}

test "an ordinal whose words say another is warned of on that side alone" (
  number: DayOfMonth,
  kind: Kind,
  styles: Pair<Style>,
  wrong: Language,
  sentence: u8,
) {
  style = Style { ..styles.side(wrong), form: 2 + styles.side(wrong).form % 6 }
  var phrases = Pair.of(language => written(number, number, kind, language, styles.side(language)))
  phrases.side(wrong) = written(number, number % 31 + 1, kind, wrong, style)
  checked = filled_in(sentences[sentence % sentences.size], phrases)
  expect problems(checked) is [:flaw(:words_differ(_))]
  expect warned_words(checked).side(wrong.other()) == ""
}

test "a month beside a numbered working day makes no date of it" (day: DayOfMonth) {
  estonian = each("märtsi _l tööpäeval", "_l märtsi tööpäeval", "_l märtsi kuu tööpäeval")
  checked = filled_in((estonian, "on the _ working day of March"), Pair {
    estonian: estonian_ordinal(day, :genitive),
    english: english_day(day),
  })

  expect problems(checked) == [] and both_read_as(checked, "working day no. {day}")
  expect checked.mentions.estonian.size == 1
}

test "a bracket may contradict the day's kind, or leave out the ordinal's ending" {
  (estonian, english) = each(
    ("10. tööpäeval", "the 10th working day (tenth banking day)"),
    ("10. tööpäeval (kümnendal kuupäeval)", "the 10th working day"),
    ("10. tööpäeval", "the 10th (fifteen) working day"),
    ("10. kuupäeval", "the fifteenth (10) day"),
    ("1 000. päeval", "the 1,000th (two thousandth) day"),
    ("2027. (kahe tuhande kahekümne kaheksandal) aastal", "in 2027"),
  )
  expect problems(reviewed(estonian, english)) is [:flaw(:words_differ(_))]
}

test "a bracket that doesn't say the ordinal again hides neither the day's kind nor its own figures" {
  expect problems(reviewed("10. (või 12.) tööpäeval", "the 10th working day (or the 12th)")) == []
  expect problems(reviewed("10. (kümnedal) tööpäeval", "the 10th day")) == [:disagreement(:amount)]
}

test "a plain ordinal in words isn't read alone, and a count or a full stop makes no ordinal" {
  (estonian, english) = each(
    ("kümnendal päeval teine pool", "on the twentieth day the first party"),
    ("jaanuari esimestel tööpäevadel", "on the first working days of January"),
    ("viies tööpäevas", "in five working days"),
    ("Vt lisa 3. Tööpäeval on büroo avatud.", "See Annex 3. On a working day the office is open."),
    ("Kehtib aastani 2027. Tööpäevaks loetakse", "It lasts until 2027. Working day means"),
    ("1. Tööpäev on päev", "1. Working day means a day"),
    ("esimene makse (2)", "the first (2) payment"),
  )
  expect problems(reviewed(estonian, english)) == []
}
