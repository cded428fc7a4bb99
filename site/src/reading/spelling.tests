// Spells numbers out for tests, from word lists that the readers have no part in.

// This is as far as the largest word, "billion" or "miljard", reaches.
pub type Spellable = Int where 0 <= it <= 999_999_999_999

pub type Group = Int where 0 <= it <= 999

// Drawing a number three digits at a time gives long ones, and ones with a group of zeros.
pub type Groups = List<Group> where it.size <= 4

pub fn joined(groups: Groups) -> Spellable {
  var number = 0
  for group in groups { number = number * 1000 + group }
  number
}

pub table EnglishStyle | hyphen: Str | and_word: Str | comma: Str {
  british              | "-"         | " and "       | " "
  with_commas          | "-"         | " and "       | ", "
  american             | "-"         | " "           | " "
  bare                 | " "         | " "           | " "
}

fn nth_word(words: Str, at: Int) -> Text { words.words().list()[at] }

pub fn spell_english(number: Spellable, style: EnglishStyle) -> Text {
  for (scale, word) in [
    (1_000_000_000, "billion"),
    (1_000_000, "million"),
    (1000, "thousand"),
    (100, "hundred"),
  ] {
    if number < scale { continue }
    (start, rest) = ("{spell_english(number / scale, style)} {word}", number % scale)
    if rest == 0 { return start }
    return "{start}{if rest < 100 { style.and_word } else { style.comma }}{spell_english(rest, style)}"
  }

  ones = nth_word("zero one two three four five six seven eight nine", number % 10)
  if number < 10 { return ones }
  teens = "ten eleven twelve thirteen fourteen fifteen sixteen seventeen eighteen nineteen"
  if number < 20 { return nth_word(teens, number - 10) }
  tens = nth_word("twenty thirty forty fifty sixty seventy eighty ninety", number / 10 - 2)
  if number % 10 == 0 { tens } else { "{tens}{style.hyphen}{ones}" }
}

// "miljon" ends with `single` after one, and with `counted` after any other number.
pub table Case | ones: Str | ten: Str | teen: Str | tens: Str | hundred: Str | thousand: Str
    | single: Str | counted: Str {
  nominative | "null üks kaks kolm neli viis kuus seitse kaheksa üheksa"     | "kümme" | "teist"      | "kümmend" | "sada" | "tuhat"   | ""  | "it"
  genitive   | "nulli ühe kahe kolme nelja viie kuue seitsme kaheksa üheksa" | "kümne" | "teistkümne" | "kümne"   | "saja" | "tuhande" | "i" | "i"
}

pub fn spell_estonian(number: Spellable, case: Case) -> Text {
  (start, rest): (Text, Int) = match number {
    0..=9 => (nth_word(case.ones, number), 0)
    10 => (case.ten, 0)
    11..=19 => ("{nth_word(case.ones, number - 10)}{case.teen}", 0)
    20..=99 => ("{nth_word(case.ones, number / 10)}{case.tens}", number % 10)
    100..=999 => ("{nth_word(case.ones, number / 100)}{case.hundred}", number % 100)
    1000..=999_999 => ("{spell_estonian(number / 1000, case)} {case.thousand}", number % 1000)
    1_000_000..=999_999_999 => (so_many(number / 1_000_000, "miljon", case), number % 1_000_000)
    else => (so_many(number / 1_000_000_000, "miljard", case), number % 1_000_000_000)
  }

  if rest == 0 { start } else { "{start} {spell_estonian(rest, case)}" }
}

fn so_many(count: Spellable, noun: Str, case: Case) -> Text {
  "{spell_estonian(count, case)} {noun}{if count == 1 { case.single } else { case.counted }}"
}

// A share's denominator goes up to 100, and no other English ordinal is spelled.
pub type Place = Int where 1 <= it <= 100

pub type DayOfMonth = Int where 1 <= it <= 31

pub fn english_ordinal(place: Place) -> Text {
  small = "first second third fourth fifth sixth seventh eighth ninth tenth eleventh twelfth thirteenth fourteenth fifteenth sixteenth seventeenth eighteenth nineteenth"
  if place < 20 { return nth_word(small, place - 1) }
  tens = "twentieth thirtieth fortieth fiftieth sixtieth seventieth eightieth ninetieth hundredth"
  if place % 10 == 0 { return nth_word(tens, place / 10 - 2) }
  "{spell_english(place - place % 10, :british)}-{nth_word(small, place % 10 - 1)}"
}

// The 31st goes without its hyphen, so that both spellings are tried.
pub fn english_day(day: DayOfMonth) -> Text {
  if day == 31 { "thirty first" } else { english_ordinal(day) }
}

pub fn english_day_figure(day: DayOfMonth) -> Text {
  match day {
    1 | 21 | 31 => "{day}st"
    2 | 22 => "{day}nd"
    3 | 23 => "{day}rd"
    else => "{day}th"
  }
}

table small_ordinals(case: Case) -> Str {
  :nominative => "esimene teine kolmas neljas viies kuues seitsmes kaheksas üheksas kümnes üheteistkümnes kaheteistkümnes kolmeteistkümnes neljateistkümnes viieteistkümnes kuueteistkümnes seitsmeteistkümnes kaheksateistkümnes üheksateistkümnes"
  :genitive   => "esimese teise kolmanda neljanda viienda kuuenda seitsmenda kaheksanda üheksanda kümnenda üheteistkümnenda kaheteistkümnenda kolmeteistkümnenda neljateistkümnenda viieteistkümnenda kuueteistkümnenda seitsmeteistkümnenda kaheksateistkümnenda üheksateistkümnenda"
}

// Only the last word is an ordinal, as in "kahe tuhande kahekümne seitsmes".
pub fn estonian_ordinal(number: Spellable, case: Case) -> Text {
  if number < 20 { return nth_word(small_ordinals(case), number - 1) }
  last = if number % 100 < 20 { number % 100 } else { number % 10 }
  start = spell_estonian(number - last, :genitive)
  if last > 0 { return "{start} {estonian_ordinal(last, case)}" }
  if case == :nominative { "{start}s" } else { "{start}nda" }
}
