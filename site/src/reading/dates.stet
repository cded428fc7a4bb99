// Reads a date, in figures or in words or both.
import time
import ../deed/language { Language }
import ./brackets { Bracket, is_in_words, read_bracket }
import ./dashes { is_short_dash }
import ./date_patterns { Pattern, patterns }
import ./estonian { is_case_of, is_day_noun, ordinal_agrees }
import ./figures { number_within }
import ./meaning { Flaw, Reading, TypedDate }
import ./months { Month, month_named }
import ./number_words { is_number_word, read_ordinal, read_whole, read_year_words }
import ./quantities { read_quantity, unit_of_figure }
import ./said_twice { Twice }
import ./tokens { Found, Span, Token, has_capital_at, is_figure_at, word_at }

// One statement of a date. Its day or its year may be said twice, as in "8th (eighth) of May", and
// otherwise its figures and its words are the same.
type StatedDate { said: Twice<TypedDate>, asides: List<Span> = [] }

pub fn read_date(tokens: [Token], language: Language) -> Reading? {
  var found = try read_stated_date(tokens, language)
  rest = tokens[found.size..]
  if read_date_bracket(rest, language, inside => read_stated_date(inside, language))
      is some(second) {
    found = date_said_twice(tokens, found, second)
  }

  StatedDate { said, asides } = found.value
  reading = said.reading(found.size, asides, date => :date(date))
  Reading { ..reading, flaw: reading.flaw else calendar_flaw(said.figures) }
}

// 2000 was a leap year, so 29 February is allowed when no year is given.
fn calendar_flaw(date: TypedDate) -> Flaw? {
  real = time.Date.of(date.year else 2000, date.month, date.day else 1)
  if real is none { Flaw.impossible_date } else { none }
}

fn read_stated_date(tokens: [Token], language: Language) -> Found<StatedDate>? {
  read_date_figure(word_at(tokens, 0)) else read_by_patterns(tokens, language)
}

// Most dates mix figures with words, so the statement with fewer words counts as the figures.
// Either may leave out a day or a year that the other gives.
fn date_said_twice(
  tokens: [Token],
  take first: Found<StatedDate>,
  second: Bracket<StatedDate>,
) -> Found<StatedDate> {
  size = first.size + second.size
  is_first_wordier = word_count(tokens[..first.size]) > word_count(tokens[first.size..size])
  Twice { figures: brief, words: wordy } =
    Twice.of(first.value.said, second.value.said, is_first_wordier)
  date = completed(brief.figures, wordy.figures)

  // The two may contradict each other, or either may contradict itself.
  contradiction =
    [wordy.figures, brief.words, wordy.words].first_where(other => completed(other, date) != date)
  said = Twice { figures: date, words: contradiction else date }
  asides = first.value.asides + second.value.asides + second.asides()
  Found { value: StatedDate { said, asides }, size }
}

fn word_count(tokens: [Token]) -> Int { tokens.count(token => token.kind == :word) }

fn completed(date: TypedDate, other: TypedDate) -> TypedDate {
  TypedDate { ..date, year: date.year else other.year, day: date.day else other.day }
}

// The bracket that says a date again, or a part of one. With a remark, a date in figures is
// likelier to be another date, as in "1 May (2 May, at the latest)".
fn read_date_bracket<T: Copy>(
  tokens: [Token],
  language: Language,
  read: fn([Token]) -> Found<T>?,
) -> Bracket<T>? {
  open = tail_size(tokens, language)
  bracket = try read_bracket(tokens[open..], language, inside => {
    var at = 0
    while word_at(inside, at) is "on" | "the" | "this" { at += 1 }
    found = try read(inside[at..])
    at += found.size
    Found { ..found, size: at + tail_size(inside[at..], language) }
  })

  if bracket.remark is not none
      and bracket.lead_in is none
      and not is_in_words(tokens[open..], language) {
    return none
  }

  Bracket { ..bracket, size: open + bracket.size }
}

// What grammar puts after a day or a year, as in "8th" or "2027. aastal".
fn tail_size(tokens: [Token], language: Language) -> Size {
  tokens.find_where(token => match language {
    :estonian => token.lower is not "." | "a"
      and not is_case_of(token.lower, "aasta")
      and not is_day_noun(token.lower)
    :english => token.lower is not "st" | "nd" | "rd" | "th"
  }) else tokens.size
}

// Unless the year does, the day comes first in both languages, as it does in British English.
fn read_date_figure(figure: Str) -> Found<StatedDate>? {
  mark: Ascii = if figure.has('/') { '/' } else { '.' }
  [first, month, last] = figure.split(mark).list() else return none
  (day, year) = if first.size == 4 { (last, first) } else { (first, last) }
  if day.size > 2 or month.size > 2 or year.size != 4 { return none }
  date = TypedDate { year: try year.to_int(), month: try month.to_int(), day: try day.to_int() }

  // "2014/17/1" is the number of a document.
  if first.size == 4 and (number_within(year, 1800, 2999) is none or date.month > 12) {
    return none
  }

  Found { value: StatedDate { said: Twice { figures: date, words: date } }, size: 1 }
}

fn read_by_patterns(tokens: [Token], language: Language) -> Found<StatedDate>? {
  first = try tokens.first()
  can_begin = first.kind == :figure
    or first.lower == "year"
    or month_named(tokens, language) is not none
    or is_number_word(first.lower, language)
  if not can_begin { return none }
  for pattern in patterns.side(language) {
    if read_pattern(tokens, pattern, language) is some(found) { return found }
  }

  none
}

fn read_pattern(tokens: [Token], pattern: Pattern, language: Language) -> Found<StatedDate>? {
  var figures = TypedDate {}, words = TypedDate {}, asides = List<Span>(), at = 0, last = 0
  for step in pattern.steps {
    word = word_at(tokens, at)
    var size = 1
    match step {
      :word(choices, is_optional) => if not choices.has(word) {
        if is_optional { continue }
        return none
      }
      :slot(:day | :year) if not pattern.names_month and not is_figure_at(tokens, at) => return none
      :slot(:spelled_day | :spelled_year) if is_figure_at(tokens, at) => return none
      :slot(:day | :spelled_day) => {
        day = with_bracket(tokens[at..], try read_day(tokens[at..], language), language)
        (figures.day, words.day, size) = (day.said.figures, day.said.words, day.size)
        asides.extend(day.asides)
      }
      :slot(:year | :spelled_year) => {
        year = with_bracket(tokens[at..], try read_year(tokens[at..], language), language)
        (figures.year, words.year, size) = (year.said.figures, year.said.words, year.size)
        asides.extend(year.asides)
      }
      :slot(:month_number) => figures.month = try number_within(word, 0, 39)
      :slot(:real_month_number) => figures.month = try number_within(word, 1, 12)
      :slot(:genitive_month) if not word.ends_with("i") and not word.ends_with("kuu") => return none
      :slot(:month | :genitive_month) =>
        figures.month = Int(try month_named(tokens[at..], language)) + 1
      :slot(:day_noun) => if not is_day_noun(word) { return none }
      :slot(:dash) => if not is_short_dash(word) { return none }
      :slot(:counts_nothing_else) => {
        if counts_something_else(tokens, at, language) { return none }
        continue
      }
    }

    if step is not :slot(:day_noun) { last = at }
    at += size
  }

  // The last figure of "1. märtsiks 2000 eurot" isn't a year, nor that of "mai 10 päeva" a day.
  is_counted = unit_of_figure(tokens[last..], language) is some(unit)
    and (unit.is_currency or not pattern.ends_with_year)
  if is_counted and (pattern.names_month or pattern.ends_with_year) { return none }
  words.month = figures.month
  Found { value: StatedDate { said: Twice { figures, words }, asides }, size: at }
}

// A day or a year. Unless it's written both ways, its two values are the same.
type Part { said: Twice<Int>, size: Size, asides: List<Span> = [] }

// Takes in a bracket that says a part again, as in "8th (eighth)".
fn with_bracket(tokens: [Token], first: Found<Int>, language: Language) -> Part {
  alone = Part { said: Twice { figures: first.value, words: first.value }, size: first.size }
  is_figure = is_figure_at(tokens, 0)
  second = read_date_bracket(tokens[first.size..], language, inside => if is_figure {
    read_ordinal(inside, language)
      else read_year_words(inside, language)
      else read_whole(inside, language)
  } else {
    Found { value: try word_at(inside, 0).to_int(), size: 1 }
  }) else return alone

  // The bracket of "1 May 2027 (first)" isn't a year.
  if (first.value < 100) != (second.value < 100) { return alone }
  said = Twice.of(first.value, second.value, not is_figure)
  Part { said, size: first.size + second.size, asides: second.asides() }
}

fn read_day(tokens: [Token], language: Language) -> Found<Int>? {
  if is_figure_at(tokens, 0) {
    return Found { value: try number_within(tokens[0].text, 0, 39), size: 1 }
  }

  day = try read_ordinal(tokens, language)
  if day.value < 100 { day } else { none }
}

fn read_year(tokens: [Token], language: Language) -> Found<Int>? {
  if is_figure_at(tokens, 0) {
    return Found { value: try number_within(tokens[0].text, 1800, 2999), size: 1 }
  }

  year = try read_year_words(tokens, language)

  // The words of "1 March two thousand euros" are a sum.
  is_sum = read_quantity(tokens, language)?.meaning is some(:quantity(sum))
    and sum.unit is some(unit)
    and unit.is_currency
  if 1800 <= year.value <= 2999 and not is_sum { year } else { none }
}

// These can follow a date, and can't be what an ordinal counts.
const words_after_a_date: List<Text> = [
  "a", "and", "at", "by", "each", "every", "for", "from", "in", "is", "or", "shall", "the", "to",
  "until",
]

// Whether the first `size` tokens are an ordinal in words and a month that only happen to meet, as
// in "esimene märtsis tehtav makse" or "in March the first instalment".
fn counts_something_else(tokens: [Token], size: Size, language: Language) -> Bool {
  if tokens[..size].any(token => token.kind == :figure) { return false }
  if language == :estonian {
    return not ordinal_agrees(tokens[size - 2].lower, tokens[size - 1].lower)
  }

  next = tokens.get(size) else return false
  is_yearly = next.lower == "of" and word_at(tokens, size + 1) is "each" | "every"

  // "March first Oliver pays" has no "the", so it isn't the first Oliver.
  is_name = has_capital_at(tokens, size)
    and not has_capital_at(tokens, size - 1)
    and word_at(tokens, 1) != "the"
  next.kind == :word and not words_after_a_date.has(next.lower) and not is_yearly and not is_name
}

pub fn describe_date(date: TypedDate) -> Text {
  month = if Month.all.get(date.month - 1) is some(known) {
    "{known.english}"
  } else {
    "of month {date.month},"
  }

  day = date.day.map(number => "{number} ") else ""
  year = date.year.map(number => " {number}") else ""
  "{day}{month}{year}"
}
