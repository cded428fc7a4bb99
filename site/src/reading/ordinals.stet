// Reads an ordinal that counts working or banking days, or that's said twice, as "10th (tenth)" is.
// Any other ordinal is only its figure.
import ../deed/language { Language }
import ./amount { Amount, digits_in }
import ./brackets { bracket_size, read_bracket, span_of }
import ./codes { is_ending, is_section_word }
import ./estonian { is_case_of, is_day_noun }
import ./figures { read_figure }
import ./meaning { Meaning, Quantity, Reading }
import ./months { month_named }
import ./number_words { read_ordinal, read_whole, word_values }
import ./said_twice { Twice }
import ./tokens { Found, Token, has_capital_at, is_attached_at, is_figure_at, word_at }
import ./units { Unit, read_unit }

// One statement of an ordinal, with the kind of day that it names.
type Ordinal { number: Int, day: Unit? }

fn Ordinal.counts_special_days(self) -> Bool { @day is some(:working_day | :banking_day) }

// The 10th calendar day is the plain 10th, which is compared as the number 10.
fn Ordinal.meaning(self) -> Meaning {
  if @day is some(kind) and kind != :day { return :numbered_day(@number, kind) }
  :quantity(Quantity { amount: Amount(digits_in("{@number}"), []) })
}

pub fn read_numbered(tokens: [Token], word_before: Str, language: Language) -> Reading? {
  is_spelled = not is_figure_at(tokens, 0)
  first = try if is_spelled {
    read_ordinal_words(tokens, language)
  } else {
    read_ordinal_figure(tokens, language)
  }

  if not is_spelled and ends_a_sentence(tokens, word_before, language) { return none }

  // The day may be named after the bracket, whatever that holds.
  rest = tokens[first.size..]
  bracket = rest[..(bracket_size(rest) else 0)]
  after = if first.value.day is none {
    read_kind_of_day(rest[bracket.size..], language)
  } else {
    none
  }

  outside = Ordinal { ..first.value, day: first.value.day else after?.value }
  size = first.size + bracket.size + (after?.size else 0)
  second = read_bracket(
    bracket,
    language,
    inside => read_again(inside, outside, is_spelled, language),
  ) else {
    if not outside.counts_special_days() { return none }
    if after is none {
      return Reading { meaning: outside.meaning(), size: first.size }
    }

    return Reading { meaning: outside.meaning(), size, asides: [try span_of(bracket)] }
  }

  said = ordinal_said_twice(outside, second.value, is_spelled)
  said.reading(size, second.asides(), ordinal => ordinal.meaning())
}

// Either statement may leave the kind of day to the other.
fn ordinal_said_twice(first: Ordinal, second: Ordinal, is_first_in_words: Bool) -> Twice<Ordinal> {
  Twice.of(
    Ordinal { ..first, day: first.day else second.day },
    Ordinal { ..second, day: second.day else first.day },
    is_first_in_words,
  )
}

// Reads the bracket's statement, which is in figures if the first is in words, and the other way
// round. It needn't be marked as an ordinal, as those of "10th (ten)" and "tenth (10) day" aren't.
fn read_again(
  tokens: [Token],
  first: Ordinal,
  is_spelled: Bool,
  language: Language,
) -> Found<Ordinal>? {
  article = if word_at(tokens, 0) == "the" { 1 } else { 0 }
  rest = tokens[article..]
  marked = if is_spelled {
    read_ordinal_figure(rest, language)
  } else {
    read_ordinal_words(rest, language)
  }

  if marked is some(found) { return Found { ..found, size: article + found.size } }
  bare = if is_spelled {
    Found { value: try figure_of(tokens, language), size: 1 }
  } else {
    try read_whole(tokens, language)
  }

  // The bracket of "the first (2)" or "the first day (2027)" says something else.
  if is_spelled and (first.day is none or bare.value >= 1000) { return none }
  Found { value: Ordinal { number: bare.value, day: none }, size: bare.size }
}

fn figure_of(tokens: [Token], language: Language) -> Int? {
  if not is_figure_at(tokens, 0) { return none }
  figure = try read_figure(tokens[0].text, language)
  if figure.fraction.is_empty() { figure.text().replace(" ", "").to_int() } else { none }
}

// Reads "10th", "10.", "10ndal" or "10-ndal".
fn read_ordinal_figure(tokens: [Token], language: Language) -> Found<Ordinal>? {
  number = try figure_of(tokens, language)
  at = if word_at(tokens, 1) == "-" { 2 } else { 1 }
  mark = word_at(tokens, at)
  is_mark = mark == "." or is_ending(mark) or is_case_of(mark, "da") or is_case_of(mark, "se")
  if not is_mark or not is_attached_at(tokens, at) { return none }
  with_day(number, at + 1, tokens, language)
}

fn read_ordinal_words(tokens: [Token], language: Language) -> Found<Ordinal>? {
  ordinal = try read_ordinal(tokens, language)
  found = with_day(ordinal.value, ordinal.size, tokens, language)

  // "viies tööpäevas" is "in five working days", and "the first working days" aren't one day.
  noun = tokens[found.size - 1].lower
  is_count = (noun.ends_with("päevas")
      and word_values(tokens[ordinal.size - 1].lower, language) is not none)
    or (noun == "days" and ordinal.value == 1)
  if is_count { none } else { found }
}

fn with_day(number: Int, size: Size, tokens: [Token], language: Language) -> Found<Ordinal> {
  day = read_kind_of_day(tokens[size..], language)
  Found { value: Ordinal { number, day: day?.value }, size: size + (day?.size else 0) }
}

// Estonian may put the month first, as in "esimesel märtsi tööpäeval".
fn read_kind_of_day(tokens: [Token], language: Language) -> Found<Unit>? {
  var at = 0
  if language == :estonian {
    if month_named(tokens, language) is not none { at += 1 }
    if word_at(tokens, at) == "kuu" { at += 1 }
    if is_day_noun(word_at(tokens, at)) { return Found { value: :day, size: at + 1 } }
  }

  unit = try read_unit(tokens[at..], language)
  if unit.value is not :day | :working_day | :banking_day { return none }
  Found { ..unit, size: at + unit.size }
}

// Whether a figure's dot is a full stop. A capital after it isn't enough to tell in Estonian, since
// "10. Tööpäeval" may have a defined term, but "lisa 3. Tööpäeval" and "1. Tööpäev on" don't.
fn ends_a_sentence(tokens: [Token], word_before: Str, language: Language) -> Bool {
  if word_at(tokens, 1) != "." or not has_capital_at(tokens, 2) { return false }
  language == :english
    or tokens[0].text.size > 3
    or word_before is "nr" | "number" | "korter" | "-"
    or is_section_word(word_before)
    or (word_before is "" | "." | ";" | ":" and tokens[2].lower.ends_with("päev"))
}
