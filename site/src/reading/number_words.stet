// Reads a number that's spelled out, such as "kakssada viiskümmend" or "two hundred and fifty".
import ../deed/language { Language }
import ./amount { Amount, digits_in }
import ./estonian { case_endings, is_case_of }
import ./tokens { Found, Token, word_at }

const english_small: List<Text> = [
  "zero", "one", "two", "three", "four", "five", "six", "seven", "eight", "nine", "ten", "eleven",
  "twelve", "thirteen", "fourteen", "fifteen", "sixteen", "seventeen", "eighteen", "nineteen",
]

const english_tens: List<Text> = [
  "twenty", "thirty", "forty", "fifty", "sixty", "seventy", "eighty", "ninety",
]

table english_large(word: Str) -> Int? {
  "hundred"  => 100
  "thousand" => 1000
  "million"  => 1_000_000
  "billion"  => 1_000_000_000
  else       => none
}

fn english_value(word: Str) -> Int? {
  if english_small.find(word) is some(value) { return value }
  if english_tens.find(word) is some(at) { return 20 + 10 * at }
  english_large(word)
}

type Stem = value(Int) | teen | ten

// Estonian joins these into one word, in the nominative or the genitive. Where one spelling begins
// another, the longer comes first.
const estonian_stems: List<(Text, Stem)> = [
  ("nulli null", :value(0)),
  ("üheksa", :value(9)),
  ("kaheksa", :value(8)),
  ("üks ühe", :value(1)),
  ("kaks kahe", :value(2)),
  ("kolme kolm", :value(3)),
  ("nelja neli", :value(4)),
  ("viis viie", :value(5)),
  ("kuus kuue", :value(6)),
  ("seitse seitsme", :value(7)),
  ("teistkümmend teistkümne teist", :teen),
  ("kümmend kümme kümne", :ten),
  ("sada saja", :value(100)),
  ("tuhat tuhande", :value(1000)),
  ("miljonit miljoni miljon", :value(1_000_000)),
  ("miljardit miljardi miljard", :value(1_000_000_000)),
]

// Every word of a deed is tried at each key, so the spellings are split up when the page is built.
const estonian_spellings = estonian_stems.flat_map(
  ((spellings, stem)) => spellings.words().list().map(spelling => ("{spelling}", stem))
)

fn first_stem(word: Str) -> (Stem, Str)? {
  for (spelling, stem) in estonian_spellings {
    if word.starts_with(spelling) { return (stem, word[spelling.size..]) }
  }

  none
}

// "kakssada" is [2, 100], and "viieteistkümne" is [15].
fn estonian_values(word: Str) -> List<Int>? {
  var values = List<Int>(), rest = word
  while first_stem(rest) is some((stem, after)) {
    value = match stem {
      :value(value) => value
      :teen => 10 + (try values.pop())
      :ten => 10 * (values.pop() else 1)
    }

    if stem is not :value(_) and value > 90 { return none }
    values.push(value)
    rest = after
  }

  if not values.is_empty() and (rest.is_empty() or case_endings.has(rest)) { values } else { none }
}

pub fn word_values(word: Str, language: Language) -> List<Int>? {
  match language {
    :estonian => estonian_values(word)
    :english => [try english_value(word)]
  }
}

// Adds up [2, 100, 50, 1000] to 250 000. It's none for values in an order that nobody would say.
fn combine(values: [Int]) -> Int? {
  var total = 0, group = 0, last_scale = Int.max_value()
  for value in values {
    if value >= 1000 {
      if value >= last_scale { return none }
      total += max(group, 1) * value
      (group, last_scale) = (0, value)
    } else if value == 100 {
      if group >= 100 { return none }
      group = max(group, 1) * 100
    } else {
      has_room = group % 100 == 0 or (value < 10 and group % 10 == 0 and group % 100 >= 20)
      if not has_room or (value == 0 and values.size > 1) { return none }
      group += value
    }
  }

  total + group
}

// The longest whole number that the tokens begin with.
pub fn read_whole(tokens: [Token], language: Language) -> Found<Int>? {
  // These forms only ever follow a count.
  if word_at(tokens, 0) is "miljonit" | "miljardit" { return none }

  var values = List<Int>(), found: Found<Int>? = none, at = 0
  if language == :english {
    // English always says how many thousands, so a bare "thousand" follows a misspelled word.
    if english_large(word_at(tokens, 0)) is not none { return none }
    if word_at(tokens, 0) == "a" and english_large(word_at(tokens, 1)) is not none { at = 1 }
  }

  while word_values(word_at(tokens, at), language) is some(more) {
    values.extend(more)
    value = combine(values) else break
    at += 1
    found = Found { value, size: at }
    if language == :english and is_joiner(word_at(tokens, at), value) { at += 1 }
  }

  found
}

// Whether a number that's worth this much so far can go on after the word.
fn is_joiner(word: Str, value: Int) -> Bool {
  word == "-" or (word is "and" | "," and value % 100 == 0)
}

type Phrase = List<Text>

fn phrases(spellings: Str) -> List<Phrase> {
  spellings.split('|').list().map(spelling => spelling.words().list().map(word => "{word}"))
}

fn begins_with(tokens: [Token], phrase: [Text]) -> Bool {
  for at, word in phrase {
    if word_at(tokens, at) != word { return false }
  }

  true
}

const and_a_half = phrases("ja pool|ja poole|and a half|and one half|and one - half")

// Each is a part's decimals, and then its spellings.
const parts: List<(Text, List<Phrase>)> = [
  ("25", phrases("veerand|veerandi|quarter of a")),
  ("5", phrases("pool|poole|half a|half of a")),
  ("75", phrases("kolmveerand|kolmveerandi|three quarters of a|three - quarters of a")),
]

// Reads "poolteist", or the start of "pool miljonit". A "pool" before anything else may be a party.
fn read_part(tokens: [Token]) -> Found<Amount>? {
  if word_at(tokens, 0) is "poolteist" | "poolteise" | "pooleteise" {
    return Found { value: Amount([1], [5]), size: 1 }
  }

  for (decimals, spellings) in parts {
    phrase = spellings.first_where(spelling => begins_with(tokens, spelling)) else continue
    next = word_at(tokens, phrase.size)
    if ["miljoni", "miljardi", "million", "billion"].any(stem => next.starts_with(stem)) {
      return Found { value: Amount([], digits_in(decimals)), size: phrase.size }
    }
  }

  none
}

// The number that the tokens begin with, which may have decimals, as "null koma viis" does.
pub fn read_words(tokens: [Token], language: Language) -> Found<Amount>? {
  if read_part(tokens) is some(part) { return part }
  whole = try read_whole(tokens, language)
  if and_a_half.first_where(phrase => begins_with(tokens[whole.size..], phrase)) is some(half) {
    return Found { value: Amount(digits_in("{whole.value}"), [5]), size: whole.size + half.size }
  }

  var decimals = "", zeros: u8 = 0, size = whole.size
  if word_at(tokens, size) is "koma" | "point" {
    var at = size + 1
    while zeros == 0 and read_whole(tokens[at..], language) is some(more) {
      if word_values(word_at(tokens, at), language) is some([first]) and first >= 1000 { break }

      // The last word of "two point five million" multiplies all of it, and not just the five.
      var digits = more.value
      while digits > 0 and digits % 1000 == 0 { (digits, zeros) = (digits / 1000, zeros + 3) }
      decimals.add("{digits}")
      at += more.size
      size = at
    }
  }

  Found { value: Amount(digits_in("{whole.value}"), digits_in(decimals)).shifted(zeros), size }
}

// Reads a year as it's said: "kahe tuhande esimesel", "two thousand and one" or "nineteen oh five".
pub fn read_year_words(tokens: [Token], language: Language) -> Found<Int>? {
  if language == :estonian {
    return read_ordinal(tokens, language) else read_whole(tokens, language)
  }

  first = try read_whole(tokens, language)
  if first.value >= 100 { return first }
  has_zero = word_at(tokens, first.size) == "oh"
  at = first.size + (if has_zero { 1 } else { 0 })
  rest = try read_whole(tokens[at..], language)
  if rest.value >= 100 or has_zero != (rest.value < 10) { return none }
  Found { value: 100 * first.value + rest.value, size: at + rest.size }
}

// Reads an ordinal, such as "twenty-first" or "kahekümne esimesel".
pub fn read_ordinal(tokens: [Token], language: Language) -> Found<Int>? {
  read_up_to(tokens, language, word => ordinal_values(word, language))
}

// Reads what a share is counted in, such as "twenty-fifths" or "kahekümne viiendikku".
pub fn read_denominator(tokens: [Token], language: Language) -> Found<Int>? {
  if named_denominator(word_at(tokens, 0), language) is some(value) {
    return Found { value, size: 1 }
  }

  found = try read_up_to(tokens, language, word => match language {
    :estonian => {
      (genitive, some(_)) = word.cut_text("ndik") else return none
      estonian_values(genitive.replace("kolma", "kolme").replace("esime", "ühe"))
    }
    :english => ordinal_values(word.trim_suffix("s"), language)
  })

  // "One second" isn't a half.
  if language == :english and found.value < 3 { none } else { found }
}

fn named_denominator(word: Str, language: Language) -> Int? {
  match (language, word) {
    (:english, "half" | "halves") | (:estonian, "pool" | "poolt") => 2
    (:english, "quarter" | "quarters") | (:estonian, "veerand" | "veerandit") => 4
    (:estonian, _) if is_case_of(word, "poole") => 2
    (:estonian, _) if is_case_of(word, "veerandi") => 4
    else => none
  }
}

// Reads a number whose last word has a form of its own, which `last_values` knows.
fn read_up_to(
  tokens: [Token],
  language: Language,
  last_values: fn(Str) -> List<Int>?,
) -> Found<Int>? {
  var values = List<Int>(), at = 0
  loop {
    word = word_at(tokens, at)
    if last_values(word) is some(last) {
      return Found { value: try combine(values + last), size: at + 1 }
    }

    values.extend(try word_values(word, language))
    at += if is_joiner(word_at(tokens, at + 1), try combine(values)) { 2 } else { 1 }
  }
}

pub fn is_number_word(word: Str, language: Language) -> Bool {
  word_values(word, language) is not none or ordinal_values(word, language) is not none
}

fn ordinal_values(word: Str, language: Language) -> List<Int>? {
  cardinal = if language == :english { english_cardinal(word) } else { estonian_cardinal(word) }
  word_values(try cardinal, language)
}

fn english_cardinal(ordinal: Str) -> Text? {
  match ordinal {
    "first" => "one"
    "second" => "two"
    "third" => "three"
    "fifth" => "five"
    "eighth" => "eight"
    "ninth" => "nine"
    "twelfth" => "twelve"
    else => (try ordinal.strip_suffix("th")).replace("tie", "ty")
  }
}

// From the fourth on, an ordinal adds "s" to the genitive, or "nda" and a case's ending.
fn estonian_cardinal(ordinal: Str) -> Text? {
  if ordinal is "esimene" | "esimest" or is_case_of(ordinal, "esimese") { return "üks" }
  if ordinal is "teine" | "teist" or is_case_of(ordinal, "teise") { return "kaks" }
  if ordinal == "kolmas" or ordinal.starts_with("kolmanda") { return "kolm" }
  if ordinal is "ühes" | "kahes" | "kolmes" { return none }
  (genitive, ending) = ordinal.cut_text("nda")
  if ending is none { "{try ordinal.strip_suffix("s")}" } else { "{genitive}" }
}
