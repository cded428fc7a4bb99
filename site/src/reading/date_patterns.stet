// The orders in which each language puts a date's day, month and year.
import ../deed/language { Pair }

// What a name in angle brackets stands for in a pattern.
pub type Slot =
  | day                  // A day, which may be in words beside a month's name.
  | year                 // A year, which may be in words beside a month's name.
  | spelled_day          // A day that has to be in words.
  | spelled_year         // A year that has to be in words.
  | month                // A month's name, in any form.
  | genitive_month       // An Estonian month's name, in the genitive.
  | month_number         // A month's number, which may be over 12 so that the slip is warned of.
  | real_month_number    // One from 1 to 12, since a court case can be numbered 2-21-2345.
  | day_noun             // A case of "päev" or "kuupäev".
  | dash                 // A hyphen or an en dash.
  | counts_nothing_else  // No word, but a check that an ordinal counts the month's days.

// Any other word stands for itself. "|" offers a choice, and "?" marks what may be left out.
const in_both: List<Text> = [
  "<year> <dash> <month_number> <dash> <day>",
  "<day> <dash> <real_month_number> <dash> <year>",
  "<day> . <real_month_number> . <year>",
  "<day> - <month> - <year>",
]

const in_estonian: List<Text> = [
  "<year> .? aasta|a .? <day> .? <month>",
  "<year> .? aasta|a .? <genitive_month> kuu? <day> .? <day_noun>",
  "<spelled_year> aastal ,? <day> .? <month>",
  "<day> .? <month> .? aastal? <year>",
  "<day> .? <month> , <spelled_year> aastal",
  "<day> .? <genitive_month> kuu? <day_noun> aastal? <year>",
  "<genitive_month> kuu? <day> .? <day_noun> aastal? <year>",
  "<year> .? aasta|a .? <month>",
  "<month> <year>",
  "<spelled_day> <genitive_month> kuu? <day_noun>",
  "<genitive_month> kuu? <day> .? <day_noun>",
  "<day> .? <month> <counts_nothing_else>",
]

const in_english: List<Text> = [
  "<day> st|nd|rd|th? day? of? <month> .? ,|of|in? <year>",
  "<day> st|nd|rd|th? day? of? <month> ,? in|of the year <year>",
  "<month> .? the? <day> st|nd|rd|th? ,? <year>",
  "<month> .? the? <day> st|nd|rd|th? ,? in|of the year <year>",
  "year <spelled_year> ,? on the? <day> st|nd|rd|th? day? of? <month>",
  "<month> of? <year>",
  "<day> st|nd|rd|th? day? of <month>",
  "<day> st|nd|rd|th? day? <month> <counts_nothing_else>",
  "<month> <day> st|nd|rd|th? <counts_nothing_else>",
  "<month> the <spelled_day> <counts_nothing_else>",
]

pub type Step = slot(Slot) | word(choices: List<Text>, is_optional: Bool)

pub data Pattern { steps: List<Step>, names_month: Bool, ends_with_year: Bool }

// The first that fits is used. They're parsed when the page is built, so a slip in one stops that.
pub const patterns = Pair {
  estonian: (in_both + in_estonian).map(written => pattern_of(written)),
  english: (in_both + in_english).map(written => pattern_of(written)),
}

fn pattern_of(written: Str) -> Pattern {
  steps = written.words().list().map(word => step_of(word))
  Pattern {
    names_month: steps.any(step => step is :slot(:month | :genitive_month)),
    ends_with_year: steps.last() is some(:slot(:year)),
    steps,
  }
}

fn step_of(word: Str) -> Step {
  if word.strip_prefix("<") is some(rest) {
    return :slot(Slot.from_name(rest.trim_suffix(">")) else panic("there's no such slot"))
  }

  :word(word.trim_suffix("?").split('|').map(choice => "{choice}"), word.ends_with("?"))
}
