// Reads the numbers that name things. They're compared by their spelling, so 3.1 isn't 3.10.
import ./clause_lists { is_dotted, last_before_typed_list }
import ./estonian { case_endings, is_case_of }
import ./meaning { Reading }
import ./tokens { Token, is_attached_at, is_figure_at, word_at }

// Reads a figure that's run together with letters, as in "12a" or "B2".
pub fn read_lettered(tokens: [Token]) -> Reading? {
  var size = 1
  while is_attached_at(tokens, size) and tokens[size].kind is :word | :figure { size += 1 }
  run = tokens[..size]
  if size == 1 or run[0].kind is not :word | :figure or is_ending(run[1].lower) { return none }
  Reading { meaning: :code(run.map(token => token.lower).join("")), size }
}

// Whether this is what grammar adds to a figure, as in "10th", "10ndal" or "10ks".
pub fn is_ending(word: Str) -> Bool {
  word is "st" | "nd" | "rd" | "th" or word.starts_with("nda") or case_endings.has(word)
}

// Whether the figure at this position is a clause's number, as both are in "punktid 3.1 ja 3.10".
pub fn is_citation(tokens: [Token], at: Size) -> Bool {
  if not is_dotted(word_at(tokens, at)) { return false }
  before = last_before_typed_list(tokens[..at]) else return false

  // A list begins with a number, so "this clause, 2.5 times" isn't one.
  if not is_dotted(tokens[before + 1].text) { return false }
  word = tokens[before].lower
  if word == "." {
    return before > 0 and is_short_for_section(tokens[before - 1].lower)
  }

  is_section_word(word)
}

pub fn is_section_word(word: Str) -> Bool {
  section_stems.any(stem => word.starts_with(stem))
    or is_short_for_section(word)
    or word is "schedule" | "schedules"
    or ["lisa", "lisade", "jao"].any(genitive => is_case_of(word, genitive))
}

const section_stems: List<Text> = [
  "punkt", "alapunkt", "artik", "lõige", "lõigu", "lõik", "jagu", "jaotis", "peatük", "paragrahv",
  "clause", "subclause", "section", "subsection", "paragraph", "subparagraph", "article", "chapter",
  "annex", "appendi", "attachment", "exhibit", "item", "point", "§",
]

fn is_short_for_section(word: Str) -> Bool { word is "p" | "cl" | "art" | "lg" }
