// Reads the numbers that name things. They're compared by their spelling, so 3.1 isn't 3.10.
import ./estonian { case_endings }
import ./figures { is_digits }
import ./meaning { Reading }
import ./tokens { Token, is_attached_at, is_figure_at, word_at }

const shortest_iban = 15

// Reads a bank account such as "EE38 2200 2210 2014 5685", with its spaces or without.
pub fn read_account(tokens: [Token]) -> Reading? {
  country = try tokens.first()
  if country.kind != :word
      or country.text.size != 2
      or not is_figure_at(tokens, 1)
      or not is_attached_at(tokens, 1) {
    return none
  }

  var code = "", size = 0
  for token in tokens {
    // Spaces come only after whole groups of four, and an Estonian account has five of those.
    may_go_on =
      token.is_attached or (code.size % 4 == 0 and (country.text != "EE" or code.size < 20))
    if not may_go_on or not token.text.bytes.all(byte => byte is 'A'..='Z' | '0'..='9') { break }
    code.add(token.text)
    size += 1
  }

  if code.size >= shortest_iban { Reading { meaning: :code(code), size } } else { none }
}

// Reads a figure that's run together with letters, as in "12a" or "B2".
pub fn read_lettered(tokens: [Token]) -> Reading? {
  var size = 1
  while is_attached_at(tokens, size) and tokens[size].kind is :word | :figure { size += 1 }
  run = tokens[..size]
  if size == 1 or run[0].kind is not :word | :figure or is_ending(run[1].lower) { return none }
  Reading { meaning: :code(run.map(token => token.lower).join("")), size }
}

// Whether this is what grammar adds to a figure, as in "10th", "10ndal" or "10ks".
fn is_ending(word: Str) -> Bool {
  word is "st" | "nd" | "rd" | "th" or word.starts_with("nda") or case_endings.has(word)
}

// Whether the figure at this position is a clause's number, as both are in "punktid 3.1 ja 3.10".
pub fn is_citation(tokens: [Token], at: Size) -> Bool {
  if not is_dotted(word_at(tokens, at)) { return false }
  before = tokens[..at].last_where(
    token => not is_dotted(token.text) and not is_list_word(token.lower)
  ) else return false
  [
    "punkt", "alapunkt", "clause", "subclause", "section", "paragraph", "article", "item", "point",
    "§",
  ].any(stem => before.lower.starts_with(stem)) or before.lower == "p"
}

fn is_dotted(text: Str) -> Bool {
  text.has('.') and text.split('.').all(part => part.size <= 2 and is_digits(part))
}

fn is_list_word(word: Str) -> Bool {
  word is "," | "-" | "–" | "ja" | "ning" | "või" | "kuni" | "and" | "or" | "to"
}
