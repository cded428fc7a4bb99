// A list of clause numbers, such as "1.1 (Price), 1.2 and 2.1–2.3". Its numbers have joiners
// between them, and each may have one bracket after it.
//
// A typed list is walked backward, since a passage's reader stands at a figure and asks whether
// it's a clause's. A pasted list is walked forward, from the word that begins it. The two walks
// differ:
// - A typed list has only numbers with dots, and goes on past a number that has no joiner.
// - A pasted list goes on past any dash, and a typed one only past a hyphen or an en dash.
// - A pasted list also goes on past "1.1a", "1.1.", "1.1(a)(ii)" and "ja/või".
import ./brackets { bracket_size }
import ./dashes { is_any_dash, is_short_dash }
import ./figures { is_digits }
import ./tokens { Token, is_attached_at, word_at }

fn is_joining_word(word: Str) -> Bool {
  word is "," | ";" | "ja" | "ning" | "või" | "kuni" | "and" | "or" | "to" | "through"
}

fn joins_typed_list(word: Str) -> Bool { is_joining_word(word) or is_short_dash(word) }

fn joins_pasted_list(word: Str) -> Bool { is_joining_word(word) or is_any_dash(word) }

// The position of the token before the list that these end with.
pub fn last_before_typed_list(tokens: [Token]) -> Size? {
  var depth = 0
  for at, token in reverse tokens {
    if token.text == ")" and (depth > 0 or joins_typed_list(word_at(tokens, at + 1))) {
      depth += 1
    } else if depth > 0 {
      if token.text == "(" { depth -= 1 }
      if depth == 0 and (at == 0 or not is_dotted(tokens[at - 1].text)) { return none }
    } else if not is_dotted(token.text) and not joins_typed_list(token.lower) {
      return at
    }
  }

  none
}

pub fn is_dotted(text: Str) -> Bool {
  text.has('.') and text.split('.').all(part => part.size <= 2 and is_digits(part))
}

// How far on the next number of a list would be, if the list goes on after the first token.
pub fn next_in_pasted_list(tokens: [Token]) -> Size? {
  // This passes what trails a number, as in "1.1a", "1.1(a)" and "1.1.".
  var at = if runs_on(tokens) { 2 } else { 1 }
  while word_at(tokens, at) == "("
      and is_attached_at(tokens, at)
      and word_at(tokens, at + 2) == ")" {
    at += 3
  }

  if word_at(tokens, at) == "." { at += 1 }

  // One bracket may name the clause, as in "1.1 (Price)".
  at += bracket_size(tokens[at..]) else 0
  if not joins_pasted_list(word_at(tokens, at)) { return none }

  // Two can come together, as in ", and" or "ja/või".
  while joins_pasted_list(word_at(tokens, at)) or word_at(tokens, at) == "/" { at += 1 }
  at
}

// "1.1a" and "1.1¹" aren't clause 1.1.
pub fn runs_on(tokens: [Token]) -> Bool {
  is_attached_at(tokens, 1)
    and tokens[0].span.end == tokens[1].span.start
    and (tokens[1].kind != :symbol or tokens[1].text is "_" | "@")
}
