// Reads the words and letters that multiply a number, as in "1.5 million" or "€5k".
import ../deed/language { Language }
import ./amount { Amount }
import ./currencies { begins_with_currency }
import ./estonian { is_case_of }
import ./figures { read_figure }
import ./marks { begins_with_hyphen, figure_end }
import ./number_words { read_words }
import ./tokens { Found, Token, is_attached_at, is_figure_at, word_at }

// A number in figures or in words, times any scale after it.
pub fn read_scaled_number(
  tokens: [Token],
  language: Language,
  is_money: Bool = false,
) -> Found<Amount>? {
  number = if is_figure_at(tokens, 0) {
    Found { value: try read_figure(tokens[0].text, language), size: figure_end(tokens) }
  } else {
    try read_words(tokens, language)
  }

  scale = read_scale(tokens[number.size..], language, is_money: is_money)
  Found { value: number.value.shifted(scale.value), size: number.size + scale.size }
}

const no_scale = Found { value: u8(0), size: 0 }

// The zeros that a word such as "million" adds to the number before it.
pub fn read_scale(tokens: [Token], language: Language, is_money: Bool = false) -> Found<u8> {
  if zeros_of_letter(tokens) is some(zeros)
      and (is_money or begins_with_currency(tokens[1..], language)) {
    return Found { value: zeros, size: 1 }
  }

  // It takes the hyphen of "€2-million" along, and the full stop of "2 mln. eurot".
  var size = if begins_with_hyphen(tokens) { 2 } else { 1 }
  word = word_at(tokens, size - 1)
  zeros = zeros_of_word(word) else return no_scale
  if word is "tuh" | "milj" | "mln" | "mld" and word_at(tokens, size) == "." {
    if word_at(tokens, size + 1) == "(" or begins_with_currency(tokens[size + 1..], language) {
      size += 1
    }
  }

  Found { value: zeros, size }
}

fn zeros_of_word(word: Str) -> u8? {
  match word {
    "tuhat" | "tuh" | "thousand" | "thousands" => 3
    "miljon" | "miljonit" | "milj" | "mln" | "million" | "millions" | "mn" => 6
    "miljard" | "miljardit" | "mld" | "billion" | "billions" | "bn" => 9
    _ if is_case_of(word, "tuhande") => 3
    _ if is_case_of(word, "miljoni") => 6
    _ if is_case_of(word, "miljardi") => 9
    else => none
  }
}

// These only count for money. Even then, "5 m" is a length and "5m2" is an area.
pub fn zeros_of_letter(tokens: [Token]) -> u8? {
  if is_figure_at(tokens, 1) and is_attached_at(tokens, 1) { return none }
  match word_at(tokens, 0) {
    "k" => 3
    "m" if tokens[0].is_attached or tokens[0].text == "M" => 6
    else => none
  }
}
