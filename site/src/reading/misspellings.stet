// Guesses that a bracket is meant to spell out the figure before it, though it spells no number.
import ../deed/language { Language }
import ./brackets { Bracket, bracket_size, count_number_words, is_filler, read_bracket }
import ./marks { begins_with_hyphen, unit_start }
import ./number_words { word_values }
import ./stated_quantity { StatedQuantity, read_bracketed_quantity }
import ./tokens { Found, Token, is_figure_at, word_at }
import ./units { Unit, read_unit }

// Such a bracket is taken to say `first` again.
pub fn read_misspelled(
  tokens: [Token],
  first: StatedQuantity,
  language: Language,
) -> Bracket<StatedQuantity>? {
  size = try bracket_size(tokens)
  if read_bracketed_quantity(tokens, language) is not none { return none }
  is_before_unit = is_unit_next(tokens[size..], language)
  read_bracket(tokens, language, words => {
    setting = Setting {
      is_before_unit,
      has_asides: words.size != size - 2,
      has_unit_already: first.quantity.unit is not none,
    }

    is_meant = (count_number_words(words, language) is some(count)
        and count >= setting.words_needed())
      or has_unknown_count(words, language, first.quantity.unit)
    if is_meant { Found { value: first, size: words.size } } else { none }
  })
}

// What surrounds a bracket's words. An aside is a lead-in or a remark.
data Setting { is_before_unit: Bool, has_asides: Bool, has_unit_already: Bool }

// How many sound number words show that one odd word among them is a slip.
fn Setting.words_needed(self) -> Int {
  // With less, any "EUR 500 (net)" or "EUR 500 (two instalments)" would be a slip.
  if not @is_before_unit { return 2 }

  // Just before a unit is where a number's words go, as in "30 (thrity) days".
  if not @has_asides { return 0 }

  // One odd word says little if the bracket has more, as that of "5 (net, at most) euros" does. And
  // the "kuus" of "500 eurot (kaks osamakset, neto) kuus" is no sign, since the sum has its unit.
  if @has_unit_already { 2 } else { 1 }
}

// Whether a unit follows a bracket. One after a hyphen doesn't count, and nor does one that has a
// figure straight after it, which it may belong to.
fn is_unit_next(tokens: [Token], language: Language) -> Bool {
  start = unit_start(tokens)
  not begins_with_hyphen(tokens)
    and read_unit(tokens[start..], language) is not none
    and not is_figure_at(tokens, start + 1)
}

// Whether the only word that's unknown comes before "thousand", where nothing but a count would, as
// in "fourty thousand US dollars".
fn has_unknown_count(words: [Token], language: Language, unit_before: Unit?) -> Bool {
  at = known_size(words, language)
  if word_at(words, at + 1) is not "tuhat" | "miljonit" | "thousand" | "million" { return false }
  var end = at + 1 + known_size(words[at + 1..], language)
  end += unit_before?.read_name(words[end..], language)?.size else 0
  words[at].kind == :word and end + known_size(words[end..], language) == words.size
}

// How many of these tokens, from the first on, have a place among a sum's words.
fn known_size(words: [Token], language: Language) -> Size {
  var at = 0
  while words.get(at) is some(word) {
    is_known = word_values(word.lower, language) is not none or is_filler(word, language)
    at += read_unit(words[at..], language)?.size else if is_known { 1 } else { break }
  }

  at
}
