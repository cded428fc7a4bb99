// A number that's said twice, in figures and in words, with either in a bracket. Sums, dates,
// shares and ordinals all follow this one rule. Each one's reader adds just what's its own: how it
// tells the words from the figures, and what either may leave for the other to say.
import ./meaning { Flaw, Meaning, Reading }
import ./tokens { Span }

pub data Twice<T> { figures: T, words: T }

// `first` stands before the bracket, and `second` in it.
pub fn Twice.of<T>(take first: T, take second: T, is_first_in_words: Bool) -> Twice<T> {
  if is_first_in_words {
    Twice { figures: second, words: first }
  } else {
    Twice { figures: first, words: second }
  }
}

// The figures are what's compared with the translation, and the words have to mean the same. A
// reading has room for one flaw, and words that differ come before any other that a reader finds.
pub fn Twice.reading(
  self,
  size: Size,
  asides: List<Span>,
  meaning_of: fn(T) -> Meaning,
) -> Reading {
  (meaning, said) = (meaning_of(@figures), meaning_of(@words))
  flaw: Flaw? = if said == meaning { none } else { Flaw.words_differ(said) }
  Reading { meaning, size, flaw, asides }
}
