// What a reader can see of a text.
import unicode

// The characters that leave ink on the paper.
pub spec fn ink(text: [u8]) -> List<Int> { utf8_chars(text).filter(is_inked) }

spec fn is_inked(code: Int) -> Bool {
  not (Char.of(code) is some(char) and (char.is_space() or unicode.is_default_ignorable(char)))
}

// Pasted text can bring a zero-width space or a byte order mark along.
pub fn is_unseen(char: Char) -> Bool { char.is_space() or unicode.is_default_ignorable(char) }

pub fn prints_nothing(text: Str) -> Bool {
  claim result == ink(text).is_empty()

  for char in text.chars {
    if not is_unseen(char) { return false }
  }

  true
}
