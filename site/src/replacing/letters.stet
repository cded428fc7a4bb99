// Reads a text as letters, so that a word is found however its accents and hyphens were typed.
import unicode
import ../reading/dashes { is_typeset_hyphen }
import ../reading/figures { is_narrow_gap }
import ../reading/mentions { Mention }
import ../reading/tokens { Span, are_in_order }

// A character with its accents. Two letters match if they have the same `look`.
pub data Letter { span: Span, look: Text, is_in_reference: Bool }

// `mentions` are what was read in the text, which say where its references are.
pub fn letters_of(text: Str, mentions: [Mention] = []) -> List<Letter> {
  claim are_in_order(result.map(letter => letter.span), text.size)

  references = mentions.filter(it => it.meaning is :reference(_)).map(it => it.span)
  var letters = List<Letter>(), at = 0
  while text[at..].chars.next() is some(first) {
    invariant at <= text.size and are_in_order(letters.map(letter => letter.span), at)

    start = at
    at += first.utf8_size()
    if unicode.is_default_ignorable(first) { continue }
    at += unicode.split_prefix_where(text[at..], is_accent).0.size

    span = Span { start, end: at }
    is_in_reference = references.any(it => it.start < span.end and span.start < it.end)
    letters.push(Letter { span, look: look_of(span.of(text), first), is_in_reference })
  }

  letters
}

fn is_accent(char: Char) -> Bool { unicode.mark_category(char) is not none }

fn look_of(typed: Str, first: Char) -> Text {
  if typed.size == 1 { return typed }
  if typed.size == first.utf8_size() and is_narrow_gap(first) { return " " }
  if is_typeset_hyphen(typed) { "-" } else { unicode.nfc(typed) }
}
