// Quotes a part of a passage, with "…" where words are left out.
import ../reading/tokens { Span }

pub data Excerpt { before: Text, marked: Text, after: Text }

// A span, with at most `count` of its neighbouring words on each side.
pub fn Excerpt.around(text: Str, span: Span, count: Size) -> Excerpt {
  Excerpt {
    before: last_words(text[..span.start], count),
    marked: span.of(text),
    after: first_words(text[span.end..], count),
  }
}

pub fn first_words(text: Str, count: Size) -> Text {
  words = text.split(' ').list()
  if words.size <= count { text } else { "{words[..count].join(" ")}…" }
}

fn last_words(text: Str, count: Size) -> Text {
  words = text.split(' ').list()
  if words.size <= count { text } else { "…{words[words.size - count..].join(" ")}" }
}
