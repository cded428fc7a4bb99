// Breaks a passage into lines.
import unicode
import ../deed/ink { ink, is_unseen }
import ../reading/tokens { Span }
import ./widths { Weight, char_width }

// The lines as they're printed, without the spaces that end them.
pub fn printed_lines(text: Str, width: Int, weight: Weight) -> List<Span> {
  claim every line in result { line.start <= line.end <= text.size }
  claim every at in 1..result.size { result[at - 1].end <= result[at].start }
  claim result.flat_map(line => ink(text.bytes[line.start..line.end])) == ink(text)

  // Blank lines before a passage would make it begin lower than its translation.
  body = inked_part(text)
  var lines = List<Span>()
  spec var reached = body.start
  for line in break_lines(body.of(text), width, weight) {
    invariant lines.flat_map(it => ink(text.bytes[it.start..it.end]))
      == ink(text.bytes[body.start..reached])

    (start, spaced) = (body.start + line.start, line.of(body.of(text)))
    prove start == reached
    spec reached = body.start + line.end
    proof ink_adds_up(text, body.start, start, reached)
    proof trimming_keeps_ink(spaced)
    end = start + spaced.trim_end().size
    prove text.bytes[start..end] == spaced.trim_end()
    lines.push(Span { start, end })
  }

  lines
}

// The text without the spaces at its two ends.
fn inked_part(text: Str) -> Span {
  claim result.start <= result.end <= text.size
  claim ink(text.bytes[result.start..result.end]) == ink(text)

  var start = 0, end = 0, at = 0
  for char in text.chars {
    invariant 0 <= start <= end <= at <= text.size and _rest == text.bytes[at..]
    invariant ink(text.bytes[start..at]) == ink(text.bytes[..at])
    invariant ink(text.bytes[start..end]) == ink(text.bytes[..at])

    next = at + char.utf8_size()
    prove utf8_chars(text.bytes[at..next]) == [Int(char)]
    proof ink_adds_up(text, 0, at, next)
    proof ink_adds_up(text, start, at, next)
    if not is_unseen(char) { end = next } else if start == at { (start, end) = (next, next) }
    at = next
  }

  Span { start, end }
}

// Each line includes the spaces or the line break that end it.
pub fn break_lines(text: Str, width: Int, weight: Weight) -> List<Span> {
  // The lines follow on from each other, from the first byte to the last, so no text is lost.
  claim every at in 0..result.size {
    result[at].start == if at == 0 { 0 } else { result[at - 1].end }
  }

  claim (result.last()?.end else 0) == text.size

  var lines = List<Span>(), start = 0
  while start < text.size {
    end = start + first_line(text[start..], width, weight).size
    lines.push(Span { start, end })
    start = end
  }

  lines
}

fn first_line(text: Str, width: Int, weight: Weight) -> Str {
  var used = 0, last_break: Size? = none
  for (at, char) in unicode.char_indices(text) {
    if char == '\n' { return text[..at + 1] }
    used += char_width(char, weight)
    if char == ' ' {
      if not is_inside_figure(text, at) { last_break = at + 1 }
    } else if used > width and at > 0 {
      // A word that's wider than the column is cut where it reaches the edge.
      return text[..(last_break else at)]
    }
  }

  text
}

// "185 000" on two lines could be misread.
fn is_inside_figure(text: Str, space: Size) -> Bool {
  text.get(space - 1) is some('0'..='9') and text.get(space + 1) is some('0'..='9')
}

proof fn ink_adds_up(text: Str, start: Int, cut: Int, end: Int) {
  require 0 <= start <= cut <= end <= text.size
  require text.is_boundary(start) and text.is_boundary(cut) and text.is_boundary(end)
  claim ink(text.bytes[start..end]) == ink(text.bytes[start..cut]) + ink(text.bytes[cut..end])

  utf8_chars_cut(text.bytes[start..end], cut - start)
}

proof fn trimming_keeps_ink(text: Str) {
  claim ink(text.trim_end()) == ink(text)

  size = text.trim_end().size
  spaces_have_no_ink(text.bytes[size..])
  utf8_chars_cut(text.bytes, size)
}

proof fn spaces_have_no_ink(spaces: [u8]) {
  require every byte in spaces { byte is ' ' | 9..=13 }
  claim ink(spaces) == []

  if spaces.size > 0 { spaces_have_no_ink(spaces[1..]) }
}
