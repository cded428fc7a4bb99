// Breaks a passage into lines.
import unicode
import ../reading/tokens { Span }
import ./widths { Weight, char_width }

// Each line includes the spaces or the line break that end it.
pub fn break_lines(text: Str, width: Int, weight: Weight) -> List<Span> {
  // The lines follow on from each other, from the first byte to the last, so no text is lost.
  claim every at in 0..result.size {
    result[at].start == if at == 0 { 0 } else { result[at - 1].end }
  }

  claim (result.last()?.end else 0) == text.size

  var lines = List<Span>(), start = 0
  while start < text.size {
    end = start + first_line(text[start..], width, weight).size
    lines.push(Span { start, end })
    start = end
  }

  lines
}

fn first_line(text: Str, width: Int, weight: Weight) -> Str {
  var used = 0, last_break: Size? = none
  for (at, char) in unicode.char_indices(text) {
    if char == '\n' { return text[..at + 1] }
    used += char_width(char, weight)
    if char == ' ' {
      if not is_inside_figure(text, at) { last_break = at + 1 }
    } else if used > width and at > 0 {
      // A word that's wider than the column is cut where it reaches the edge.
      return text[..(last_break else at)]
    }
  }

  text
}

// "185 000" on two lines could be misread.
fn is_inside_figure(text: Str, space: Size) -> Bool {
  text.get(space - 1) is some('0'..='9') and text.get(space + 1) is some('0'..='9')
}
