// A box that she pastes into, whose ticks stay with their citations as its text is edited.
import ../deed/language { Language }
import ../reading/tokens { Span }
import ./boxes { Line, read_box }
import ./citations { Citation }

// `toggled` are the places in the text of the citations whose ticks she has changed.
pub type TextBox {
  pub readonly language: Language,
  pub readonly text: Text = "",
  toggled: List<Span> = [],
}

pub fn TextBox.new(language: Language) -> TextBox { TextBox { language } }

pub fn TextBox.lines(self) -> List<Line> {
  claim result.map(line => (line.typed, line.number_size, line.place))
    == read_box(@text, @language).map(line => (line.typed, line.number_size, line.place))

  read_box(@text, @language).map(line => Line {
    ..line,
    citations: line.citations.map(citation => Citation {
      ..citation,
      is_ticked: citation.is_ticked != @toggled.has(span_in_box(line, citation)),
    }),
  })
}

pub fn TextBox.toggle(edit self, line: Line, citation: Citation) {
  span = span_in_box(line, citation)
  if @toggled.find(span) is some(at) { _ = @toggled.remove(at) } else { @toggled.push(span) }
}

fn span_in_box(line: Line, citation: Citation) -> Span {
  citation.span.shifted(line.start + line.number_size)
}

// An edit replaces one stretch of the text, and only a citation in that stretch starts afresh.
// `caret` is where the edit ended, which tells which of two like lines was added or erased.
pub fn TextBox.retype(edit self, text: Str, caret: Size) {
  (growth, shorter) = (text.size - @text.size, min(text.size, @text.size))
  var head = 0, tail = 0
  while head < min(shorter, caret - max(growth, 0)) and text[head] == @text[head] { head += 1 }
  while head + tail < shorter and text[text.size - 1 - tail] == @text[@text.size - 1 - tail] {
    tail += 1
  }

  before = @toggled.filter(span => span.end <= head)
  after = @toggled.filter(span => span.start >= @text.size - tail)
  @toggled = before + after.map(span => span.shifted(growth))
  @text = text
}
