// A passage with its mentions marked, ready to be drawn.
import ../deed/language { Language }
import ../deed/references { Anchor, resolve }
import ../reading/mentions { Mention }
import ../reading/tokens { Span }
import ./review { Checked }
import ./warnings { Problem }

// `span` is in the text that's shown, and the mention's own is in the text that was typed.
pub data Mark { span: Span, mention: Mention, problem: Problem? }

pub data Piece { text: Text, mark: Mark? = none }

pub type Marked { pub readonly text: Text, marks: List<Mark> }

pub fn as_typed(checked: Checked, language: Language) -> Marked {
  marks = checked.mentions.side(language).map(mention => Mark {
    span: mention.span,
    mention,
    problem: checked.problem_with(language, mention),
  })

  Marked { text: checked.clause.text.side(language), marks }
}

// Puts a clause's number in place of each reference to it.
pub fn Marked.with_references_resolved(self, anchors: [Anchor]) -> Marked {
  var text = "", marks = List<Mark>()
  for piece in @all_pieces() {
    start = text.size
    if piece.mark?.mention.meaning is some(:reference(label)) {
      text.add(if resolve(label, anchors) is :found(number) { "{number}" } else { "[?{label}]" })
    } else {
      text.add(piece.text.replace("\t", " "))
    }

    if piece.mark is some(mark) {
      marks.push(Mark { ..mark, span: Span { start, end: text.size } })
    }
  }

  Marked { text, marks }
}

pub fn Marked.all_pieces(self) -> List<Piece> { @pieces(Span { start: 0, end: @text.size }) }

// A part of the text, cut wherever a mark begins or ends.
pub fn Marked.pieces(self, part: Span) -> List<Piece> {
  var pieces = List<Piece>(), at = part.start
  for mark in @marks {
    (start, end) = (max(mark.span.start, at), min(mark.span.end, part.end))
    if start >= end { continue }
    if at < start { pieces.push(Piece { text: @text[at..start] }) }
    pieces.push(Piece { text: @text[start..end], mark })
    at = end
  }

  if at < part.end { pieces.push(Piece { text: @text[at..part.end] }) }
  pieces
}
