// A passage with its mentions marked, ready to be drawn.
import ../deed/language { Language }
import ../deed/references { Anchor, resolve }
import ../reading/mentions { Mention }
import ../reading/tokens { Span, are_in_order }
import ./review { Checked }
import ./warnings { Problem, underlines }

// `span` is in the text that's shown, and the mention's own is in the text that was typed.
pub data Mark { span: Span, mention: Mention, problem: Problem? }

pub data Piece { text: Text, mark: Mark? = none }

pub type Marked { pub readonly text: Text, pub readonly marks: List<Mark> }
  claim are_in_order(@marks.map(mark => mark.span), @text.size)

pub fn as_typed(checked: Checked, language: Language) -> Marked {
  // Each mention has a mark on its own words, which has a problem just if a warning names it.
  claim result.text == checked.clause.text.side(language)
  claim result.marks.map(mark => mark.mention) == checked.mentions.side(language)
  claim every mark in result.marks {
    mark.span == mark.mention.span
      and mark.problem == checked.problem_with(language, mark.mention)
      and (mark.problem is not none) == underlines(checked.warnings, language, mark.mention)
  }

  marks = checked.mentions.side(language).map(mention => Mark {
    span: mention.span,
    mention,
    problem: checked.problem_with(language, mention),
  })

  Marked { text: checked.clause.text.side(language), marks }
}

// A reference that's broken prints with its label, so that it can't pass for a number. One that
// lacks its space prints as it's typed.
pub spec fn printed(piece: Piece, anchors: [Anchor]) -> [u8] {
  if piece.mark?.mention is some(mention)
      and mention.meaning is :reference(label)
      and mention.flaw != some(:missing_space) {
    if resolve(label, anchors) is :found(number) {
      number.bytes
    } else {
      "[?".bytes + label.bytes + "]".bytes
    }
  } else {
    piece.text.replace("\t", " ")
  }
}

// Puts a clause's number in place of each reference to it.
pub fn Marked.with_references_resolved(self, anchors: [Anchor]) -> Marked {
  claim result.text.bytes == @all_pieces().flat_map(piece => printed(piece, anchors))

  // Each mark keeps its problem, and moves to what its words have become.
  spec marked = @all_pieces().filter(piece => piece.mark is not none)
  claim result.marks.size == marked.size
  claim every at, mark in result.marks {
    marked[at].mark is some(before)
      and mark == Mark { ..before, span: mark.span }
      and result.text.bytes[mark.span.start..mark.span.end] == printed(marked[at], anchors)
  }

  var text = "", marks = List<Mark>()
  for piece in @all_pieces() {
    start = text.size
    if piece.mark?.mention is some(mention)
        and mention.meaning is :reference(label)
        and mention.flaw != some(:missing_space) {
      text.add(if resolve(label, anchors) is :found(number) { "{number}" } else { "[?{label}]" })
    } else {
      text.add(piece.text.replace("\t", " "))
    }

    if piece.mark is some(mark) {
      marks.push(Mark { ..mark, span: Span { start, end: text.size } })
    }
  }

  Marked { text, marks }
}

pub spec fn text_of(pieces: [Piece]) -> [u8] { pieces.flat_map(piece => piece.text.bytes) }

pub spec fn marks_of(pieces: [Piece]) -> [Mark] { pieces.filter_map(piece => piece.mark) }

pub spec fn overlap(a: Span, b: Span) -> Bool { max(a.start, b.start) < min(a.end, b.end) }

pub fn Marked.all_pieces(self) -> List<Piece> {
  claim text_of(result) == @text.bytes
  claim marks_of(result) == @marks
  claim every piece in result {
    if piece.mark is some(mark) {
      piece.text.bytes == @text.bytes[mark.span.start..mark.span.end]
    }
  }

  @pieces(Span { start: 0, end: @text.size })
}

// The pieces spell this part of the text. Each mark that reaches into it is on one piece, which is
// just that mark's share of the part.
pub spec fn Marked.is_cut_into(self, pieces: [Piece], part: Span) -> Bool {
  part.start <= part.end <= @text.size
    and text_of(pieces) == @text.bytes[part.start..part.end]
    and marks_of(pieces) == @marks.filter(mark => overlap(mark.span, part))
    and every piece in pieces {
      if piece.mark is some(mark) {
        (start, end) = (max(mark.span.start, part.start), min(mark.span.end, part.end))
        start < end and piece.text.bytes == @text.bytes[start..end]
      }
    }
}

// A part of the text, cut wherever a mark begins or ends.
pub fn Marked.pieces(self, part: Span) -> List<Piece> {
  proved require part.start <= part.end <= @text.size
  claim @is_cut_into(result, part)

  var pieces = List<Piece>(), at = part.start
  for done, mark in @marks {
    invariant part.start <= at <= part.end and text_of(pieces) == @text.bytes[part.start..at]

    // The marks are in order, so an earlier one never takes any of a later one's text.
    invariant at == part.start or every later in @marks[done..] { at <= later.span.start }

    (start, end) = (max(mark.span.start, at), min(mark.span.end, part.end))
    if start >= end { continue }
    if at < start { pieces.push(Piece { text: @text[at..start] }) }
    pieces.push(Piece { text: @text[start..end], mark })
    at = end
  }

  if at < part.end { pieces.push(Piece { text: @text[at..part.end] }) }
  pieces
}
