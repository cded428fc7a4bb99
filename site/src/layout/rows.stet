// Sets each pair of clauses as one row of two columns. Widths are in thousandths of an em.
import ../checking/marked { Marked, Piece, as_typed, text_of }
import ../checking/review { Checked }
import ../deed/deed { Kind }
import ../deed/ink { ink }
import ../deed/language { Language, Pair }
import ../deed/references { Anchor }
import ../reading/tokens { Span }
import ./lines { printed_lines }
import ./pages { Block, Slice }
import ./widths { Weight, text_width }

// This has to match the columns in views/preview.css.
const column_width = 20_000

pub type Line =
  | text(List<Piece>)
  | hole  // This stands where a translation is missing.
  | blank
  | signing_rule

// A row has just one number, which both columns show. `indent` is the room that's left for it.
pub data Row { id: Int, kind: Kind, number: Text?, indent: Int, lines: Pair<List<Line>> }

// Leaves room for the deed's widest number, so that the text of all its clauses lines up.
pub fn indent_for(numbers: [Text?]) -> Int {
  (numbers.map(number => text_width(number else "", :bold)).max() else 0) + 750
}

spec fn ink_on(line: Line) -> List<Int> {
  if line is :text(pieces) { ink(text_of(pieces)) } else { [] }
}

// After any room to sign, the lines are these stretches of the passage, with the marks on them.
spec fn are_cut_at(lines: [Line], passage: Marked, spans: [Span]) -> Bool {
  room = lines.size - spans.size
  room >= 0
    and lines[..room].all(line => line is :blank | :signing_rule)
    and every at, span in spans {
      (at == 0 or spans[at - 1].end <= span.start)
        and lines[room + at] is :text(pieces)
        and passage.is_cut_into(pieces, span)
    }
}

// The lines are stretches of the passage, and have all of its ink between them, once and in order.
spec fn spell_out(lines: [Line], passage: Marked) -> Bool {
  lines.flat_map(ink_on) == ink(passage.text)
    and any spans: List<Span> { are_cut_at(lines, passage, spans) }
}

pub fn set_row(checked: Checked, anchors: [Anchor], number_indent: Int) -> Row {
  claim result.number == checked.number
  claim result.id == checked.clause.id and result.kind == checked.clause.kind
  claim every language: Language {
    if checked.clause.lacks(language) {
      result.lines.side(language) == [Line.hole]
    } else {
      spell_out(
        result.lines.side(language),
        as_typed(checked, language).with_references_resolved(anchors),
      )
    }
  }

  indent = if checked.number is none { 0 } else { number_indent }
  lines = Pair.of(language => set_passage(checked, language, anchors, column_width - indent))
  Row { id: checked.clause.id, kind: checked.clause.kind, number: checked.number, indent, lines }
}

fn set_passage(checked: Checked, language: Language, anchors: [Anchor], width: Int) -> List<Line> {
  claim if checked.clause.lacks(language) {
    result == [Line.hole]
  } else {
    spell_out(result, as_typed(checked, language).with_references_resolved(anchors))
  }

  if checked.clause.lacks(language) { return [:hole] }
  shown = as_typed(checked, language).with_references_resolved(anchors)
  kind = checked.clause.kind
  weight: Weight = if kind is :title | :heading { :bold } else { :regular }
  var lines: List<Line> = if kind == :signature { [:blank, :signing_rule] } else { [] }
  spans = printed_lines(shown.text, width, weight)
  for at, span in spans {
    invariant lines.flat_map(ink_on)
      == spans[..at].flat_map(it => ink(shown.text.bytes[it.start..it.end]))

    lines.push(:text(shown.pieces(span)))
  }

  lines
}

pub fn Row.height(self) -> Size { max(@lines.estonian.size, @lines.english.size) }

// What one column shows of a row on one page. A hole goes on for as long as the passage beside it.
pub fn Row.lines_in(self, slice: Slice, language: Language) -> [Line] {
  lines = @lines.side(language)
  if lines is [:hole] {
    lines
  } else {
    lines[min(slice.from, lines.size)..min(slice.to, lines.size)]
  }
}

pub fn blocks_of(rows: [Row]) -> List<Block> {
  // Each block has room for the longer of its two passages.
  claim result.size == rows.size
  claim every at in 0..rows.size {
    every language: Language { result[at].height >= rows[at].lines.side(language).size }
  }

  List.filled_by(rows.size, at => Block {
    height: rows[at].height(),
    gap: 1,
    together: kept_together(rows[at..]),
  })
}

// A heading stays with the start of what follows it, and a page takes two lines of a row or none.
fn kept_together(rows: [Row]) -> Size {
  var lines = 0
  for at, row in rows {
    height = row.height()
    if row.kind is not :title | :heading or at == rows.size - 1 {
      return lines + if height <= 3 or row.kind == :signature { height } else { 2 }
    }

    // An outline that's all headings has to break somewhere.
    if at == 2 { return rows[0].height() }
    lines += height + 1
  }

  lines
}
