// Sets each pair of clauses as one row of two columns. Widths are in thousandths of an em.
import unicode
import ../checking/marked { Piece, as_typed }
import ../checking/review { Checked }
import ../deed/deed { Kind }
import ../deed/language { Language, Pair }
import ../deed/references { Anchor }
import ../reading/tokens { Span }
import ./lines { break_lines }
import ./pages { Block, Slice }
import ./widths { Weight, text_width }

// This has to match the columns in views/preview.css.
const column_width = 20_000

pub type Line =
  | text(List<Piece>)
  | hole  // This stands where a translation is missing.
  | blank
  | signing_rule

// A row has just one number, which both columns show. `indent` is the room that's left for it.
pub data Row { id: Int, kind: Kind, number: Text?, indent: Int, lines: Pair<List<Line>> }

// Leaves room for the deed's widest number, so that the text of all its clauses lines up.
pub fn indent_for(numbers: [Text?]) -> Int {
  (numbers.map(number => text_width(number else "", :bold)).max() else 0) + 750
}

pub fn set_row(checked: Checked, anchors: [Anchor], number_indent: Int) -> Row {
  claim result.number == checked.number
  claim every language: Language {
    if checked.clause.lacks(language) { result.lines.side(language) == [Line.hole] }
  }

  indent = if checked.number is none { 0 } else { number_indent }
  lines = Pair.of(language => set_passage(checked, language, anchors, column_width - indent))
  Row { id: checked.clause.id, kind: checked.clause.kind, number: checked.number, indent, lines }
}

fn set_passage(checked: Checked, language: Language, anchors: [Anchor], width: Int) -> List<Line> {
  claim if checked.clause.lacks(language) { result == [Line.hole] }

  if checked.clause.lacks(language) { return [:hole] }
  shown = as_typed(checked, language).with_references_resolved(anchors)
  kind = checked.clause.kind
  weight: Weight = if kind is :title | :heading { :bold } else { :regular }
  var lines: List<Line> = if kind == :signature { [:blank, :signing_rule] } else { [] }

  // Blank lines before a passage would make it begin lower than its translation.
  (skipped, rest) = unicode.split_prefix_where(shown.text, is_unseen)
  body = unicode.split_suffix_where(rest, is_unseen).0
  for line in break_lines(body, width, weight) {
    start = skipped.size + line.start
    lines.push(:text(shown.pieces(Span { start, end: start + line.of(body).trim_end().size })))
  }

  lines
}

// Text that's copied from a file can bring its byte order mark along.
fn is_unseen(char: Char) -> Bool { char.is_space() or char == '\u{feff}' }

pub fn Row.height(self) -> Size { max(@lines.estonian.size, @lines.english.size) }

// What one column shows of a row on one page. A hole goes on for as long as the passage beside it.
pub fn Row.lines_in(self, slice: Slice, language: Language) -> [Line] {
  lines = @lines.side(language)
  if lines is [:hole] {
    lines
  } else {
    lines[min(slice.from, lines.size)..min(slice.to, lines.size)]
  }
}

pub fn blocks_of(rows: [Row]) -> List<Block> {
  // Each block has room for the longer of its two passages.
  claim result.size == rows.size
  claim every at in 0..rows.size {
    every language: Language { result[at].height >= rows[at].lines.side(language).size }
  }

  List.filled_by(rows.size, at => Block {
    height: rows[at].height(),
    gap: 1,
    together: kept_together(rows[at..]),
  })
}

// A heading stays with the start of what follows it, and a page takes two lines of a row or none.
fn kept_together(rows: [Row]) -> Size {
  var lines = 0
  for at, row in rows {
    height = row.height()
    if row.kind is not :title | :heading or at == rows.size - 1 {
      return lines + if height <= 3 or row.kind == :signature { height } else { 2 }
    }

    // An outline that's all headings has to break somewhere.
    if at == 2 { return rows[0].height() }
    lines += height + 1
  }

  lines
}
