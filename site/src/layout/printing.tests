// Lays whole deeds out as the page does, and reads each column back from its sheets.
import unicode
import ../checking/review { review_deed }
import ../deed/deed { Deed, Kind }
import ../deed/builders { deed_of }
import ../deed/language { Pair }
import ../deed/references { anchors_of }
import ./rows { indent_for, set_row }

// A column's lines from the first sheet to the last, each with its clause's position.
fn column(deed: Deed, language: Language) -> List<(Size, Line)> {
  (checked, anchors) = (review_deed(deed), anchors_of(deed))
  indent = indent_for(checked.map(clause => clause.number))
  rows = checked.map(clause => set_row(clause, anchors, indent))
  var lines = List<(Size, Line)>()
  for sheet in sheets_of(rows) {
    for slice in sheet.sorted_by(slice => slice.top) {
      for line in rows[slice.block].lines_in(slice, language) { lines.push((slice.block, line)) }
    }
  }

  lines
}

fn text_of(line: Line) -> Text {
  if line is :text(pieces) { pieces.map(piece => piece.text).join("") } else { "" }
}

fn trimmed(text: Str) -> Str {
  unicode.trim_where(text, char => char.is_space() or unicode.is_default_ignorable(char))
}

// Whether the lines are the passage, but for what can't be seen at their ends.
fn spell(lines: [Line], passage: Str) -> Bool {
  var rest = passage
  for line in lines {
    rest = trimmed(rest).strip_prefix(trimmed(text_of(line))) else return false
  }

  trimmed(rest).is_empty()
}

// Each is what's typed, and what it should print as in a deed that begins with `opening()`.
const citations: List<(Text, Text)> = [
  (" @hind ", " 1.1 "),
  ("(@ÜÜR).", "(1.1.1)."),
  (" @hind,@üür ", " 1.1,1.1.1 "),
  (" @puudub ", " [?puudub] "),
]

fn opening() -> Deed {
  var deed = deed_of([(:clause, "Hind", "Price"), (:subclause, "Üür", "Rent")])
  deed.set_label(1, "hind")
  deed.set_label(2, "üür")
  deed
}

const phrases: List<Text> = [
  "Müüja ", "185 000,50 eurot", "€1,500.00", "8. märtsil 2027", "March 8, 2027", "mari@hind.ee",
  "Mu\u{308}u\u{308}ja", "Ш".repeat(25), "🏠", " ", "   ", "\n", "\r\n", "\t", "\u{a0}", "\u{feff}",
  "\u{200b}",
]

type Scrap = phrase(u8) | reference(u8) | numbered_words(u8) | anything(Text)

fn typed_and_printed(scrap: Scrap) -> (Text, Text) {
  typed: Text = match scrap {
    :reference(pick) => return citations[pick % citations.size]
    :phrase(pick) => phrases[pick % phrases.size]

    // No two are alike, so one that's doubled can't stand in for one that's lost.
    :numbered_words(count) => List.filled_by(count, at => "korteriomand{at} ").join("")
    :anything(text) => text.replace("@", "")
  }

  (typed, typed.replace("\t", " "))
}

type Passage = List<Scrap> where it.size <= 6
type Clauses = List<(Kind, Pair<Passage>)> where it.size <= 5

fn typed(passage: Passage) -> Text { passage.map(scrap => typed_and_printed(scrap).0).join("") }

fn printed(passage: Passage) -> Text { passage.map(scrap => typed_and_printed(scrap).1).join("") }

test "a column, read over all its sheets, is what was typed with its references resolved" (
  clauses: Clauses,
  language: Language,
) {
  var deed = opening()
  first = deed.clauses.size
  for at, (kind, passages) in clauses {
    deed.insert(first + at, kind, Pair.of(side => typed(passages.side(side))))
  }

  lines = column(deed, language)
  positions = lines.map(line => line.0)
  expect positions == positions.sorted()
  for at, (_, passages) in clauses {
    own = lines.filter(line => line.0 == first + at).map(line => line.1)
    passage = printed(passages.side(language))
    expect spell(own, passage)

    // A blank first line would make it begin lower than its translation.
    if own.first_where(line => line is :text(_)) is some(top) {
      expect not trimmed(text_of(top)).is_empty()
    }

    expect own.has(:hole) == trimmed(passage).is_empty()
  }
}

test "a passage that's pasted with a byte order mark keeps its last digits" {
  deed = deed_of([(:clause, "\u{feff}Müüja", "\u{feff}\n EUR 185,000 \u{feff}")])
  expect column(deed, :english).map(line => text_of(line.1)) == ["EUR 185,000"]
  expect column(deed, :estonian).map(line => text_of(line.1)) == ["Müüja"]
}

test "a zero-width space is no translation, and doesn't push one down" {
  deed = deed_of([(:clause, "\u{200b}\nMüüja", "\u{200b}")])
  expect column(deed, :english).map(line => line.1) == [Line.hole]
  expect column(deed, :estonian).map(line => text_of(line.1)) == ["Müüja"]
}
