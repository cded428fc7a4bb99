import ../checking/review { review_deed }
import ../deed/deed { Deed }
import ../deed/builders { deed_of }
import ../deed/references { anchors_of }

fn rows_of(deed: Deed) -> List<Row> {
  review_deed(deed).map(checked => set_row(checked, anchors_of(deed), 2000))
}

fn shown(lines: [Line]) -> Text {
  lines
    .map(line => match line {
      :text(pieces) => pieces
        .map(piece => if piece.mark is none { "{piece.text}" } else { "<{piece.text}>" })
        .join("")
      :hole => "HOLE"
      :blank => ""
      :signing_rule => "___"
    })
    .join("|")
}

test "references become numbers, and marks stay on their words" {
  var deed = deed_of([(:clause, "\n\n Vt @üür, 5 €\nja @muu. ", "")])
  deed.set_label(1, "üür")
  row = rows_of(deed)[0]
  expect shown(row.lines.estonian) == "Vt <1.1>, <5 €>|ja <[?muu]>."
  expect shown(row.lines.english) == "HOLE"
}

test "a mention that runs over a line's end is marked on both lines" {
  row = rows_of(deed_of([(:signature, "1.\nmai 2027 a", "x")]))[0]
  expect shown(row.lines.estonian) == "|___|<1.>|<mai 2027> a"
}

test "a heading is kept with two lines of its clause, and a signature is kept whole" {
  deed = deed_of([(:heading, "A", "A"), (:clause, "a", "a\nb\nc\nd\ne"), (:signature, "a\nb", "a")])
  expect blocks_of(rows_of(deed)).map(block => "{block.height}/{block.together}")
    == ["1/4", "5/2", "4/4"]
}
