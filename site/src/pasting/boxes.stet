// Reads the text of one box as lines, and takes their clause numbers.
import unicode
import ../deed/ink { prints_nothing }
import ../deed/language { Language }
import ../deed/numbering { Number }
import ../reading/tokens { tokenize }
import ./citations { Citation, find_citations }
import ./numbers { begins_with_date, number_of, opening_of }

// The last number that was taken from the box, and how many lines have come since its own.
pub type Place = (Number, Int)

const before_all: Place = ((0, 0, 0), 0)

// Why a line's number was kept as text.
pub table Misfit | label: Str {
  too_deep       | "too deep"
  out_of_order   | "out of order"
}

// The first `number_size` bytes of `typed` are the number that was taken, if one was.
pub data Line {
  typed: Text,
  start: Size = 0,  // This is where `typed` is in its box.
  number_size: Size = 0,
  place: Place,
  misfit: Misfit? = none,
  citations: List<Citation> = [],  // Their spans are in the passage.
}

pub fn Line.passage(self) -> Str {
  claim @typed.bytes[..@number_size] + result.bytes == @typed.bytes

  @typed[@number_size..]
}

pub spec fn go_up(places: [Place]) -> Bool {
  every later, place in places {
    every earlier in 0..later { places[earlier] < place }
  }
}

spec fn kept_of(raw_lines: [Str]) -> [[u8]] {
  raw_lines.filter(raw => not prints_nothing(unicode.trim(raw))).map(raw => unicode.trim(raw).bytes)
}

pub fn read_box(text: Str, language: Language) -> List<Line> {
  // Each line that isn't blank is there once, and in order.
  claim result.map(line => line.typed.bytes) == kept_of(text.split('\n').list())

  // A line that has no number keeps all its text.
  claim every line in result { line.place.1 == 0 or line.number_size == 0 }
  claim go_up(result.map(line => line.place))

  var lines = List<Line>(), next = 0
  for raw in text.split('\n').list() {
    typed = unicode.trim(raw)
    start = next + (raw.find_bytes(typed) else panic("trimming leaves a part of the line"))
    next += raw.size + 1
    if prints_nothing(typed) { continue }
    line = read_line(typed, language, lines.last()?.place else before_all)
    lines.push(Line { ..line, start, citations: find_citations(line.passage(), language) })
  }

  lines
}

fn read_line(typed: Str, language: Language, last: Place) -> Line {
  unnumbered = Line { typed, place: (last.0, last.1 + 1) }
  opening = opening_of(typed) else return unnumbered
  if begins_with_date(tokenize(typed), language) { return unnumbered }
  number = number_of(opening.parts) else return Line { ..unnumbered, misfit: :too_deep }
  if number <= last.0 { return Line { ..unnumbered, misfit: :out_of_order } }
  Line { typed, number_size: opening.size, place: (number, 0) }
}
