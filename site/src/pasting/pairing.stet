// Sets each line of one box beside its translation in the other.
import ../deed/language { Language, Pair }
import ../deed/numbering { Number }
import ./boxes { Line, Place, go_up }

pub data Paired { place: Place, lines: Pair<Line?> }

// The number that the pair was pasted with.
pub fn Paired.number(self) -> Number? {
  if @place.1 == 0 { @place.0 } else { none }
}

pub fn Paired.passage(self, language: Language) -> Str {
  if @lines.side(language) is some(line) { line.passage() } else { "" }
}

// Each box's places only go up, so the two are merged.
pub fn pair_up(estonian: [Line], english: [Line]) -> List<Paired> {
  // Each column has just its box's lines, once and in order.
  claim result.filter_map(pair => pair.lines.estonian) == estonian
  claim result.filter_map(pair => pair.lines.english) == english

  // A pair has a line, and its lines have its place.
  claim every pair in result {
    (pair.lines.estonian is not none or pair.lines.english is not none)
      and every language: Language {
        if pair.lines.side(language) is some(line) { line.place == pair.place }
      }
  }

  // No two pairs have one place, so lines with the same number are never parted.
  spec are_in_order =
    go_up(estonian.map(line => line.place)) and go_up(english.map(line => line.place))
  claim if are_in_order { go_up(result.map(pair => pair.place)) }

  var pairs = List<Paired>(), left = 0, right = 0
  while earlier_of(estonian.get(left)?.place, english.get(right)?.place) is some(place) {
    invariant every pair in pairs {
      if are_in_order {
        (left >= estonian.size or pair.place < estonian[left].place)
          and (right >= english.size or pair.place < english[right].place)
      }
    }

    var lines: Pair<Line?> = Pair { estonian: none, english: none }
    if estonian.get(left)?.place == place { (lines.estonian, left) = (estonian[left], left + 1) }
    if english.get(right)?.place == place { (lines.english, right) = (english[right], right + 1) }
    pairs.push(Paired { place, lines })
  }

  pairs
}

fn earlier_of(a: Place?, b: Place?) -> Place? {
  (some(first), some(second)) = (a, b) else return a else b
  if first < second { first } else { second }
}
