// Sets each line of one box beside its translation in the other.
import ../deed/language { Language, Pair }
import ../deed/numbering { Number }
import ./boxes { Line, Place }

pub data Paired { place: Place, lines: Pair<Line?> }

// The number that the pair was pasted with.
pub fn Paired.number(self) -> Number? {
  if @place.1 == 0 { @place.0 } else { none }
}

pub fn Paired.passage(self, language: Language) -> Str {
  if @lines.side(language) is some(line) { line.passage() } else { "" }
}

// Each box's places only go up, so the two are merged.
pub fn pair_up(estonian: [Line], english: [Line]) -> List<Paired> {
  var pairs = List<Paired>(), left = 0, right = 0
  while earlier_of(estonian.get(left)?.place, english.get(right)?.place) is some(place) {
    var lines: Pair<Line?> = Pair { estonian: none, english: none }
    if estonian.get(left)?.place == place { (lines.estonian, left) = (estonian[left], left + 1) }
    if english.get(right)?.place == place { (lines.english, right) = (english[right], right + 1) }
    pairs.push(Paired { place, lines })
  }

  pairs
}

fn earlier_of(a: Place?, b: Place?) -> Place? {
  (some(first), some(second)) = (a, b) else return a else b
  if first < second { first } else { second }
}
