// Finds some wording in one passage.
import ../reading/tokens { Span }
import ./letters { Letter }

// A reference isn't wording. It prints as a number, and changing its label would break it.
fn is_match_at(wanted: [Letter], letters: [Letter], start: Size) -> Bool {
  if wanted.is_empty() or start + wanted.size > letters.size { return false }
  for at, sought in wanted {
    letter = letters[start + at]
    if letter.look != sought.look or letter.is_in_reference { return false }
  }

  true
}

// The position of each match's first letter.
fn match_starts(wanted: [Letter], letters: [Letter]) -> List<Size> {
  var starts = List<Size>(), free = 0
  for at in 0..letters.size {
    if at >= free and is_match_at(wanted, letters, at) {
      starts.push(at)
      free = at + wanted.size
    }
  }

  starts
}

pub fn match_spans(wanted: [Letter], letters: [Letter]) -> List<Span> {
  match_starts(wanted, letters)
    .map(at => Span { start: letters[at].span.start, end: letters[at + wanted.size - 1].span.end })
}
