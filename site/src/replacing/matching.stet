// Finds some wording in one passage.
import ../reading/tokens { Span, are_in_order }
import ./letters { Letter }

// Whether the letters from `start` on look like those that are wanted, and are clear of references.
spec fn occurs_at(wanted: [Letter], letters: [Letter], start: Int) -> Bool {
  wanted.size > 0 and 0 <= start <= letters.size - wanted.size and every at in 0..wanted.size {
    letters[start + at].look == wanted[at].look and not letters[start + at].is_in_reference
  }
}

// A reference isn't wording. It prints as a number, and changing its label would break it.
fn is_match_at(wanted: [Letter], letters: [Letter], start: Size) -> Bool {
  claim result == occurs_at(wanted, letters, start)

  if wanted.is_empty() or start + wanted.size > letters.size { return false }
  for at, sought in wanted {
    letter = letters[start + at]
    if letter.look != sought.look or letter.is_in_reference { return false }
  }

  true
}

// The position of each match's first letter.
fn match_starts(wanted: [Letter], letters: [Letter]) -> List<Size> {
  claim every start in result { occurs_at(wanted, letters, start) }

  // They go from left to right, and don't overlap.
  claim every later, start in result {
    every earlier in 0..later { result[earlier] + wanted.size <= start }
  }

  // An occurrence is only passed over if it begins inside a match that was taken.
  claim every at in 0..letters.size {
    if occurs_at(wanted, letters, at) {
      any start in result { start <= at < start + wanted.size }
    }
  }

  var starts = List<Size>(), free = 0
  for at in 0..letters.size {
    invariant free == if starts.last() is some(last) { last + wanted.size } else { 0 }
    invariant every start in starts { start < at and start + wanted.size <= free }

    if at >= free and is_match_at(wanted, letters, at) {
      starts.push(at)
      free = at + wanted.size
    }
  }

  starts
}

pub fn match_spans(wanted: [Letter], letters: [Letter]) -> List<Span> {
  // Each match has a span, from its first letter to its last.
  claim result.size == match_starts(wanted, letters).size
  claim every at, start in match_starts(wanted, letters) {
    result[at].start == letters[start].span.start
      and result[at].end == letters[start + wanted.size - 1].span.end
  }

  // So no part of a passage is replaced twice, and nothing outside it is.
  claim every size: Size {
    if are_in_order(letters.map(letter => letter.span), size) { are_in_order(result, size) }
  }

  match_starts(wanted, letters)
    .map(at => Span { start: letters[at].span.start, end: letters[at + wanted.size - 1].span.end })
}
