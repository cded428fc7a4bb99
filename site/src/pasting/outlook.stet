// What she's told of a paste before she accepts it.
import ../deed/deed { Deed }
import ../deed/language { Language }
import ../deed/numbering { clause_numbers, dotted }
import ./pairing { Paired }
import ./placing { Destination, place_pairs }

// `beside` is the line that has no translation, with the number that it was pasted with.
pub data Hole { language: Language, beside: Text }

pub data Renumbering { from: Text, to: Text }

// `displaced` are the numbers of the open deed that will change.
pub data Outlook { holes: List<Hole>, renumbered: List<Renumbering>, displaced: List<Renumbering> }

pub fn outlook_of(open: Deed, pairs: [Paired], destination: Destination) -> Outlook? {
  start = try destination.start_in(open)
  deed = try place_pairs(open, pairs, destination)
  (numbers, end) = (clause_numbers(deed), start + pairs.size)

  var holes = List<Hole>()
  for at, pair in pairs {
    for language in Language.all {
      if not deed.clauses[start + at].lacks(language) { continue }
      line = pair.lines.side(language.other()) else pair.lines.side(language)
      holes.push(Hole { language, beside: line?.typed else panic("a pair has a line") })
    }
  }

  Outlook {
    holes,
    renumbered: changes(pairs.map(pair => pair.number().map(dotted)), numbers[start..end]),
    displaced: if destination == :new_deed {
      []
    } else {
      changes(clause_numbers(open)[start..], numbers[end..])
    },
  }
}

fn changes(before: [Text?], after: [Text?]) -> List<Renumbering> {
  var changed = List<Renumbering>()
  for at, number in before {
    if number is some(from) and after[at] is some(to) and from != to {
      changed.push(Renumbering { from, to })
    }
  }

  changed
}
