// Turns the ticked citations into references.
import ../deed/citing { add_cited_labels, new_label }
import ../deed/language { Language }
import ../deed/numbering { Number, dotted }
import ./pairing { Paired }

// The label for each number that's cited, whether or not a clause was pasted with it.
pub type Labels = Map<Number, Text>

// `in_use` are the labels of the deed that the pairs will join.
pub fn choose_labels(pairs: [Paired], in_use: Set<Text>) -> Labels {
  // No label is one that's in use, and no two numbers share one.
  claim every _, label in result { not in_use.has(label) }
  claim every a, first in result {
    every b, second in result { a == b or first != second }
  }

  var taken = copy in_use, cited = Set<Number>()
  for pair in pairs {
    for language in Language.all {
      line = pair.lines.side(language) else continue
      add_cited_labels(edit taken, line.typed)
      for citation in line.citations {
        if citation.is_ticked { cited.add(citation.number) }
      }
    }
  }

  var labels = Labels()
  for number in cited {
    invariant every label in in_use { taken.has(label) }
    invariant every _, label in labels { taken.has(label) }

    label = match pairs.first_where(pair => pair.number() == number) {
      some(pair) => new_label(pair.passage(:estonian), taken)
      none => broken_label(number, taken)
    }

    taken.add(label)
    labels[number] = label
  }

  labels
}

// A label can't have a dot, so 1.2 is "1_2". A count after it would look like another part.
fn broken_label(number: Number, taken: Set<Text>) -> Text {
  claim not taken.has(result)

  var label = dotted(number).replace(".", "_")
  while taken.has(label) { label.add("_") }
  label
}

// Only a clause that's cited gets a label.
pub fn label_of(pair: Paired, labels: Labels) -> Text {
  labels.get(pair.number() else return "") else ""
}

pub fn with_references(pair: Paired, language: Language, labels: Labels) -> Text {
  // A passage with nothing ticked is exactly as it was typed after its number.
  claim if pair.lines.side(language) is some(line) {
    line.citations.any(citation => citation.is_ticked) or result == line.passage()
  } else {
    result == ""
  }

  line = pair.lines.side(language) else return ""
  var text = "", at = 0
  for citation in line.citations {
    if not citation.is_ticked { continue }
    label = labels.get(citation.number) else panic("each ticked number has a label")
    text.add(line.passage()[at..citation.span.start])
    text.add(if citation.is_unspaced { " @{label}" } else { "@{label}" })
    at = citation.span.end
  }

  text + line.passage()[at..]
}
