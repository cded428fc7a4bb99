// Choosing a clause to cite, and a label to cite it by.
import unicode
import ../reading/figures { is_digits }
import ../reading/tokens { is_label_char }
import ./deed { Clause, Deed }
import ./language { Language }
import ./numbering { clause_numbers }
import ./references { label_from }

pub data Citable { id: Int, number: Text, label: Text, text: Text }

// The numbered clauses that what was typed after an "@" could mean, with the likeliest first.
pub fn citable(deed: Deed, typed: Str, language: Language, from_id: Int) -> List<Citable> {
  wanted = unicode.lower(typed)
  if has_ended(wanted, deed) { return [] }
  var found = List<Citable>()
  for at, numbered in clause_numbers(deed) {
    clause = deed.clauses[at]
    number = numbered else continue
    text = clause.text.side(if clause.lacks(language) { language.other() } else { language })
    fits = "{number}.".starts_with(wanted)
      or clause.label.starts_with(wanted)
      or (clause.id != from_id
        and not wanted.ends_with(".")
        and " {unicode.lower(text)}".contains(" {wanted}"))
    if fits {
      found.push(Citable { id: clause.id, number, label: clause.label, text })
    }
  }

  if not wanted.is_empty() {
    found.sort_by(
      it => (
        it.label != wanted,
        not "{it.number}.".starts_with(wanted),
        not it.label.starts_with(wanted),
      )
    )
  }

  found
}

// Whether this is a clause's label and then punctuation. "2.1" is a number, though a label be "2".
fn has_ended(typed: Str, deed: Deed) -> Bool {
  (name, rest) = unicode.split_prefix_where(typed, is_label_char)
  is_number = is_digits(name) and rest.starts_with(".") and rest.get(1) is some('0'..='9')
  if name.is_empty() or rest.is_empty() or is_number { return false }
  deed.clauses.any(clause => clause.label == label_from(name))
}

// What follows an "@" once this clause is picked, in two parts with the caret between them. `typed`
// and `after` are those parts as they were.
pub fn Citable.picked(self, label: Str, typed: Str, after: Str) -> (Text, Text) {
  if typed == "{@number}." { return ("{label}.", after) }
  (run, rest) = unicode.split_prefix_where(after, is_label_char)
  if label_from(typed + run) == label { return (label, rest) }

  // A word that touched the label would become a part of it.
  (label, if run.is_empty() { after } else { " {after}" })
}

// The clause's own label, or else a new one.
pub fn label_for(deed: Deed, clause: Clause) -> Text {
  if not clause.label.is_empty() { return clause.label }
  new_label(clause.text.estonian, labels_in_use(deed))
}

// A label from a passage's first word. A figure won't do, since "@2" looks as if it cites clause 2.
pub fn new_label(passage: Str, taken: Set<Text>) -> Text {
  claim not taken.has(result)

  words = unicode.words(passage).map(word => label_from(word))
  stem: Text =
    words.first_where(word => word.get(0) is some(byte) and not byte.is_digit()) else "punkt"
  var label = stem, count = 1
  while taken.has(label) {
    count += 1
    label = "{stem}{count}"
  }

  label
}

// A broken reference counts too, or it would quietly come to mean another clause.
pub fn labels_in_use(deed: Deed) -> Set<Text> {
  claim every clause in deed.clauses { result.has(clause.label) }

  var taken = Set.of(deed.clauses.map(clause => clause.label))
  for clause in deed.clauses {
    for language in Language.all { add_cited_labels(edit taken, clause.text.side(language)) }
  }

  taken
}

// Adds each name that follows an "@", and all that it begins with.
pub fn add_cited_labels(edit taken: Set<Text>, text: Str) {
  claim every label in old taken { taken.has(label) }

  for rest in text.split('@').list()[1..] {
    name = label_from(unicode.split_prefix_where(rest, is_label_char).0)
    for count in 1..=name.char_count() { taken.add(name.first_chars(count)) }
  }
}
