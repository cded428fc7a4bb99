// Resolves "@price" to the number of the clause that has that label. Neither language has a say in
// it, so a reference shows the same number in both columns.
import unicode
import ../reading/tokens { is_label_char }
import ./deed { Deed }
import ./numbering { clause_numbers }

// A clause that can be cited.
pub data Anchor { label: Text, number: Text } where not number.is_empty()

pub type Target = found(number: Text) | missing | ambiguous

pub fn anchors_of(deed: Deed) -> List<Anchor> {
  claim every anchor in result {
    any at in 0..deed.clauses.size {
      deed.clauses[at].label == anchor.label and clause_numbers(deed)[at] == anchor.number
    }
  }

  // None is left out, so each can be cited, and a label that two share is seen to be shared.
  claim every label: Text {
    label.is_empty()
      or result.count(anchor => anchor.label == label)
        == deed.clauses.count(clause => clause.label == label and clause.kind.level > 0)
  }

  numbers = clause_numbers(deed)
  var anchors = List<Anchor>()
  for at, clause in deed.clauses {
    if numbers[at] is some(number) and not clause.label.is_empty() {
      anchors.push(Anchor { label: clause.label, number })
    }
  }

  anchors
}

pub fn resolve(label: Str, anchors: [Anchor]) -> Target {
  // It never guesses between two clauses, and never gives another clause's number.
  claim (result is :found(_)) == (anchors.count(anchor => anchor.label == label) == 1)
  claim if result is :found(number) {
    any anchor in anchors { anchor.label == label and anchor.number == number }
  }

  match anchors.filter(anchor => anchor.label == label) {
    [] => :missing
    [only] => :found(only.number)
    else => :ambiguous
  }
}

// Keeps just what a reference can spell.
pub fn label_from(typed: Str) -> Text {
  var label = ""
  for char in unicode.lower(unicode.nfc(typed)).replace(" ", "_").chars {
    if is_label_char(char) { label.push_char(char) }
  }

  label
}
