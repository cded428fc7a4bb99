// Clause numbers. A pair has one number between its two languages, and no text has a say in it.
import ./deed { Deed, Kind }

// 2.1 is (2, 1, 0).
pub type Number = (Int, Int, Int)

spec fn comes_before(a: Number, b: Number) -> Bool {
  a.0 < b.0 or (a.0 == b.0 and (a.1 < b.1 or (a.1 == b.1 and a.2 < b.2)))
}

// A level that was skipped counts as its first, so a deed can begin with 1.1.
fn next_number(last: Number, kind: Kind) -> Number {
  match kind {
    :heading => (last.0 + 1, 0, 0)
    :clause => (max(last.0, 1), last.1 + 1, 0)
    :subclause => (max(last.0, 1), max(last.1, 1), last.2 + 1)
    :title | :unnumbered | :signature => last
  }
}

fn number_all(kinds: [Kind]) -> List<Number?> {
  claim result.size == kinds.size
  claim every at in 0..kinds.size { (result[at] is none) == (kinds[at].level == 0) }

  // Numbers only go up, so no two clauses have the same one.
  claim every later in 0..kinds.size {
    every earlier in 0..later {
      if result[earlier] is some(a) and result[later] is some(b) { comes_before(a, b) }
    }
  }

  var numbers = List<Number?>(), last = (0, 0, 0)
  for kind in kinds {
    invariant every number in numbers {
      if number is some(given) { not comes_before(last, given) }
    }

    last = next_number(last, kind)
    numbers.push(if kind.level == 0 { none } else { last })
  }

  numbers
}

fn dotted(number: Number) -> Text {
  match number {
    (heading, 0, 0) => "{heading}"
    (heading, clause, 0) => "{heading}.{clause}"
    (heading, clause, subclause) => "{heading}.{clause}.{subclause}"
  }
}

// Each clause's number as it's cited, such as "2.1", or none for a clause that has no number.
pub fn clause_numbers(deed: Deed) -> List<Text?> {
  claim result.size == deed.clauses.size

  number_all(deed.clauses.map(clause => clause.kind)).map(number => number.map(dotted))
}

// No number depends on any text, so a missing translation can't change one.
pub proof fn numbers_ignore_text(a: Deed, b: Deed) {
  require a.clauses.map(clause => clause.kind) == b.clauses.map(clause => clause.kind)
  claim clause_numbers(a) == clause_numbers(b)
}
