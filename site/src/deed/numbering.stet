// Clause numbers. A pair has one number between its two languages, and no text has a say in it.
import ./deed { Deed, Kind }

// 2.1 is (2, 1, 0).
pub type Number = (Int, Int, Int)

spec fn comes_before(a: Number, b: Number) -> Bool {
  a.0 < b.0 or (a.0 == b.0 and (a.1 < b.1 or (a.1 == b.1 and a.2 < b.2)))
}

// There's no 2.3.4 without a 1, a 2.2 and a 2.3.3 before it, or something under those.
spec fn skips_none(number: Number, before: [Number?]) -> Bool {
  (heading, clause, subclause) = number
  (heading <= 1 or any it in before { it is some(n) and n.0 == heading - 1 })
    and (clause <= 1 or any it in before { it is some(n) and n.0 == heading and n.1 == clause - 1 })
    and (subclause <= 1 or any it in before {
      it is some(n) and n.0 == heading and n.1 == clause and n.2 == subclause - 1
    })
}

// A level that was skipped counts as its first, so a deed can begin with 1.1.
fn next_number(last: Number, kind: Kind) -> Number {
  match kind {
    :heading => (last.0 + 1, 0, 0)
    :clause => (max(last.0, 1), last.1 + 1, 0)
    :subclause => (max(last.0, 1), max(last.1, 1), last.2 + 1)
    :title | :unnumbered | :signature => last
  }
}

fn number_all(kinds: [Kind]) -> List<Number?> {
  claim result.size == kinds.size
  claim every at in 0..kinds.size { (result[at] is none) == (kinds[at].level == 0) }

  // A heading has one part, a clause two and a subclause three, and none of those is a zero.
  claim every at, number in result {
    if number is some(given) {
      given.0 > 0
        and (given.1 > 0) == (kinds[at].level >= 2)
        and (given.2 > 0) == (kinds[at].level == 3)
    }
  }

  // Numbers only go up, so no two clauses have the same one.
  claim every later in 0..kinds.size {
    every earlier in 0..later {
      if result[earlier] is some(a) and result[later] is some(b) { comes_before(a, b) }
    }
  }

  claim every at, number in result {
    if number is some(given) { skips_none(given, result[..at]) }
  }

  var numbers = List<Number?>(), last = (0, 0, 0)
  for kind in kinds {
    invariant every number in numbers {
      if number is some(given) { not comes_before(last, given) }
    }

    invariant skips_none(last, numbers) and (last == (0, 0, 0) or numbers.has(last))
    invariant (last.2 == 0 or last.1 > 0) and (last.1 == 0 or last.0 > 0)

    last = next_number(last, kind)
    numbers.push(if kind.level == 0 { none } else { last })
  }

  numbers
}

// A number can be read back from how it's written, which is why no two are written alike.
spec fn undotted(text: [u8]) -> (Int?, Int?, Int?) {
  (heading, rest) = text.cut('.')
  (clause, subclause) = (rest else "0".bytes).cut('.')
  (parsed_int(heading), parsed_int(clause), parsed_int(subclause else "0".bytes))
}

pub fn dotted(number: Number) -> Text {
  claim undotted(result) == (some(number.0), some(number.1), some(number.2))

  match number {
    (heading, 0, 0) => "{heading}"
    (heading, clause, 0) => "{heading}.{clause}"
    (heading, clause, subclause) => "{heading}.{clause}.{subclause}"
  }
}

// Each clause's number as it's cited, such as "2.1", or none for a clause that has no number.
pub fn clause_numbers(deed: Deed) -> List<Text?> {
  claim result.size == deed.clauses.size
  claim every at, clause in deed.clauses { (result[at] is none) == (clause.kind.level == 0) }

  // What's written is the number that was worked out for that clause.
  claim every at, number in number_all(deed.clauses.map(clause => clause.kind)) {
    if number is some(n) {
      result[at] is some(text) and undotted(text) == (some(n.0), some(n.1), some(n.2))
    }
  }

  // No two are written alike, so a printed reference can mean just one clause.
  claim every later, number in result {
    number is none or every earlier in 0..later { result[earlier] != number }
  }

  number_all(deed.clauses.map(clause => clause.kind)).map(number => number.map(dotted))
}

// No number depends on any text, so a missing translation can't change one.
pub proof fn numbers_ignore_text(a: Deed, b: Deed) {
  require a.clauses.map(clause => clause.kind) == b.clauses.map(clause => clause.kind)
  claim clause_numbers(a) == clause_numbers(b)
}
