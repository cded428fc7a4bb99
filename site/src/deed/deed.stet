// A deed as it's typed and saved. Numbers, warnings and pages are all worked out from this.
import json { Json }
import ./ink { ink, prints_nothing }
import ./language { Language, Pair }

// `level` is how many parts a clause's number has.
pub table Kind | label: Str   | level: Int {
  title        | "Title"      | 0
  heading      | "Heading"    | 1
  clause       | "Clause"     | 2
  subclause    | "Subclause"  | 3
  unnumbered   | "Unnumbered" | 0
  signature    | "Signature"  | 0
}

pub Kind is Json

// A clause with the label "price" is cited from any other as "@price".
pub data Clause { key id: Int, kind: Kind, label: Text = "", text: Pair<Text> }

pub Clause is Json

// A defined term in one language, such as "Ostja" with its forms "Ostjale" and "Ostjat".
pub data Wording { name: Text, forms: List<Text> = [] }

pub Wording is Json

pub type Term = Pair<Wording>

pub type Deed { pub readonly clauses: List<Clause>, pub terms: List<Term> }
  // No two clauses share an id, so an edit can only reach the clause that it was meant for.
  // allow(slow-guard): a deed has some hundreds of clauses at most.
  claim every later in 0..@clauses.size {
    every earlier in 0..later { @clauses[earlier].id != @clauses[later].id }
  }

pub Deed is Json

pub fn Deed.new() -> Deed { Deed { clauses: [], terms: [] } }

pub fn Clause.lacks(self, language: Language) -> Bool {
  // A passage is missing just when it would print nothing.
  claim result == ink(@text.side(language)).is_empty()

  prints_nothing(@text.side(language))
}

pub fn Deed.position(self, id: Int) -> Size? { @clauses.find_where(clause => clause.id == id) }

// Returns the new clause's id.
pub fn Deed.insert(
  edit self,
  at: Size,
  kind: Kind,
  text: Pair<Text>,
  label: Str = "",
) -> ignorable Int {
  require at <= @clauses.size
  claim @clauses.without(at) == old @clauses and @terms == old @terms
  claim @clauses[at] == Clause { id: result, kind, label, text }

  id = (@clauses.map(clause => clause.id).max() else 0) + 1
  @clauses.insert(at, Clause { id, kind, label, text })
  id
}

pub fn Deed.remove(edit self, id: Int) {
  claim @clauses == (old @clauses).filter(clause => clause.id != id) and @terms == old @terms

  @clauses.retain(clause => clause.id != id)
}

// Moves a clause, with its translation, so that `to` other clauses come before it.
pub fn Deed.move(edit self, id: Int, to: Size) {
  claim is_permutation(@clauses, old @clauses) and @terms == old @terms

  // It lands where it was sent, or else last, and the others keep their order.
  claim every from, clause in old @clauses {
    landing = min(to, @clauses.size - 1)
    if clause.id == id {
      @clauses[landing] == clause and @clauses.without(landing) == (old @clauses).without(from)
    }
  }

  claim if (old @clauses).all(clause => clause.id != id) { @clauses == old @clauses }

  from = @position(id) else return
  clause = @clauses.remove(from)
  @clauses.insert(min(to, @clauses.size), clause)
}

pub fn Deed.set_text(edit self, id: Int, language: Language, text: Str) {
  // Typing or erasing one passage leaves every other passage as it was, and where it was.
  claim @clauses.size == old @clauses.size and @terms == old @terms
  claim every at in 0..@clauses.size {
    (before, after) = ((old @clauses)[at], @clauses[at])
    after == Clause { ..before, text: after.text } and every side: Language {
      if before.id == id and side == language {
        after.text.side(side) == text
      } else {
        after.text.side(side) == before.text.side(side)
      }
    }
  }

  at = @position(id) else return
  @clauses[at].text.side(language) = text
}

pub fn Deed.set_kind(edit self, id: Int, kind: Kind) {
  claim @clauses.size == old @clauses.size and @terms == old @terms
  claim every at, before in old @clauses {
    @clauses[at] == if before.id == id { Clause { ..before, kind } } else { before }
  }

  at = @position(id) else return
  @clauses[at].kind = kind
}

pub fn Deed.set_label(edit self, id: Int, label: Str) {
  claim @clauses.size == old @clauses.size and @terms == old @terms
  claim every at, before in old @clauses {
    @clauses[at] == if before.id == id { Clause { ..before, label } } else { before }
  }

  at = @position(id) else return
  @clauses[at].label = label
}
