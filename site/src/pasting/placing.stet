// Makes clauses of the pasted pairs, in a new deed or among those of the open one.
import ../deed/citing { labels_in_use }
import ../deed/deed { Clause, Deed, Kind }
import ../deed/language { Language, Pair }
import ./linking { Labels, choose_labels, label_of, with_references }
import ./pairing { Paired }

pub type Destination = new_deed | after(id: Int)

// The position of the first pasted clause. Another tab may have deleted the one that it follows.
pub fn Destination.start_in(self, open: Deed) -> Size? {
  match self {
    :new_deed => 0
    :after(id) => (try open.position(id)) + 1
  }
}

spec fn is_made_of(clause: Clause, pair: Paired, labels: Labels) -> Bool {
  clause.label == label_of(pair, labels) and every language: Language {
    clause.text.side(language) == with_references(pair, language, labels)
  }
}

// The deed with each pair in its place, and a reference for each ticked citation.
pub fn place_pairs(open: Deed, pairs: [Paired], destination: Destination) -> Deed? {
  claim (result is none) == (destination is :after(id) and open.clauses.all(it => it.id != id))

  // The terms stay, and so do the open deed's clauses, unless it's replaced.
  spec kept = if destination == :new_deed { [] } else { open.clauses }
  claim if result is some(deed) and destination.start_in(open) is some(start) {
    deed.terms == open.terms
      and deed.clauses.size == kept.size + pairs.size
      and deed.clauses[..start] == kept[..start]
      and deed.clauses[start + pairs.size..] == kept[start..]
  }

  // Each pair is one clause, in order.
  claim if result is some(deed) and destination.start_in(open) is some(start) {
    any labels: Labels {
      every at, pair in pairs { is_made_of(deed.clauses[start + at], pair, labels) }
    }
  }

  // No new label is one that an old clause has, so a reference to that clause still finds just it.
  claim if result is some(deed) and destination.start_in(open) is some(start) {
    every at in 0..pairs.size {
      label = deed.clauses[start + at].label
      label == "" or every other in kept { other.label != label }
    }
  }

  start = try destination.start_in(open)
  var deed = if destination == :new_deed { Deed() } else { open }
  deed.terms = open.terms
  labels = choose_labels(pairs, labels_in_use(deed))
  for done, pair in pairs {
    invariant every at in 0..done { is_made_of(deed.clauses[start + at], pairs[at], labels) }

    text = Pair.of(language => with_references(pair, language, labels))
    deed.insert(start + done, kind_of(pair, start + done), text, label: label_of(pair, labels))
  }

  deed
}

fn kind_of(pair: Paired, position: Int) -> Kind {
  match pair.number() {
    none => if position == 0 { :title } else { :unnumbered }
    some((_, 0, _)) => :heading
    some((_, _, 0)) => :clause
    some(_) => :subclause
  }
}
