// Makes clauses of the pasted pairs, in a new deed or among those of the open one.
import ../deed/citing { labels_in_use }
import ../deed/deed { Deed, Kind }
import ../deed/language { Pair }
import ./linking { choose_labels, label_of, with_references }
import ./pairing { Paired }

pub type Destination = new_deed | after(id: Int)

// The position of the first pasted clause. Another tab may have deleted the one that it follows.
pub fn Destination.start_in(self, open: Deed) -> Size? {
  match self {
    :new_deed => 0
    :after(id) => (try open.position(id)) + 1
  }
}

// The deed with each pair in its place, and a reference for each ticked citation.
pub fn place_pairs(open: Deed, pairs: [Paired], destination: Destination) -> Deed? {
  start = try destination.start_in(open)
  var deed = if destination == :new_deed { Deed() } else { open }
  deed.terms = open.terms
  labels = choose_labels(pairs, labels_in_use(deed))
  for done, pair in pairs {
    text = Pair.of(language => with_references(pair, language, labels))
    deed.insert(start + done, kind_of(pair, start + done), text, label: label_of(pair, labels))
  }

  deed
}

fn kind_of(pair: Paired, position: Int) -> Kind {
  match pair.number() {
    none => if position == 0 { :title } else { :unnumbered }
    some((_, 0, _)) => :heading
    some((_, _, 0)) => :clause
    some(_) => :subclause
  }
}
