// Short ways for tests to build deeds.
import ./deed { Deed, Kind, Term, Wording }
import ./language { Pair }

pub fn deed_of(clauses: [(Kind, Str, Str)]) -> Deed {
  var built = Deed()
  for (kind, estonian, english) in clauses {
    built.insert(built.clauses.size, kind, Pair { estonian, english })
  }

  built
}

// Each side is a name and then its forms, as in "Ostja, Ostjale".
pub fn term_of(estonian: Str, english: Str) -> Term {
  Pair { estonian: wording_of(estonian), english: wording_of(english) }
}

fn wording_of(list: Str) -> Wording {
  words = list.split_text(", ").map(word => "{word}")
  Wording { name: words[0], forms: words[1..] }
}
