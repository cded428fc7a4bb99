// Short ways for tests to build deeds.
import ./deed { Deed, Kind }
import ./language { Pair }

pub fn deed_of(clauses: [(Kind, Str, Str)]) -> Deed {
  var built = Deed()
  for (kind, estonian, english) in clauses {
    built.insert(built.clauses.size, kind, Pair { estonian, english })
  }

  built
}
