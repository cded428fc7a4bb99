// Writes the same numbers into a clause and its translation, two by two, and in either order.
import ../deed/language { Language, Pair }
import ./verdicts { problems, reviewed, underlined, warned_words }

// So few that two addresses often have the same ones.
const numbers = [1, 5, 12]

// The first three are hyphens.
const links = Pair {
  estonian: ["-", "\u{2011}", "–", " ja ", " - "],
  english: ["-", "\u{2010}", "–", " and ", " - "],
}

data Written { is_swapped: Bool, link: u8 }
data Address { house: u8, flat: u8, written: Pair<Written> }

fn Address.order(self, language: Language) -> (Int, Int) {
  (house, flat) = (numbers[@house % numbers.size], numbers[@flat % numbers.size])
  if @written.side(language).is_swapped { (flat, house) } else { (house, flat) }
}

fn Address.link(self, language: Language) -> Size { @written.side(language).link % 5 }

test "joined numbers are marked just when one side has them only the other way round" (
  addresses: List<Address>,
) {
  joined =
    Pair.of(language => addresses.filter(it => it.link(language) < 3).map(it => it.order(language)))
  var wrong = Pair.of(_ => Set<(Int, Int)>())
  for language in Language.all {
    other = joined.side(language.other())
    for (left, right) in joined.side(language) {
      if other.has((right, left)) and not other.has((left, right)) {
        wrong.side(language).add((left, right))
        wrong.side(language.other()).add((right, left))
      }
    }
  }

  passages = Pair.of(
    language => "Tallinn, "
      + addresses
        .map(address => {
          (left, right) = address.order(language)
          "Kase {left}{links.side(language)[address.link(language)]}{right}"
        })
        .join(", ")
  )
  checked = reviewed(passages.estonian, passages.english)
  expect problems(checked).size == if wrong.estonian.size == 0 { 0 } else { 1 }
  expect warned_words(checked) == Pair.of(
    language => joined.side(language)
      .filter(pair => wrong.side(language).has(pair))
      .map(((left, right)) => "{left}+{right}")
      .join("+")
  )
}

test "any two joined whole numbers keep their order, wherever they stand" (left: u32, right: u32) {
  (estonian, english) = each(
    ("Kase _, Tallinn", "(_ Kase Street)"),
    ("_ päeva", "_ days"),
    ("_ eurot", "EUR _"),
    ("asi 99999999999-_", "case _-99999999999"),
  )
  checked =
    reviewed(estonian.replace("_", "{left}-{right}"), english.replace("_", "{right}-{left}"))
  expect problems(checked).is_empty() == (left == right and not estonian.contains("99"))
}

test "order isn't compared unless a hyphen joins two whole numbers" {
  (estonian, english) = each(("1,5-2,5", "2.5-1.5"), ("5 ja 12", "12 and 5"), ("€5-€12", "€12-€5"))
  expect problems(reviewed(estonian, english)) == []
}

test "a house and a flat that have changed places are warned of" {
  expect underlined(reviewed("Kase 12-5", "Kase 5-12")) == ["12+5 / 5+12"]
  expect underlined(reviewed("Kase 12-5", "Kase 12-5")) == []
  expect underlined(reviewed("10-15 päeva", "10 to 15 days")) == []
}
