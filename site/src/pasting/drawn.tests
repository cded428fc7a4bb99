// Pastes drawn boxes into drawn deeds, and compares what prints with a plain model of the rules.
import ../deed/deed { Deed, Kind }
import ../deed/language { Language, Pair }
import ../deed/numbering { clause_numbers }
import ../reading/tokens { tokenize }
import ./examples { printed }
import ./pairing { pair_up }
import ./placing { Destination, place_pairs }
import ./ticks { TextBox }

// With so few numbers, the boxes often share one, repeat one or cite one.
const numbers: List<Text> = ["1", "1.1", "1.1.1", "1.2", "1.10", "2", "2.1", "10.1.1"]

// These are what labels are made of, so new ones often clash with them.
const words: List<Text> = ["hind", "hind2", "punkt", "1_1", "1_2", "jääk"]

data DrawnLine { number: u8?, word: u8, cited: u8, is_toggled: Bool, spacing: u8 }
data DrawnClause { label: u8?, cited: u8 }

type DrawnBox = List<DrawnLine> where it.size <= 8
type DrawnDeed = List<DrawnClause> where it.size <= 4

fn pick(choices: [Text], at: u8) -> Text { choices[at % choices.size] }

// A line as the rules have it. `order` is the position in `numbers` of the last one taken, and then
// how many lines have come since. The passage is `start`, a citation and a full stop.
data Expected { order: (Int, Int), start: Text, cited: Int, is_ticked: Bool }

fn fill(drawn: DrawnBox, language: Language) -> (TextBox, List<Expected>) {
  var text = "", expected = List<Expected>(), order = (-1, 0)
  for at, line in drawn {
    opening =
      line.number.map(it => pick(numbers, it) + pick([". ", "\t", ".\u{a0} "], line.spacing))
    rank = line.number.map(it => it % numbers.size) else -1
    order = if rank > order.0 { (rank, 0) } else { (order.0, order.1 + 1) }
    body = "{pick(words, line.word)} {language.tag}{at} clause "
    cited = line.cited % numbers.size
    text.add(
      " {opening else ""}{body}{numbers[cited]}.{pick(["\n", "\r\n", " \n\t\n"], line.spacing / 3)}"
    )
    expected.push(Expected {
      order,
      start: if order.1 == 0 { body } else { "{opening else ""}{body}".replace("\t", " ") },
      cited,
      is_ticked: numbers[cited].has('.') != line.is_toggled,
    })
  }

  var box = TextBox(language)
  box.retype(text, text.size)
  for at, line in box.lines() {
    if drawn[at].is_toggled { box.toggle(line, line.citations[0]) }
  }

  (box, expected)
}

fn open_deed(drawn: DrawnDeed) -> Deed {
  var deed = Deed()
  for at, clause in drawn {
    text: Pair<Text> = Pair { estonian: "@{pick(words, clause.cited)}", english: "" }
    deed.insert(at, Kind.clause, text, label: clause.label.map(it => pick(words, it)) else "")
  }

  deed
}

// The id of the clause whose number each of these prints, if its reference isn't broken.
fn cited_ids(deed: Deed, ids: [Int]) -> List<Int?> {
  (texts, numbered) = (printed(deed, :estonian), clause_numbers(deed))
  ids.map(id => {
    text = texts[deed.position(id) else panic("no clause is lost")]
    numbered.find(text).map(at => deed.clauses[at].id)
  })
}

test "each line lands once beside its partner, and every reference means its own clause" (
  estonian: DrawnBox,
  english: DrawnBox,
  clauses: DrawnDeed,
  place: u8,
) {
  open = open_deed(clauses)
  start = place % (open.clauses.size + 1)
  destination: Destination = if start == 0 { :new_deed } else { :after(open.clauses[start - 1].id) }
  filled = Pair { estonian: fill(estonian, :estonian), english: fill(english, :english) }
  pairs = pair_up(filled.estonian.0.lines(), filled.english.0.lines())
  deed = place_pairs(open, pairs, destination) else panic("the place is there")

  orders =
    Set.of((filled.estonian.1 + filled.english.1).map(line => line.order)).map(it => it).sorted()
  kept = if start == 0 { [] } else { open.clauses.map(clause => clause.id) }
  expect deed.clauses.size == kept.size + orders.size
  expect cited_ids(deed, kept) == cited_ids(open, kept)
  for at, order in orders {
    level = if order.1 == 0 { numbers[order.0].split('.').list().size } else { 0 }
    expect deed.clauses[start + at].kind.level == level
    for language in Language.all {
      shown = printed(deed, language)[start + at]
      line = filled.side(language).1.first_where(it => it.order == order) else {
        expect shown == ""
        continue
      }

      if not line.is_ticked {
        expect shown == "{line.start}{numbers[line.cited]}."
      } else if orders.find((line.cited, 0)) is some(target) {
        expect shown == "{line.start}{clause_numbers(deed)[start + target] else "none"}."
      } else {
        broken = "{line.start}[?{numbers[line.cited].replace(".", "_")}]."
        expect shown.replace("__]", "]").replace("_]", "]") == broken
      }
    }
  }
}

const scraps: List<Text> = [
  "1",
  "1.1",
  "2.",
  "99",
  ".",
  ",",
  " ",
  "\t",
  "\n",
  "\r\n",
  "\u{a0}",
  "\u{200e}",
  "p",
  "punkt ",
  "ja",
  "-",
  "(",
  ")",
  "@",
  "_",
  "õ",
  "\u{303}",
  "\u{ad}",
  "märtsil",
  "%",
  "EUR",
  "500",
]

test "whatever the boxes hold, each ticked citation is read back as one reference" (
  picks: List<u8>,
) {
  text = picks.map(it => pick(scraps, it)).join("")
  var box = TextBox(:estonian)
  box.retype(text, text.size)
  for line in box.lines() {
    for citation in line.citations.filter(it => not it.is_ticked) { box.toggle(line, citation) }
  }

  deed = place_pairs(Deed(), pair_up(box.lines(), []), :new_deed) else panic("the place is there")
  for at, line in box.lines() {
    expect reference_count(deed.clauses[at].text.estonian)
      == reference_count(line.passage()) + line.citations.size
  }
}

fn reference_count(text: Str) -> Int { tokenize(text).count(token => token.kind == :reference) }
