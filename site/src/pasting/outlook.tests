import ../deed/language { Pair }
import ../deed/sample { sample_deed }
import ./examples { furniture, half_translated, pairs_of, with_a_gap }

fn told(boxes: Pair<Text>, destination: Destination = :new_deed) -> Outlook {
  outlook_of(sample_deed(), pairs_of(boxes), destination) else panic("the place is there")
}

fn listed(changed: [Renumbering]) -> Text { changed.map(it => "{it.from}>{it.to}").join(" ") }

test "each hole is told of, by the line beside it" {
  expect told(half_translated, each(Destination.new_deed, Destination.after(4))).holes == [
    Hole { language: :english, beside: "1.2 Hind." },
    Hole { language: :english, beside: "(a) ettemaks" },
  ]
  expect told(Pair { estonian: "1. \u{200b}", english: "1. Object" }).holes
    == [Hole { language: :estonian, beside: "1. Object" }]
}

test "gaps close, and only the numbers that change are told of" {
  outlook = told(with_a_gap("a", "b"))
  expect listed(outlook.renumbered) == "1.3>1.2 1.4>1.3" and outlook.displaced == []
}

test "the open deed's numbers that change are told of" {
  outlook = told(furniture, :after(4))
  expect listed(outlook.renumbered) == "7>2 7.1>2.1 7.2>2.2"
  expect listed(outlook.displaced)
    == "2>3 2.1>3.1 2.1.1>3.1.1 2.1.2>3.1.2 2.2>3.2 3>4 3.1>4.1 3.2>4.2 4>5 4.1>5.1 4.2>5.2 5>6 5.1>6.1"
  expect listed(told(half_translated, :after(11)).displaced) == "3.2>3.5"
}
