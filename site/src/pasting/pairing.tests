import ./boxes { read_box }

fn paired(estonian: Str, english: Str) -> List<Text> {
  pair_up(read_box(estonian, :estonian), read_box(english, :english))
    .map(pair => "{pair.passage(:estonian)}|{pair.passage(:english)}")
}

test "lines with the same number are paired, whatever either side lacks" {
  expect paired("1.1 Ese.\n1.2 Hind.\n(a) ettemaks\n1.3 Valdus.", "1.1 Object.\n1.3 Possession.")
    == ["Ese.|Object.", "Hind.|", "(a) ettemaks|", "Valdus.|Possession."]
  expect paired("1.2 a\n1.10 b\n3. c", "1. A\n1.9 B\n1.10 C\n1.10.1 D")
    == ["|A", "a|", "|B", "b|C", "|D", "c|"]
}

test "unnumbered lines are paired in order, with those that follow the same number" {
  expect paired("a\nb\n1. c\nd\n2. e\nf", "A\n1. C\nD\nE\nF")
    == ["a|A", "b|", "c|C", "d|D", "|E", "|F", "e|", "f|"]
}

test "either box may be empty" {
  expect paired("a\n1. b", "") == ["a|", "b|"]
  expect paired("", "a\n1. b") == ["|a", "|b"]
  expect paired("", " \n") == []
}
