import ../deed/numbering { dotted }

// Each line as its number or "-", then its passage, and then why a number was kept.
fn outline(text: Str, language: Language = :estonian) -> List<Text> {
  read_box(text, language).map(line => {
    number = if line.place.1 == 0 { dotted(line.place.0) } else { "-" }
    "{number}|{line.passage()}{line.misfit.map(misfit => "|{misfit.label}") else ""}"
  })
}

test "a line loses the white space at its ends, and blank lines are dropped" {
  expect outline("\u{feff} a  b\t\r\n\r\n \u{a0}\n\u{200b}\n\u{2003}c\u{a0}") == ["-|a  b", "-|c"]
  expect outline("") == []
}

test "a number of one to three parts leaves the text" {
  expect outline("1. a\n 1.1 b\n1.2.\u{a0} c\n1.2.1\td\n2\te\n2.9 f\n2.10 g\n99.99.99. 5 h")
    == ["1|a", "1.1|b", "1.2|c", "1.2.1|d", "2|e", "2.9|f", "2.10|g", "99.99.99|5 h"]
}

test "what isn't a clause's number stays at the start of its line, and isn't pointed out" {
  line = each(
    "1 a",
    "1.a",
    "1.1a b",
    "1.1",
    "1.",
    "0. a",
    "1.0 a",
    "01. a",
    "1.01 a",
    "100. a",
    "1.100 a",
    "1..1 a",
    "1.1.. a",
    ".1 a",
    "1) a",
    "1,1 a",
    "+1. a",
    "01.03.27 a",
    "1.1.2027 a",
  )
  expect outline(line) == ["-|{line}"]
}

test "a line that begins with a date keeps it, and doesn't hold up the numbers after it" {
  (language, line) = each(
    (Language.estonian, "8. jaanuaril 2027 Tallinnas"),
    (Language.estonian, "8. märtsiks"),
    (Language.estonian, "8. 1. 2027"),
    (Language.english, "8\tJanuary 2027"),
    (Language.english, "8. January 2027"),
  )
  expect outline("{line}\n1. a\n9. b\n{line}", language) == ["-|{line}", "1|a", "9|b", "-|{line}"]
}

test "a name, or a date after the number, doesn't make the number a day" {
  expect outline("1. Mai Kask\n2. 8. jaanuaril 2027\n2.1 märtsis")
    == ["1|Mai Kask", "2|8. jaanuaril 2027", "2.1|märtsis"]
  expect outline("1. May the Buyer sell?\n2. 8 January 2027", :english)
    == ["1|May the Buyer sell?", "2|8 January 2027"]
}

test "a number that's too deep or out of order is kept as text" {
  expect outline(
    "1.1 Algus\n18 500 eurot\n2027. aasta maamaks\n1.1 Kordus\n1.1.1.1 Sügav\n1. Pea\n1.2 Lõpp"
  )
    == [
      "1.1|Algus", "-|18 500 eurot", "-|2027. aasta maamaks", "-|1.1 Kordus|out of order",
      "-|1.1.1.1 Sügav|too deep", "-|1. Pea|out of order", "1.2|Lõpp",
    ]

  // Only a number that was taken counts as the last.
  expect outline("3. a\n1. b\n2. c\n9.1.1.1 d\n4. e")
    == ["3|a", "-|1. b|out of order", "-|2. c|out of order", "-|9.1.1.1 d|too deep", "4|e"]
}
