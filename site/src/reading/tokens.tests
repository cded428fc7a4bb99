fn split(text: Str) -> Text { tokenize(text).map(token => token.text).join("|") }

test "a figure keeps its separators, but not the punctuation after it" {
  expect split("Hind on 185\u{a0}000,50 eurot.") == "Hind|on|185 000,50|eurot|."
  expect split("€1’500.00, by 08/01/2027.") == "€|1'500.00|,|by|08/01/2027|."
}

test "a space joins only groups of thousands" {
  expect split("1 250 000") == "1 250 000"
  expect split("2027 500") == "2027|500"
  expect split("1.2 500") == "1.2|500"
  expect split("8 2027") == "8|2027"
}

test "a date's last figure isn't joined to the sum after it" {
  expect split("2027-03-18 500") == "2027|-|03|-|18|500"
  expect split("2027-18 500") == "2027|-|18 500"
}

test "an email address isn't a reference" {
  references = tokenize("mari@example.ee (@üür_2).").filter(token => token.kind == :reference)
  expect references.map(token => token.text) == ["@üür_2"]
}

test "a letter is the same whether its accent was typed with it or after it" {
  expect split("Mu\u{308}u\u{308}ja") == "Müüja"
}

test "the tokens hold all of a text but its spaces" (text: Text) {
  kept = tokenize(text).map(token => token.span.of(text)).join("")
  expect unicode.words(kept).join("") == unicode.words(text).join("")
}
