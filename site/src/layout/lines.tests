import ./widths { text_width }

fn broken(text: Str, width: Int) -> Text {
  break_lines(text, width, :regular).map(line => line.of(text)).join("|")
}

// Each of "o", "n" and the digits is 500 wide, and a space is 250.
test "a line takes as many words as fit" {
  expect broken("no no no", 2250) == "no no |no"
  expect broken("no no no", 2249) == "no |no |no"
  expect broken("", 2250) == ""
}

test "a typed line break is kept, and a word that's too long is cut" {
  expect broken("no\n\nnoonnoon", 2250) == "no\n|\n|noon|noon"
}

test "a figure stays on one line" { expect broken("on 185 000", 3500) == "on |185 000" }

test "no line is wider than its column" (text: Text, weight: Weight) {
  for line in break_lines(text, 3000, weight) {
    expect text_width(line.of(text).trim_end(), weight) <= 3000
  }
}
