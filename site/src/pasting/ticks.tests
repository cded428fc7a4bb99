fn box_of(text: Str) -> TextBox {
  var box = TextBox(:estonian)
  box.retype(text, text.size)
  box
}

fn ticks(box: TextBox) -> List<Bool> {
  box.lines().flat_map(line => line.citations.map(citation => citation.is_ticked))
}

fn toggle_first_of(edit box: TextBox, at: Size) {
  line = box.lines()[at]
  box.toggle(line, line.citations[0])
}

// Types over the first `old_words` in the box.
fn type_over(edit box: TextBox, old_words: Str, new_words: Str) {
  (before, some(after)) = box.text.cut_text(old_words) else panic("the words are there")
  (text, caret) = ("{before}{new_words}{after}", before.size + new_words.size)
  box.retype(text, caret)
}

test "one-part numbers begin unticked, and any tick can be changed and changed back" {
  var box = box_of("p 1\n\n  1.1 p 1.1 ja 1.1.1")
  expect ticks(box) == [false, true, true]
  for at in 0..2 { toggle_first_of(edit box, at) }
  expect ticks(box) == [true, false, true]
  toggle_first_of(edit box, 1)
  expect ticks(box) == [true, true, true]
}

test "a tick outlasts edits to its own line, and even to the word before it" {
  var box = box_of("1.1 Võlaõigusseaduse punkt 2.1 kehtib")
  toggle_first_of(edit box, 0)
  for (old_words, new_words) in [
    ("1.1 ", "  1.10. "), ("kehtib", "ei kehti"), ("punkt", "pun"), ("pun", "punkt"), ("Võla", ""),
  ] {
    type_over(edit box, old_words, new_words)
  }

  expect ticks(box) == [false]
  type_over(edit box, "punkt", "punkt 2.1 ja punkt")
  expect ticks(box) == [true, false]
}

test "a citation that's typed over starts afresh" {
  var box = box_of("p 2.1")
  toggle_first_of(edit box, 0)
  type_over(edit box, "2.1", each("2.2", "2.11", "12.1"))
  expect ticks(box) == [true]
}

type Edit = add(u8) | erase(u8) | toggle(u8)

test "however lines that are all alike are added and erased, each keeps its own tick" (
  edits: List<Edit>,
) {
  line = "Vt tööde p 1.1.\n"
  var box = box_of(""), expected = List<Bool>()
  for step in edits {
    match step {
      :add(pick) => {
        at = pick % (expected.size + 1)
        expected.insert(at, true)
        box.retype(line.repeat(expected.size), (at + 1) * line.size)
      }
      _ if expected.is_empty() => continue
      :erase(pick) => {
        at = pick % expected.size
        _ = expected.remove(at)
        box.retype(line.repeat(expected.size), at * line.size)
      }
      :toggle(pick) => {
        at = pick % expected.size
        expected[at] = not expected[at]
        toggle_first_of(edit box, at)
      }
    }

    expect ticks(box) == expected
  }
}
