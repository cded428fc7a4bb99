// When a reference is warned of, and what tells one from an email address.
import ../deed/deed { Kind }
import ../deed/builders { deed_of }
import ../deed/language { Pair }
import ../deed/references { anchors_of }
import ./marked { as_typed }
import ./review { review_deed }
import ./verdicts { problems, underlined, warned_words }

test "an @ after a letter is warned of just when a label follows it, and no address does" {
  (start, is_letter) = each(("punktis", true), ("Töö", true), ("o\u{303}", true), ("5", false))
  (name, is_label) = each(
    ("hind", true),
    ("HIND", true),
    ("üür_2", true),
    ("twice", true),
    ("title", true),
    ("hinda", false),
    ("hin", false),
    ("üür_", false),
  )
  for (end, is_address) in [
    ("", false), (".", false), (". Ostja", false), (")", false), (" 500", false), ("-le", false),
    (".2", false), (".ee", true), (".Õ", true), ("-grupp.ee", true),
  ] {
    text = "{start}@{name}{end}"
    var deed = deed_of([(:clause, text, text)])
    for label in ["hind", "üür_2", "twice", "twice", "title"] {
      kind = if label == "title" { Kind.title } else { Kind.clause }
      deed.insert(deed.clauses.size, kind, Pair { estonian: "a", english: "a" }, label: label)
    }

    checked = review_deed(deed)[0]
    if is_letter and is_label and not is_address {
      expect problems(checked) is [:flaw(_)]
      expect warned_words(checked) == Pair.of(_ => "@{name}")
    } else {
      expect problems(checked) == []
    }

    expect as_typed(checked, :english).with_references_resolved(anchors_of(deed)).text == text
  }
}

test "a space that's missing on one side is one warning, on that side" {
  var deed = deed_of([(:clause, "punktis@hind", "clause @hind")])
  deed.set_label(1, "hind")
  checked = review_deed(deed)[0]
  expect problems(checked).size == 1
  expect warned_words(checked) == Pair { estonian: "@hind", english: "" }
}

test "a reference needs exactly one numbered clause with its label" {
  var deed = deed_of([(:clause, "@Hind", "@hind"), (:clause, "a", "a"), (:clause, "b", "b")])
  expect review_deed(deed).flat_map(underlined) == ["@Hind / @hind"]
  deed.set_label(2, "hind")
  expect review_deed(deed).flat_map(underlined) == []
  deed.set_label(3, "hind")
  expect review_deed(deed).flat_map(underlined) == ["@Hind / @hind"]
  deed.set_kind(2, :unnumbered)
  expect review_deed(deed).flat_map(underlined) == []
}
