import ../reading/glossary { Glossary }
import ../reading/mentions { find_mentions }
import ./letters { letters_of }

// The passage with brackets round each match, in a deed that has a clause labelled "hind".
fn found(find: Str, passage: Str) -> Text {
  mentions = find_mentions(passage, :estonian, Glossary([], :estonian), ["hind"])
  var shown = "", at = 0
  for span in match_spans(letters_of(find), letters_of(passage, mentions)) {
    shown.add("{passage[at..span.start]}[{span.of(passage)}]")
    at = span.end
  }

  shown + passage[at..]
}

test "a match may be part of a word, and matches go from left to right without overlapping" {
  expect found("Tallinn", "Tallinna notar, Tallinn") == "[Tallinn]a notar, [Tallinn]"
  expect found("__", "_____") == "[__][__]_"
  expect found("aab", "aaabaab") == "a[aab][aab]"
  expect found("Mari Maasikas", "Mari") == "Mari"
}

test "capitals and accents have to match, and no character is a wildcard" {
  find = each("müüja", "Muuja", "Mõõja", "Müüj.", "M*", "M?üja", "[M]", "\\w", "", "\u{ad}")
  expect found(find, "Müüja") == "Müüja"
  expect found(".*", "a.*b") == "a[.*]b"
}

test "a space and a no-break space match each other, one for one" {
  gaps = [" ", "\u{a0}", "\u{202f}", "\u{2007}", "\u{2009}"]
  (typed, sought) = (gaps[each(0..5)], gaps[each(0..5)])
  expect found("185{sought}000", "on 185{typed}000 €") == "on [185{typed}000] €"
  expect found(sought, "a{typed}{typed}b") == "a[{typed}][{typed}]b"
  expect found("a{sought}b", "a  b a\nb a\tb ab") == "a  b a\nb a\tb ab"
}

test "an accent that was typed apart belongs to its letter" {
  apart = "Mu\u{308}u\u{308}"
  expect found("Müü", "{apart}ja") == "[{apart}]ja"
  expect found(apart, "Müüja") == "[Müü]ja"
  expect found(each("Mu", "u", "\u{308}"), apart) == apart
}

test "what a word processor hides in a name doesn't hide the name" {
  expect found("Maasikas", "\u{feff}Maa\u{ad}si\u{200b}kas\u{ad}")
    == "\u{feff}[Maa\u{ad}si\u{200b}kas]\u{ad}"
  expect found("Maa\u{ad}sikas", "Maasikas") == "[Maasikas]"
  expect found("12-5", "12\u{2011}5, 12–5") == "[12\u{2011}5], 12–5"
}

test "no match has any part of a reference, but an email address is wording" {
  expect found("hind", "hind @hind, p@hind, @hindu, mari@hind.ee")
    == "[hind] @hind, p@hind, @hindu, mari@[hind].ee"
  expect found(each("@hind", "s @", "d n", "s  n", "s n"), "Punktis @hind nimetatud")
    == "Punktis @hind nimetatud"
  expect found(" ", "p @hind ja") == "p[ ]@hind[ ]ja"

  // What overlaps a reference doesn't use up the wording after it.
  expect found("d d", "@hind d d") == "@hind [d d]"
}
