// Writes one share into a clause and its translation, in any of the ways that each language
// accepts.
import ../deed/language { Language, Pair }
import ../reading/spelling { Groups, joined }
import ./verdicts { filled_in, problems, reviewed, warned_words }

const sentences: List<(Text, Text)> = [
  ("_", "_"),
  ("Müüjale kuulub _ mõttelist osa.", "The seller owns a _ legal share."),
  ("Osa (_) hind on 500 eurot.", "The share (_) costs EUR 500."),
  ("Osa suurus on _\n100 aktsiat jääb alles.", "The share is _\n100 shares remain."),
  ("Ostja saab _ 1. märtsil 2027.", "On 1 March 2027, the buyer gets _."),
]

// "," stands for the convention's own mark between thousands.
const separators: List<Text> = ["", ",", " ", "\u{a0}", "\u{2009}", "\u{202f}", "'", "’"]

fn grouped(number: Int, language: Language, pick: u8) -> Text {
  mark =
    separators[pick % separators.size].replace(",", if language == :english { "," } else { "." })
  number.with_commas().replace(",", mark)
}

test "two shares agree just when both of their numbers do" (
  numbers: (Groups, Groups),
  picks: Pair<(u8, u8)>,
  sentence: u8,
) {
  own = (joined(numbers.0) + 1, joined(numbers.1) + 1)
  for other in [own, (own.0 + 1, own.1), (own.0, own.1 + 1), (own.0 * 2, own.1 * 2)] {
    phrases = Pair.of(language => {
      (numerator, denominator) = if language == :english { other } else { own }
      marks = picks.side(language)
      "{grouped(numerator, language, marks.0)}/{grouped(denominator, language, marks.1)}"
    })

    checked = filled_in(sentences[sentence % sentences.size], phrases)
    if other == own {
      expect problems(checked) == []
    } else {
      expect warned_words(checked) == phrases
    }
  }
}

type Small = Int where 1 <= it <= 999

test "a figure after a share stays with its own unit" (
  share: (Small, Small),
  count: Groups,
  pick: u8,
) {
  (estonian, english) =
    each(("_ eurost", "EUR _"), ("_€", "_ euros"), ("_,50 eurost", "€_.50"), ("_ m²", "_ m²"))
  number = joined(count)
  expect problems(reviewed(Pair {
    estonian: "{share.0}/{share.1} {estonian.replace("_", grouped(number, :estonian, pick))}",
    english: "{share.0}/{share.1} of {english.replace("_", grouped(number, :english, pick))}",
  })) == []
}

test "a figure after a share stays with its own words, and an area may be a share's number" {
  (estonian, english) = each(
    ("1/2 500 (viissada eurot)", "1/2 of EUR 500"),
    ("1/2 500 (viiesaja) aktsiast", "1/2 of 500 shares"),
    ("64,5/1 234,50", "64.50/1,234.5"),
  )
  expect problems(reviewed(Pair { estonian, english })) == []
}

test "a document's number is still compared by its spelling" {
  (estonian, english) = each(("007/2027", "7/2027"), ("1/03", "1/3"), ("1/2/3", "1/2/03"))
  expect problems(reviewed(Pair { estonian, english })) == [:disagreement(:code)]
}
