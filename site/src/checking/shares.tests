// Writes one share into a clause and its translation, in any of the ways that each language
// accepts.
import ../deed/language { Language, Pair }
import ../reading/spelling { Case, Groups, english_ordinal, joined, spell_english, spell_estonian }
import ./verdicts { both_read_as, filled_in, problems, reviewed, underlined, warned_words }

const sentences: List<(Text, Text)> = [
  ("_", "_"),
  ("Müüjale kuulub _ mõttelist osa.", "The seller owns a _ legal share."),
  ("Osa (_) hind on 500 eurot.", "The share (_) costs EUR 500."),
  ("Osa suurus on _\n100 aktsiat jääb alles.", "The share is _\n100 shares remain."),
  ("Ostja saab _ 1. märtsil 2027.", "On 1 March 2027, the buyer gets _."),
]

// "," stands for the convention's own mark between thousands.
const separators: List<Text> = ["", ",", " ", "\u{a0}", "\u{2009}", "\u{202f}", "'", "’"]

fn grouped(number: Int, language: Language, pick: u8) -> Text {
  mark =
    separators[pick % separators.size].replace(",", if language == :english { "," } else { "." })
  number.with_commas().replace(",", mark)
}

test "two shares agree just when both of their numbers do" (
  numbers: (Groups, Groups),
  picks: Pair<(u8, u8)>,
  sentence: u8,
) {
  own = (joined(numbers.0) + 1, joined(numbers.1) + 1)
  for other in [own, (own.0 + 1, own.1), (own.0, own.1 + 1), (own.0 * 2, own.1 * 2)] {
    phrases = Pair.of(language => {
      (numerator, denominator) = if language == :english { other } else { own }
      marks = picks.side(language)
      "{grouped(numerator, language, marks.0)}/{grouped(denominator, language, marks.1)}"
    })

    checked = filled_in(sentences[sentence % sentences.size], phrases)
    if other == own {
      expect problems(checked) == []
    } else {
      expect warned_words(checked) == phrases
    }
  }
}

type Small = Int where 1 <= it <= 999

test "a figure after a share stays with its own unit" (
  share: (Small, Small),
  count: Groups,
  pick: u8,
) {
  (estonian, english) =
    each(("_ eurost", "EUR _"), ("_€", "_ euros"), ("_,50 eurost", "€_.50"), ("_ m²", "_ m²"))
  number = joined(count)
  checked = reviewed(
    "{share.0}/{share.1} {estonian.replace("_", grouped(number, :estonian, pick))}",
    "{share.0}/{share.1} of {english.replace("_", grouped(number, :english, pick))}",
  )
  expect problems(checked) == []
}

test "a figure after a share stays with its own words, and an area may be a share's number" {
  (estonian, english) = each(
    ("1/2 500 (viissada eurot)", "1/2 of EUR 500"),
    ("1/2 500 (viiesaja) aktsiast", "1/2 of 500 shares"),
    ("64,5/1 234,50", "64.50/1,234.5"),
  )
  expect problems(reviewed(estonian, english)) == []
}

test "a number with a spare zero or two slashes is no share, and is compared by its spelling" {
  (estonian, english) = each(("007/2027", "7/2027"), ("1/03", "1/3"), ("1/2/3", "1/2/03"))
  expect problems(reviewed(estonian, english)) == [:disagreement(:code)]
}

fn in_words(numerator: Int, denominator: Int, language: Language, case: Case) -> Text {
  if language == :english {
    part: Text = if denominator == 2 { "half" } else { english_ordinal(denominator) }
    plural = if numerator == 1 { part } else { "{part}s".replace("halfs", "halves") }
    return "{spell_english(numerator, :british)} {plural}"
  }

  part = "{spell_estonian(denominator, :genitive)}ndik"
    .replace("kolmendik", "kolmandik")
    .replace("ühesaja", "saja")
  ending = if case == :genitive { "u" } else if numerator == 1 { "" } else { "ku" }
  "{spell_estonian(numerator, case)} {part}{ending}"
}

test "every share up to hundredths is warned of just when its words say another" {
  set_time_limit(120s)
  for denominator in 2..=100 {
    for numerator in 1..=denominator {
      case = Case.all[(numerator + denominator / 2) % 2]
      words = Pair.of(language => in_words(numerator, denominator, language, case))
      own = "{numerator}/{denominator}"
      for figure in [own, "{numerator - 1}/{denominator}", "{numerator}/{denominator + 1}"] {
        phrases = Pair.of(language => if numerator % 3 == Int(language) {
          "{words.side(language)} ({figure})"
        } else {
          "{figure} ({words.side(language)})"
        })

        checked = filled_in(sentences[denominator % sentences.size], phrases)
        expect both_read_as(checked, figure)
        if figure == own {
          expect problems(checked) == []
        } else {
          expect problems(checked) is [:flaw(:words_differ(_))] and warned_words(checked) == phrases
        }
      }
    }
  }
}

test "a share is checked against names such as a half or a quarter, and past its noun" {
  (estonian, english, own) = each(
    ("_ (pool)", "_ (half)", "1/2"),
    ("poole (_)", "one-half (_)", "1/2"),
    ("_ (veerand)", "_ (a quarter)", "1/4"),
    ("_ (kolmveerand)", "three-quarters (_)", "3/4"),
    ("kolm veerandit (_)", "_ (three fourths)", "3/4"),
    ("kolmandik (_)", "a third (_)", "1/3"),
    ("_ (kaks viiendikku)", "_th (two fifths)", "2/5"),
    ("_ (kahekümne esimendik)", "_ (one-twenty-first)", "1/21"),
    ("_ (kahekümnest sajandikust)", "_ (twenty one-hundredths)", "20/100"),
    ("_ (üks kolmandik mõttelist osa)", "one third legal share (_)", "1/3"),
    ("_ suurune mõtteline osa (üks kolmandik)", "_ share (one third)", "1/3"),
  )
  expect problems(filled_in((estonian, english), Pair.of(_ => "{own}"))) == []
  expect problems(filled_in((estonian, english), Pair.of(_ => "2/4")))
    == [:flaw(:words_differ(:code(own)))]
}

test "a share in words isn't read alone or past hundredths, nor are words that only look like one" {
  (estonian, english) = each(
    ("üks kolmandik", "one half"),
    ("1/125 (üks saja kahekümne viiendik)", "1/125 (one hundred and twenty-fifth)"),
    ("üks saja kahekümne viiendik (1/125)", "one one hundred and twenty-fifth (1/125)"),
    ("20/300 (kahekümne kolme sajandiku)", "20/300 (twenty three hundredths)"),
    ("1/2 (üks tuhandik)", "1/2 (one two-hundredth)"),
    ("teine pool (1/3)", "the second quarter (1/3)"),
    ("ostja poolt (1/3)", "the twenty-first (1/3)"),
    ("2/3 (teine)", "2/3 (third)"),
    ("2 1/3 (kaks ja pool)", "2, two and a half (1/3)"),
  )
  expect problems(reviewed(estonian, english)) == []
}

test "a share is compared by its two numbers, whatever their separators" {
  estonian = "645/12 345 mõttelist osa"
  expect underlined(reviewed(estonian, each("a 645/12,345 share", "a 645/12345 share"))) == []
  expect underlined(reviewed(estonian, "a 645/12,354 share")) == ["645/12 345 / 645/12,354"]
  expect underlined(reviewed("1/2 185 000 eurost", "1/2 of EUR 185,000")) == []
  expect underlined(reviewed("1/2", "2/4")) == ["1/2 / 2/4"]
}

test "a share in words has to match its figures" {
  expect underlined(reviewed("1/2 (üks kolmandik) mõttelist osa", "a 1/2 (one half) legal share"))
    == ["1/2 (üks kolmandik) / "]
  expect underlined(reviewed("kaks kolmandikku (2/3)", "2/3 (two thirds)")) == []
  expect underlined(reviewed("kolmas isik", "one third party")) == []
}
