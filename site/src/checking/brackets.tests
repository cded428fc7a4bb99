// A bracket that says its number again, with more in it than the number.
import ../deed/builders { term_of }
import ../deed/language { Language, Pair }
import ../reading/spelling { EnglishStyle, Groups, joined, spell_english, spell_estonian }
import ./review { Checked }
import ./verdicts { problems, reviewed, warned_words }

test "a lead-in doesn't hide words that contradict their figure" {
  english = "EUR 185,000 (in words: one hundred and fifty-eight thousand)"
  checked = reviewed("185 000 eurot", english)
  expect problems(checked) is [:flaw(:words_differ(_))]
  expect warned_words(checked) == Pair<Text> { estonian: "", english }
}

test "a remark doesn't hide words that contradict their figure" {
  estonian = "185 000 eurot (sada viiskümmend kaheksa tuhat eurot, sh käibemaks)"
  english = "EUR 185,000 (one hundred and fifty-eight thousand euros, including VAT)"
  checked = reviewed(estonian, english)
  expect problems(checked) is [:flaw(:words_differ(_))]
  expect warned_words(checked) == Pair<Text> { estonian, english }
}

test "one unknown word before thousands or millions is a misspelling" {
  (estonian, english) = each(
    ("185 000 eurot (sadaviiskümendkaheksa tuhat)", "EUR 185,000"),
    ("66 000 eurot (kuuskümend kuus tuhat)", "EUR 66,000"),
    ("2 000 000 dollarit (kask miljonit USA dollarit)", "USD 2,000,000"),
    ("40 000 eurot", "EUR 40,000 (in words: fourty thousand euros only, including VAT)"),
    ("2 000 000 JPY", "JPY 2,000,000 (tow million Japanese yen)"),
  )
  expect problems(reviewed(estonian, english)) == [:flaw(:unreadable_words)]
}

test "words that agree get no warning, and nor does a bracket that says something else" {
  (estonian, english) = each(
    (
      "185 000 (sõnadega: sada kaheksakümmend viis tuhat) eurot",
      "EUR 185,000 (in words one hundred and eighty-five thousand euros, including VAT)",
    ),
    ("1 200 000 eurot", "EUR 1,200,000 (one million, two hundred thousand euros)"),
    ("185 000 eurot (kaks osamakset)", "EUR 185,000 (two instalments)"),
    (
      "185 000 eurot (millest kümme tuhat eurot on tasutud)",
      "EUR 185,000 (of which ten thousand euros is paid)",
    ),
  )
  expect problems(reviewed(estonian, english)) == []
}

test "a remark's figures are compared with the translation" {
  checked = reviewed(
    "185 000 eurot (sada kaheksakümmend viis tuhat eurot, sh käibemaks 35 000 eurot)",
    "EUR 185,000 (one hundred and eighty-five thousand euros, including VAT of EUR 53,000)",
  )
  expect problems(checked) == [:disagreement(:amount)]
  expect warned_words(checked) == Pair { estonian: "35 000 eurot", english: "EUR 53,000" }
}

// Each has its translation, and some mention things of their own.
const lead_ins: List<(Text, Text)> = [
  ("", ""),
  ("sõnadega ", "in words "),
  ("sõnadega: ", "in words: "),
  ("Sõnadega, ", "In words, "),
  ("see on, kokku (neto): ", "that is, in all (net): "),
  ("hind: sõnadega ", "price: in words "),
  ("punkti 3.1 järgi: ", "under clause 3.1: "),
]

const remarks: List<(Text, Text)> = [
  ("", ""),
  (", neto", ", net"),
  (", sh käibemaks", ", including VAT"),
  (", kaks osamakset", ", two instalments"),
  (", kakskümmend neli osamakset, võrdsed", ", twenty-four instalments, all equal"),
  (", sh tuhat eurot", ", including a thousand euros"),
  (", kümme protsenti sellest kohe", ", ten percent of it at once"),
  (", sh 35 (kolmkümmend viis, neto) eurot", ", of which EUR 35 (thirty-five, net)"),
  (", tasu: kolm eurot", ", fee: three euros"),
  (", tähtaeg 1. märts 2027", ", due on 1 March 2027"),
]

data Extras { lead_in: u8, remark: u8, language: Language }

fn Extras.pick(self, choices: [(Text, Text)], at: u8) -> Pair<Text> {
  (estonian, english) = choices[at % choices.size]
  Pair { estonian, english }
}

// One side is `form`, with a lead-in at its "<" and a remark at its ">". The other is `plain`, and
// has their translations apart from it.
fn Extras.checked(self, form: Str, plain: Str) -> Checked {
  lead_in = @pick(lead_ins, if form.has('<') { @lead_in } else { 0 })
  remark = @pick(remarks, @remark)
  passages = Pair.of(side => if side == @language {
    form.replace("<", lead_in.side(side)).replace(">", remark.side(side))
  } else {
    "{plain}; {lead_in.side(side)}x{remark.side(side)}"
  })

  reviewed(passages.estonian, passages.english)
}

// Any warning is about the words, and is on their side alone.
fn Extras.expect_checked(self, form: Str, plain: Str, is_right: Bool) {
  checked = @checked(form, plain)
  if is_right {
    expect problems(checked) == []
  } else {
    expect problems(checked) is [:flaw(:words_differ(_))]
    expect warned_words(checked).side(@language.other()) == ""
  }
}

// F is the figure, and W its words.
const sum_forms = Pair {
  estonian: "F eurot (<W eurot>)|F (<W>) eurot|€F (<W>)|W eurot (F eurot>)|W eurot (F>)",
  english: "EUR F (<W euros>)|F (<W>) euros|€F (<W euros only>)|EUR F (<W>)|W euros (EUR F>)",
}

test "a sum is warned of just when its words differ, whatever else its bracket has" (
  numbers: (Groups, Groups),
  style: EnglishStyle,
  extras: Extras,
) {
  own = joined(numbers.0)
  for said in [own, joined(numbers.1)] {
    words = Pair {
      estonian: spell_estonian(said, :nominative),
      english: spell_english(said, style),
    }

    // Beside a sum, "kuus" alone is as likely to mean "per month".
    if words.side(extras.language) == "kuus" { continue }
    for form in sum_forms.side(extras.language).split('|') {
      text = form.replace("F", "{own}").replace("W", words.side(extras.language))
      extras.expect_checked(text, "{own} EUR", said == own)
    }
  }
}

// Each is a form, its plain translation, and then its right words and some wrong ones.
const other_forms: List<(Language, Text, Text, Text, Text)> = [
  (:estonian, "10 (<W>) tööpäeva", "10 working days", "kümme", "viisteist"),
  (:english, "5% (<W per cent>)", "5%", "five", "six"),
  (:english, "2 (<W>) million euros", "2 000 000 eurot", "two", "three"),
  (:estonian, "5 (viis) eurot ja 50 (<W>) senti", "€5.50", "viiskümmend", "viisteist"),
  (:english, "5 (<W>) euros and 50 (fifty) cents", "5,50 eurot", "five", "nine"),
  (:estonian, "1/3 (<üks W>)", "1/3", "kolmandik", "neljandik"),
  (:english, "1/3 share (<one W>)", "1/3", "third", "half"),
  (:english, "one W (1/3>)", "1/3", "third", "half"),
  (:estonian, "08.01.2027 (<W jaanuaril 2027>)", "08.01.2027", "kaheksandal", "üheksandal"),
  (:english, "8 January 2027 (<the W of January, 2027>)", "08.01.2027", "eighth", "ninth"),
  (:english, "the 8th (<W>) of January 2027", "08.01.2027", "eighth", "ninth"),
  (:english, "8 January 2027 (<two thousand and W>)", "08.01.2027", "twenty-seven", "seven"),
]

test "a count, a share or a date is warned of just when its words differ, whatever else its bracket has" (
  extras: Extras,
) {
  for (language, form, plain, right, wrong) in other_forms {
    for words in [right, wrong] {
      Extras { ..extras, language }.expect_checked(form.replace("W", words), plain, words == right)
    }
  }
}

type Thousands = Int where 1 <= it <= 999

test "a slip in any word before the thousands is warned of, whatever else the bracket has" (
  count: Thousands,
  at: u8,
  extras: Extras,
) {
  var words = if extras.language == :english {
    spell_english(count, :bare).split(' ').map(word => "{word}")
  } else {
    spell_estonian(count, :nominative).split(' ').map(word => "{word}")
  }

  words[at % words.size].add("q")
  words.push(if extras.language == :english { "thousand" } else { "tuhat" })
  for form in sum_forms.side(extras.language).split('|').filter(form => form.has('<')) {
    text = form.replace("F", "{count}000").replace("W", words.join(" "))
    found = problems(extras.checked(text, "{count}000 EUR"))
    if extras.pick(remarks, extras.remark).english == ", fee: three euros" {
      // The slip is then part of a lead-in, and it's the three euros that don't match.
      expect found is [:disagreement(:amount), :flaw(:words_differ(_))]
    } else {
      expect found == [:flaw(:unreadable_words)]
    }
  }
}

test "a bracket with a comma or a colon that doesn't say its number again is left alone" {
  (estonian, english) = each(
    ("500 eurot (kuus, sh vesi)", "EUR 500 (per month, with water)"),
    ("üür kuus (500 eurot, sh vesi)", "monthly rent (EUR 500, with water)"),
    ("500 (neto, ilma maksuta) eurot", "500 (net, without tax) euros"),
    ("500 eurot (märkus: neto) kuus", "EUR 500 (note: net) per month"),
    ("sada eurot (käibemaks: 20 eurot)", "EUR 100, and EUR 20 of VAT"),
    ("500 eurot (intress (määr: viis protsenti, aastas))", "EUR 500 at 5%"),
    ("900 000 eurot (ligi miljon eurot)", "EUR 900,000 (nearly a million euros)"),
    ("5000 eurot (millest tuhat eurot on tasutud)", "EUR 5000, less EUR 1000"),
    ("08.01.2027 (hiljemalt: 09.01.2027)", "8 January 2027 (9 January 2027, at the latest)"),
  )
  expect problems(reviewed(estonian, english)) == []
}

test "more of a number after a comma is no remark" {
  (estonian, english) = each(
    ("1 000 000 eurot (üks miljon, kakssada tuhat)", "EUR 1,000,000"),
    ("1 000 000 eurot", "EUR 1,000,000 (one million, two hundrd thousand euros)"),
    ("100 eurot", "EUR 100 (one hundred euros, and fifty whole cents)"),
  )
  expect problems(reviewed(estonian, english)) == [:flaw(:unreadable_words)]
}

test "cents after a comma are part of the sum" {
  words = "(one hundred euros, {each("50", "fifty", "and fifty")} cents{each("", ", net")})"
  expect problems(reviewed("100,50 eurot", "EUR 100.50 {words}")) == []
  expect problems(reviewed("100 eurot", "EUR 100 {words}")) is [:flaw(:words_differ(_))]
}

test "a term or a reference among the extra words is still found" {
  estonian = "5 (@hind järgi: viis, mille tasub Ostja) eurot"
  checked = reviewed(estonian, "EUR 5", [term_of("Ostja", "Buyer")])
  expect warned_words(checked) == Pair { estonian: "@hind+Ostja", english: "" }
}
