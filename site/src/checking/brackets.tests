// A bracket that says its number again, with more in it than the number.
import ../deed/language { Language, Pair }
import ./review { Checked }
import ./verdicts { problems, reviewed, warned_words }

fn pair(estonian: Str, english: Str) -> Checked { reviewed(Pair { estonian, english }) }

test "a lead-in doesn't hide words that contradict their figure" {
  english = "EUR 185,000 (in words: one hundred and fifty-eight thousand)"
  checked = pair("185 000 eurot", english)
  expect problems(checked) is [:flaw(:words_differ(_))]
  expect warned_words(checked) == Pair<Text> { estonian: "", english }
}

test "nor does a remark" {
  estonian = "185 000 eurot (sada viiskümmend kaheksa tuhat eurot, sh käibemaks)"
  english = "EUR 185,000 (one hundred and fifty-eight thousand euros, including VAT)"
  checked = pair(estonian, english)
  expect problems(checked) is [:flaw(:words_differ(_))]
  expect warned_words(checked) == Pair<Text> { estonian, english }
}

test "one unknown word before thousands or millions is a misspelling" {
  (estonian, english) = each(
    ("185 000 eurot (sadaviiskümendkaheksa tuhat)", "EUR 185,000"),
    ("2 000 000 dollarit (kask miljonit USA dollarit)", "USD 2,000,000"),
    ("40 000 eurot", "EUR 40,000 (in words: fourty thousand euros only, including VAT)"),
    ("2 000 000 JPY", "JPY 2,000,000 (tow million Japanese yen)"),
  )
  expect problems(pair(estonian, english)) == [:flaw(:unreadable_words)]
}

test "words that agree get no warning, and nor does a bracket that says something else" {
  (estonian, english) = each(
    (
      "185 000 (sõnadega: sada kaheksakümmend viis tuhat) eurot",
      "EUR 185,000 (in words one hundred and eighty-five thousand euros, including VAT)",
    ),
    ("1 200 000 eurot", "EUR 1,200,000 (one million, two hundred thousand euros)"),
    ("185 000 eurot (kaks osamakset)", "EUR 185,000 (two instalments)"),
    (
      "185 000 eurot (millest kümme tuhat eurot on tasutud)",
      "EUR 185,000 (of which ten thousand euros is paid)",
    ),
  )
  expect problems(pair(estonian, english)) == []
}

test "a remark's figures are compared with the translation" {
  checked = pair(
    "185 000 eurot (sada kaheksakümmend viis tuhat eurot, sh käibemaks 35 000 eurot)",
    "EUR 185,000 (one hundred and eighty-five thousand euros, including VAT of EUR 53,000)",
  )
  expect problems(checked) == [:disagreement(:amount)]
  expect warned_words(checked) == Pair { estonian: "35 000 eurot", english: "EUR 53,000" }
}
