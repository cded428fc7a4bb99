import unicode
import ../deed/numbering { dotted }

// Expects the citations to be just the numbers that are in square brackets.
fn expect_cited(marked: Str, language: Language) {
  text = marked.replace("[", "").replace("]", "")
  var found = "", at = 0
  for citation in find_citations(text, language) {
    found.add("{text[at..citation.span.start]}[{dotted(citation.number)}]")
    at = citation.span.end
  }

  expect "{found}{text[at..]}" == marked
}

test "a number is a citation after any form of punkt, p, clause or section, with or without capitals" {
  estonian = "punkt punkti punktis punktist punktile punktiga punktini punktid punktide punktides punktidega punkte punktes punktisid punktiski punktigi"
  others =
    "p p. pp pp. p-d p-s p-des clause clauses subclause subclauses sub-clause section sections"
  for word in "{estonian} ala{estonian.replace(" ", " ala")} {others}".words() {
    for language in Language.all {
      expect_cited("{word} [2], ({unicode.upper(word)}\u{a0}[2.10]) {word} [9.1.99].", language)
    }
  }
}

test "a number is no citation after a word such as lõige or article" {
  word = each("", "punktiir", "müügipunkt", "lõige", "§", "article", "subsection", "this clause,")
  for language in Language.all { expect_cited("{word} 1.1 ja 1.2", language) }
}

test "each further number in a citation's list is a citation" {
  for joiner in [
    ", ",
    ",",
    "-",
    " – ",
    "–",
    "—",
    "\u{2011}",
    " ja ",
    " ning ",
    " või ",
    " kuni ",
    " and ",
    " or ",
    " TO ",
    ", and ",
    " ja/või ",
    ". ja ",
    ".-",
    "(a)(ii) and ",
  ] {
    for language in Language.all {
      expect_cited("p [1.1]{joiner}[2]{joiner}[3.1.2] 4.1 ja 4.2", language)
    }
  }

  expect_cited("punkt [1.1]. 2.1 ja punkt [1.2] ja lisa 1.3; punkt [3]; [4]", :estonian)
}

test "what isn't a clause's number is passed over, and its list goes on" {
  other = each("1.1.1.1", "1.1a", "1.1¹", "1.1_", "101", "1.01", "0", "2,500", "1.1/2")
  expect_cited("clauses {other} and [1.2]", :english)
}

test "a date or a figure with a unit is never a citation" {
  for figure in [
    "8. jaanuaril 2027",
    "1. märtsiks",
    "1.1.2027",
    "30 päeva",
    "5 (viis) tööpäeva",
    "1,5%",
    "2.5 ha",
    "1.5 miljonit eurot",
    "18 500 eurot",
    "50 € 5 päeva jooksul",
    "5–10 päeva",
  ] {
    expect_cited("punkt {figure}, punkt [1.1] ja {figure} ja 2", :estonian)
  }

  for figure in [
    "1 March 2027", "8th of May", "1.1%", "2.5 per cent", "1.5 million euros", "10 working days",
    "64.5 m²", "1.5-2.5%", "10-day",
  ] {
    expect_cited("clause {figure}, clause [1.1] to {figure} or 2", :english)
  }
}

test "a citation can be followed by a sum, or touch its word" {
  expect_cited("punktis [3.1] EUR 500, p [3.2] 500 eurot, p [3.3] – 5 eurot", :estonian)
  expect_cited("p[1.1], p.[1.2] and clause \u{200e}[1.3]\u{200e} and [1.4]", :english)
  expect find_citations("p1.1,1.2 p.1.3 p 1.4", :estonian).map(it => it.is_unspaced)
    == [true, false, false, false]
}

// What may follow each number of a list. Only a number with a word of its own is cited in it.
const trailers: List<Text> = [
  "",
  " (Price)",
  "(Purchase Price)",
  ". (Hind)",
  "(a) (Price)",
  " (Price (net), VAT; fees)",
  " (version 1.2)",
  " (1.2 and 1.3)",
  " (see clause [4.1])",
  " (punktid [4.1] (Ese) ja [4.2])",
  " ()",
]

const joiners: List<Text> = [", ", "; ", ";", "; and ", " through ", " THROUGH ", " ja ", " – "]

// None of these is more of the list.
const endings: List<Text> = [
  "", ".", "; 1.2 million euros", "; 1.1.2027", " (a) (b) and 9.9", " (Price. And 9.9", " (x) 9.9",
  " (Price). To 9.9", ") and 9.9",
]

type Part = Int where 1 <= it <= 99
data Item { number: (Part, Part), trailer: u8, joiner: u8 }

test "every number of a list is cited, and none that only stands in it or after it" (
  items: List<Item>,
  ending: u8,
) {
  var marked = "See clauses "
  for item in items {
    marked.add("[{item.number.0}.{item.number.1}]{trailers[item.trailer % trailers.size]}")
    marked.add(joiners[item.joiner % joiners.size])
  }

  expect_cited("{marked}[5.5]{endings[ending % endings.size]}", :english)
}
