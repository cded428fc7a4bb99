// Finds the clause numbers that a pasted passage cites.
import ../deed/ink { is_unseen }
import ../deed/language { Language }
import ../deed/numbering { Number }
import ../reading/clause_lists { next_in_pasted_list, runs_on }
import ../reading/dashes { is_any_dash }
import ../reading/dates { read_date }
import ../reading/estonian { is_case_of }
import ../reading/quantities { is_sum_or_rate, unit_of_figure }
import ../reading/tokens { Span, Token, is_attached_at, tokenize, word_at }
import ./numbers { number_of, parts_of }

// `is_unspaced` is for one that runs on from its word, as in "p1.1".
pub data Citation { span: Span, number: Number, is_unspaced: Bool, is_ticked: Bool }

pub fn find_citations(text: Str, language: Language) -> List<Citation> {
  // A word processor may put an invisible mark before a cross-reference.
  tokens = tokenize(text).filter(it => it.kind != :symbol or not it.text.chars.all(is_unseen))

  // A bracket in one list may have a list of its own, so several numbers can be expected at once.
  var citations = List<Citation>(), expected = Set<Int>()
  for at, token in tokens {
    rest = tokens[at..]
    if lead_size(rest) is some(size) { expected.add(at + size) }
    if not expected.has(at) or token.kind != :figure or is_date_or_amount(rest, language) {
      continue
    }

    if not runs_on(rest) {
      citations.append(numbers_in(text, token.span, tokens[at - 1]))
    }

    if next_in_pasted_list(rest) is some(size) { expected.add(at + size) }
  }

  citations
}

// The size of the word that a citation follows, if the tokens begin with one.
fn lead_size(tokens: [Token]) -> Size? {
  match word_at(tokens, 0) {
    "p" | "pp" if word_at(tokens, 1) == "." => 2
    "p" if word_at(tokens, 1) == "-" and is_ending_of_p(word_at(tokens, 2)) => 3
    "p" | "pp" | "clause" | "clauses" | "subclause" | "subclauses" | "section" | "sections" => 1
    word => if is_form_of_punkt(word.trim_prefix("ala")) { 1 } else { none }
  }
}

// A plural case is built on "punktide" or "punkte", and any form may add "gi" or "ki" for "too".
fn is_form_of_punkt(word: Str) -> Bool {
  form = word.strip_suffix("gi") else word.strip_suffix("ki") else word
  form is "punkt" | "punktid" | "punktisid"
    or ["punkti", "punktide", "punkte"].any(stem => is_case_of(form, stem))
}

// "p-d" is short for "punktid", and "p-s" for "punktis".
fn is_ending_of_p(ending: Str) -> Bool {
  is_form_of_punkt("punkti{ending}") or is_form_of_punkt("punkt{ending}")
}

fn is_date_or_amount(tokens: [Token], language: Language) -> Bool {
  // A range such as "1.5–2.5%" has its unit at the far end.
  is_range =
    is_any_dash(word_at(tokens, 1)) and is_attached_at(tokens, 1) and is_attached_at(tokens, 2)
  read_date(tokens, language) is not none
    or has_unit(tokens, language)
    or (is_range and has_unit(tokens[2..], language))
}

// The currency of "punktis 3.1 EUR 500" belongs to the next figure.
fn has_unit(tokens: [Token], language: Language) -> Bool {
  unit = unit_of_figure(tokens, language) else return false
  not unit.is_currency or not tokens[0].text.has('.') or is_sum_or_rate(tokens, language)
}

// One figure can be a list, as "1.1,1.2" is. "2,500" isn't, so all of its parts have to be numbers.
fn numbers_in(text: Str, figure: Span, before: Token) -> List<Citation> {
  var citations = List<Citation>(), start = figure.start
  for typed in figure.of(text).split(',') {
    parts = parts_of(typed) else return []
    if number_of(parts) is some(number) {
      citations.push(Citation {
        span: Span { start, end: start + typed.size },
        number,
        is_unspaced: before.kind == :word and before.span.end == start,
        is_ticked: parts.size > 1,  // A one-part number is often a statute's.
      })
    }

    start += typed.size + 1
  }

  citations
}
