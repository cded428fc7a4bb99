// Finds all that a passage mentions which its translation has to mention too.
import ../deed/language { Language }
import ./amount { Amount }
import ./codes { is_citation, read_lettered }
import ./dashes { is_short_dash, is_typeset_hyphen }
import ./dates { read_date }
import ./glossary { Glossary }
import ./meaning { Flaw, Meaning, Quantity, Reading }
import ./ordinals { read_numbered }
import ./quantities { is_sum_or_rate, read_quantity, unit_of_figure }
import ./shares { is_denominator_at, read_share, read_spelled_share }
import ./times { read_time }
import ./tokens { Span, Token, are_in_order, tokenize }

// Two whole numbers with a hyphen between them, as a house and a flat have in "Kase 12-5".
pub data Join { left: Amount, right: Amount }

// `joins` are those that it's a part of.
pub data Mention { span: Span, meaning: Meaning, flaw: Flaw?, joins: List<Join> = [] }

pub fn find_mentions(
  text: Str,
  language: Language,
  glossary: Glossary,
  labels: [Text] = [],
) -> List<Mention> {
  // Mentions that overlapped couldn't each be underlined.
  claim are_in_order(result.map(mention => mention.span), text.size)

  tokens = tokenize(text, labels)
  var mentions = List<Mention>(), is_read = List.filled(tokens.size, false), at = 0
  while at < tokens.size {
    invariant are_in_order(
      mentions.map(mention => mention.span),
      tokens.get(at)?.span.start else text.size,
    )

    if not is_read[at] and read_at(tokens, at, language, glossary) is some(reading) {
      size = underlined_size(reading, tokens, at, language, glossary)
      for later in at + size..at + reading.size {
        is_read[later] = not reading.has_aside(tokens[later])
      }

      span = Span { start: tokens[at].span.start, end: tokens[at + size - 1].span.end }
      mentions.push(Mention { span, meaning: reading.meaning, flaw: reading.flaw })
      at += size
    } else {
      at += 1
    }
  }

  share_units(edit mentions, text)
  find_joins(edit mentions, text)
  mentions
}

// Mentions can't overlap, so one stops short of the first aside that has a mention of its own.
fn underlined_size(
  reading: Reading,
  tokens: [Token],
  start: Size,
  language: Language,
  glossary: Glossary,
) -> Size {
  claim result > 0

  var size = 1
  for at in start + 1..start + reading.size {
    if not reading.has_aside(tokens[at]) {
      size = at - start + 1
    } else if read_at(tokens, at, language, glossary) is not none {
      break
    }
  }

  size
}

// Gives both ends of a range its unit, which "100–200 eurot" and "EUR 100–200" put at opposite
// ends.
fn share_units(edit mentions: List<Mention>, text: Str) {
  claim mentions.map(mention => mention.span) == (old mentions).map(mention => mention.span)

  for at in 1..mentions.size {
    between = text[mentions[at - 1].span.end..mentions[at].span.start]
    if not is_short_dash(between) and between is not " kuni " | " to " { continue }
    (:quantity(low), :quantity(high)) =
      (mentions[at - 1].meaning, mentions[at].meaning) else continue
    mentions[at - 1].meaning = :quantity(Quantity { ..low, unit: low.unit else high.unit })
    mentions[at].meaning = :quantity(Quantity { ..high, unit: high.unit else low.unit })
  }
}

fn find_joins(edit mentions: List<Mention>, text: Str) {
  claim mentions.map(mention => mention.span) == (old mentions).map(mention => mention.span)

  for at in 1..mentions.size {
    join = join_of(mentions[at - 1], mentions[at], text) else continue
    mentions[at - 1].joins.push(join)
    mentions[at].joins.push(join)
  }
}

fn join_of(before: Mention, after: Mention, text: Str) -> Join? {
  (:quantity(left), :quantity(right)) = (before.meaning, after.meaning) else return none
  between = text[before.span.end..after.span.start]
  is_joined = (is_short_dash(between) or is_typeset_hyphen(between))
    and text[before.span.end - 1].is_digit()
    and text[after.span.start].is_digit()
    and left.amount.fraction.is_empty()
    and right.amount.fraction.is_empty()
  if is_joined { Join { left: left.amount, right: right.amount } } else { none }
}

fn read_at(tokens: [Token], at: Size, language: Language, glossary: Glossary) -> Reading? {
  (first, rest) = (tokens[at], tokens[at..])
  if first.kind is :reference | :unspaced_reference {
    flaw = if first.kind == :reference { none } else { Flaw.missing_space }
    return Reading { meaning: :reference(first.lower[1..]), size: 1, flaw }
  }

  if first.kind == :account { return Reading { meaning: :code(first.text), size: 1 } }
  word_before = if at > 0 { tokens[at - 1].lower } else { "" }
  if first.kind != :figure {
    // A term such as "Five Year Term" may begin like a figure, so the longer reading wins.
    date = if is_denominator_at(tokens, at, language) { none } else { read_date(rest, language) }
    figure =
      date else read_numbered(rest, word_before, language) else read_amount_or_code(rest, language)
    if glossary.read_term(rest) is some(term) and term.size >= (figure?.size else 0) { return term }
    return figure else read_spelled_share(tokens, at, language)
  }

  if glossary.read_term(rest) is some(term) { return term }

  // No figure goes unchecked. One that can't be read any other way is compared as it's spelled.
  as_spelled = Reading { meaning: :code(first.text), size: 1 }
  if is_citation(tokens, at) and not is_amount(rest, word_before, language) { return as_spelled }
  read_date(rest, language)
    else read_time(rest, word_before)
    else read_numbered(rest, word_before, language)
    else read_amount_or_code(rest, language)
    else as_spelled
}

// Whether a figure is an amount, though it stands where a clause's number could.
fn is_amount(tokens: [Token], word_before: Str, language: Language) -> Bool {
  is_sum_or_rate(tokens, language)
    or ((word_before == ";" or (language == :english and word_before == ","))
      and unit_of_figure(tokens, language) is not none)
}

// "EUR500" is a sum, but "12a" is more than the 12 that it begins with.
fn read_amount_or_code(tokens: [Token], language: Language) -> Reading? {
  quantity = read_quantity(tokens, language)
  if read_lettered(tokens) is some(code) and code.size > (quantity?.size else 0) { return code }
  quantity else read_share(tokens, language)
}
