// Puts warnings into words.
import ../deed/deed { Term }
import ../deed/language { Language }
import ../deed/references { Anchor, resolve }
import ../reading/dates { describe_date }
import ../reading/meaning { Meaning }
import ../reading/tokens { Span }
import ./quoting { Excerpt, first_words }
import ./review { Checked }
import ./warnings { Warning, times_mentioned }

// A meaning is described in the same way whichever language it was read from.
pub fn describe(meaning: Meaning, terms: [Term], anchors: [Anchor]) -> Text {
  match meaning {
    :quantity(quantity) => quantity.text()
    :numbered_day(number, kind) => "{kind.label.trim_suffix("s")} no. {number}"
    :date(date) => describe_date(date)
    :time(hour, minute) => "{hour}:{minute.zero_pad(2)}"
    :code(code) => code
    :term(at) => if terms.get(at) is some(term) {
      "{term.estonian.name} / {term.english.name}"
    } else {
      ""
    }
    :reference(label) => if resolve(label, anchors) is :found(number) {
      "clause {number}"
    } else {
      "@{label}"
    }
  }
}

pub fn headline(checked: Checked, warning: Warning, anchors: [Anchor]) -> Text {
  match warning.problem {
    :hole => match Language.all.filter(language => checked.clause.lacks(language)) {
      [language] => "The {language.label} is missing"
      else => "Nothing is typed yet"
    }
    :disagreement(topic) => match Language.all.filter(
      language => not warning.marked.side(language).is_empty()
    ) {
      [language] => {
        count = if meanings_marked(warning, language).size > 1 {
          "extra {topic.noun}s"
        } else {
          "an extra {topic.noun}"
        }

        "The {language.label} has {count}"
      }
      else => "The {topic.noun}s differ"
    }
    :swapped => "The numbers have changed places"
    :flaw(:words_differ(_)) => "The words don't match the figure"
    :flaw(:unreadable_words) => "The words don't spell a number"
    :flaw(:second_currency(_)) => "The sum has two currencies"
    :flaw(:impossible_date) => "There's no such date"
    :flaw(:missing_space) => "A space is missing before the @"
    :broken_reference(label) if resolve(label, anchors) == :ambiguous =>
      "Several clauses are labelled @{label}"
    :broken_reference(label) => "No clause is labelled @{label}"
  }
}

pub fn meanings_marked(warning: Warning, language: Language) -> List<Meaning> {
  var meanings = List<Meaning>()
  for mention in warning.marked.side(language) {
    if not meanings.has(mention.meaning) { meanings.push(mention.meaning) }
  }

  meanings
}

// How one side of a warning was read, or "" if it underlines nothing there.
pub fn readings(
  checked: Checked,
  warning: Warning,
  language: Language,
  terms: [Term],
  anchors: [Anchor],
) -> Text {
  meanings = meanings_marked(warning, language)
  if meanings.is_empty()
      or warning.problem is :hole | :broken_reference(_) | :flaw(:missing_space) {
    return ""
  }

  if warning.problem == :swapped {
    joins = Set.of(warning.marked.side(language).flat_map(mention => mention.joins))
    return "Read as {joins.map(join => "{join.left.text()}-{join.right.text()}").join("; ")}"
  }

  listed = meanings
    .map(meaning => "{describe(meaning, terms, anchors)}{tally(checked, language, meaning)}")
    .join("; ")
  match warning.problem {
    :flaw(:words_differ(said)) =>
      "Read as {listed}, but spelled as {describe(said, terms, anchors)}"
    :flaw(:second_currency(unit)) => "Read as {listed}, but also given in {unit.label}"
    else => "Read as {listed}"
  }
}

// Says how often, for what the other side has too, but fewer times.
fn tally(checked: Checked, language: Language, meaning: Meaning) -> Text {
  here = times_mentioned(checked.mentions.side(language), meaning)
  there = times_mentioned(checked.mentions.side(language.other()), meaning)
  if 0 < there < here { " ({here} times here, {there} in {language.other().label})" } else { "" }
}

const words_around = 3

// The first thing that a warning underlines, among its neighbours, or else how the passage begins.
pub fn excerpt(checked: Checked, warning: Warning, language: Language) -> Excerpt {
  text = checked.clause.text.side(language)
  marked = warning.marked.side(language)
  if warning.problem != :hole and not marked.is_empty() {
    // Numbers that have changed places are marked two by two.
    (start, end) =
      (marked[0].span.start, marked[if warning.problem == :swapped { 1 } else { 0 }].span.end)
    return Excerpt.around(text, Span { start, end }, words_around)
  }

  Excerpt { before: "", marked: "", after: first_words(text, 2 * words_around) }
}
