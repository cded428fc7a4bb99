// Compares a clause with its translation.
import ../deed/deed { Clause }
import ../deed/language { Language, Pair }
import ../deed/references { Anchor, resolve }
import ../reading/amount { Amount }
import ../reading/meaning { Flaw, Meaning, Topic }
import ../reading/mentions { Join, Mention }

pub type Mentions = Pair<List<Mention>>

pub type Problem = hole | disagreement(Topic) | swapped | flaw(Flaw) | broken_reference(label: Text)

// `marked` is what the warning underlines in each passage.
pub data Warning { problem: Problem, marked: Mentions }

pub fn times_mentioned(mentions: [Mention], meaning: Meaning) -> Int {
  mentions.count(mention => mention.meaning == meaning)
}

pub fn is_unmatched(meaning: Meaning, own: [Mention], other: [Mention]) -> Bool {
  there = times_mentioned(other, meaning)
  there == 0 or (meaning.topic().is_counted and there < times_mentioned(own, meaning))
}

fn unmatched(topic: Topic, own: [Mention], other: [Mention]) -> List<Mention> {
  own.filter(
    mention => mention.meaning.topic() == topic and is_unmatched(mention.meaning, own, other)
  )
}

// The claims count for themselves, so that a slip in the code above can't change what they say.
pub spec fn occurrences(mentions: [Mention], meaning: Meaning) -> Int {
  mentions.count(mention => mention.meaning == meaning)
}

// Whether the other passage falls short of this one: it has a figure less often, or lacks a term or
// a reference altogether.
pub spec fn is_extra(meaning: Meaning, mentions: Mentions, language: Language) -> Bool {
  here = occurrences(mentions.side(language), meaning)
  there = occurrences(mentions.side(language.other()), meaning)
  if meaning is :term(_) | :reference(_) { here > 0 and there == 0 } else { here > there }
}

pub spec fn agree(mentions: Mentions) -> Bool {
  every language: Language {
    every mention in mentions.side(language) { not is_extra(mention.meaning, mentions, language) }
  }
}

// Whether a mention is wrong whatever its translation says.
pub spec fn is_faulty(mention: Mention, anchors: [Anchor]) -> Bool {
  mention.flaw is not none
    or (mention.meaning is :reference(label)
      and anchors.count(anchor => anchor.label == label) != 1)
}

pub spec fn has_joined(mentions: [Mention], left: Amount, right: Amount) -> Bool {
  any mention in mentions { mention.joins.has(Join { left, right }) }
}

// Whether this passage joins two numbers that the other has joined only in the opposite order.
pub spec fn is_reversed(
  left: Amount,
  right: Amount,
  mentions: Mentions,
  language: Language,
) -> Bool {
  other = mentions.side(language.other())
  has_joined(mentions.side(language), left, right)
    and has_joined(other, right, left)
    and not has_joined(other, left, right)
}

// Both sides of such a pair are marked.
pub spec fn is_swapped(mention: Mention, mentions: Mentions, language: Language) -> Bool {
  any join in mention.joins {
    is_reversed(join.left, join.right, mentions, language)
      or is_reversed(join.right, join.left, mentions, language.other())
  }
}

// Exactly this is warned of: all that's beside a hole, and what's extra, swapped or faulty.
pub spec fn needs_a_look(
  mention: Mention,
  language: Language,
  clause: Clause,
  mentions: Mentions,
  anchors: [Anchor],
) -> Bool {
  has_hole = clause.lacks(:estonian) or clause.lacks(:english)
  mentions.side(language).has(mention)
    and (has_hole
      or is_extra(mention.meaning, mentions, language)
      or is_swapped(mention, mentions, language)
      or is_faulty(mention, anchors))
}

fn disagreement(topic: Topic, mentions: Mentions) -> Warning? {
  claim if agree(mentions) { result is none }
  claim every language: Language {
    every mention: Mention {
      (result is some(warning) and warning.marked.side(language).has(mention))
        == (mentions.side(language).has(mention)
          and mention.meaning.topic() == topic
          and is_extra(mention.meaning, mentions, language))
    }
  }

  estonian = unmatched(topic, mentions.estonian, mentions.english)
  english = unmatched(topic, mentions.english, mentions.estonian)
  if estonian.is_empty() and english.is_empty() { return none }
  Warning { problem: :disagreement(topic), marked: Pair { estonian, english } }
}

fn swapped_in(own: [Mention], other: [Mention]) -> List<Mention> {
  own.filter(mention => mention.joins.any(join => {
    reversed = Join { left: join.right, right: join.left }
    has_join(other, reversed) and not (has_join(other, join) and has_join(own, reversed))
  }))
}

fn has_join(mentions: [Mention], join: Join) -> Bool {
  mentions.any(mention => mention.joins.has(join))
}

// One warning marks all the numbers that have changed places, if there are any.
fn swaps(mentions: Mentions) -> List<Warning> {
  claim every language: Language {
    every mention: Mention {
      underlines(result, language, mention)
        == (mentions.side(language).has(mention) and is_swapped(mention, mentions, language))
    }
  }

  claim every warning in result { warning.problem == :swapped and marks_something(warning) }

  estonian = swapped_in(mentions.estonian, mentions.english)
  english = swapped_in(mentions.english, mentions.estonian)
  if estonian.is_empty() and english.is_empty() { return [] }
  [Warning { problem: :swapped, marked: Pair { estonian, english } }]
}

// The warnings that a passage earns by itself, whatever its translation says.
fn faults(mentions: Mentions, anchors: [Anchor]) -> List<Warning> {
  claim every language: Language {
    every mention: Mention {
      underlines(result, language, mention)
        == (mentions.side(language).has(mention) and is_faulty(mention, anchors))
    }
  }

  claim every warning in result {
    warning.problem is :flaw(_) | :broken_reference(_) and marks_something(warning)
  }

  var warnings = List<Warning>()
  for done, language in Language.all {
    invariant every side in Language.all[..done] {
      underlines_faults_in(warnings, side, mentions.side(side), anchors)
    }

    for mention in mentions.side(language) {
      invariant underlines_only_faults(warnings, mentions, anchors)

      problem = fault_in(mention, anchors) else continue
      if not warnings.any(warning => warning.problem == problem) {
        warnings.push(Warning { problem, marked: Pair { estonian: [], english: [] } })
      }

      if edit warnings.first_where(warning => warning.problem == problem) is some(warning) {
        warning.marked.side(language).push(mention)
      }
    }
  }

  warnings
}

spec fn underlines_only_faults(warnings: [Warning], mentions: Mentions, anchors: [Anchor]) -> Bool {
  every warning in warnings {
    every language: Language {
      every mention in warning.marked.side(language) {
        mentions.side(language).has(mention) and is_faulty(mention, anchors)
      }
    }
  }
}

spec fn underlines_faults_in(
  warnings: [Warning],
  language: Language,
  mentions: [Mention],
  anchors: [Anchor],
) -> Bool {
  every mention in mentions {
    if is_faulty(mention, anchors) { underlines(warnings, language, mention) }
  }
}

fn fault_in(mention: Mention, anchors: [Anchor]) -> Problem? {
  claim (result is not none) == is_faulty(mention, anchors)

  if mention.flaw is some(flaw) { return :flaw(flaw) }
  :reference(label) = mention.meaning else return none
  if resolve(label, anchors) is :found(_) { none } else { Problem.broken_reference(label) }
}

pub spec fn marks_something(warning: Warning) -> Bool {
  warning.marked.estonian.size + warning.marked.english.size > 0
}

pub spec fn underlines(warnings: [Warning], language: Language, mention: Mention) -> Bool {
  any warning in warnings { warning.marked.side(language).has(mention) }
}

fn compare(mentions: Mentions) -> List<Warning> {
  claim every language: Language {
    every mention: Mention {
      underlines(result, language, mention)
        == (mentions.side(language).has(mention) and is_extra(mention.meaning, mentions, language))
    }
  }

  claim every warning in result {
    warning.problem is :disagreement(_) and marks_something(warning)
  }

  claim result.is_empty() == agree(mentions)

  warnings = Topic.all.filter_map(topic => disagreement(topic, mentions))

  // Every meaning has a topic, and that topic's warning is the one that marks it.
  prove every language: Language {
    every mention in mentions.side(language) {
      if is_extra(mention.meaning, mentions, language) {
        disagreement(mention.meaning.topic(), mentions) is some(warning)
          and warnings.has(warning)
          and warning.marked.side(language).has(mention)
      }
    }
  }

  warnings
}

pub fn check_clause(clause: Clause, mentions: Mentions, anchors: [Anchor]) -> List<Warning> {
  // Whatever was read on one side only is underlined.
  claim every language: Language {
    every mention in mentions.side(language) {
      is_alone = every other in mentions.side(language.other()) { other.meaning != mention.meaning }
      if is_alone { underlines(result, language, mention) }
    }
  }

  claim every language: Language {
    every mention: Mention {
      underlines(result, language, mention)
        == needs_a_look(mention, language, clause, mentions, anchors)
    }
  }

  // A pair that lacks a passage gets one warning of a hole, and a pair that has both gets none.
  spec is_whole = not clause.lacks(:estonian) and not clause.lacks(:english)
  claim result.count(warning => warning.problem == :hole) == if is_whole { 0 } else { 1 }

  // There's a disagreement just when both passages are there and they don't agree.
  claim result.any(warning => warning.problem is :disagreement(_))
    == (is_whole and not agree(mentions))

  // Only a hole can have nothing to underline, so a sound pair has no warnings at all.
  claim every warning in result { warning.problem == :hole or marks_something(warning) }

  // One warning is enough for a hole, however much is missing with it.
  has_hole = clause.lacks(:estonian) or clause.lacks(:english)
  across: List<Warning> = if has_hole {
    [Warning { problem: :hole, marked: mentions }]
  } else {
    compare(mentions) + swaps(mentions)
  }

  across + faults(mentions, anchors)
}
