// Compares a clause with its translation.
import ../deed/deed { Clause }
import ../deed/language { Language, Pair }
import ../deed/references { Anchor, resolve }
import ../reading/meaning { Flaw, Meaning, Topic }
import ../reading/mentions { Mention }

pub type Mentions = Pair<List<Mention>>

pub type Problem = hole | disagreement(Topic) | flaw(Flaw) | broken_reference(label: Text)

// `marked` is what the warning underlines in each passage.
pub data Warning { problem: Problem, marked: Mentions }

pub fn times_mentioned(mentions: [Mention], meaning: Meaning) -> Int {
  mentions.count(mention => mention.meaning == meaning)
}

pub fn is_unmatched(meaning: Meaning, own: [Mention], other: [Mention]) -> Bool {
  there = times_mentioned(other, meaning)
  there == 0 or (meaning.topic().is_counted and there < times_mentioned(own, meaning))
}

fn unmatched(topic: Topic, own: [Mention], other: [Mention]) -> List<Mention> {
  own.filter(
    mention => mention.meaning.topic() == topic and is_unmatched(mention.meaning, own, other)
  )
}

spec fn mention_the_same(mentions: Mentions) -> Bool {
  every meaning: Meaning {
    times_mentioned(mentions.estonian, meaning) == times_mentioned(mentions.english, meaning)
  }
}

fn disagreement(topic: Topic, mentions: Mentions) -> Warning? {
  claim if mention_the_same(mentions) { result is none }

  estonian = unmatched(topic, mentions.estonian, mentions.english)
  english = unmatched(topic, mentions.english, mentions.estonian)
  if estonian.is_empty() and english.is_empty() { return none }
  Warning { problem: :disagreement(topic), marked: Pair { estonian, english } }
}

// The warnings that a passage earns by itself, whatever its translation says.
fn faults(mentions: Mentions, anchors: [Anchor]) -> List<Warning> {
  var warnings = List<Warning>()
  for language in Language.all {
    for mention in mentions.side(language) {
      problem = fault_in(mention, anchors) else continue
      if not warnings.any(warning => warning.problem == problem) {
        warnings.push(Warning { problem, marked: Pair { estonian: [], english: [] } })
      }

      if edit warnings.first_where(warning => warning.problem == problem) is some(warning) {
        warning.marked.side(language).push(mention)
      }
    }
  }

  warnings
}

fn fault_in(mention: Mention, anchors: [Anchor]) -> Problem? {
  if mention.meaning is :reference(label) and resolve(label, anchors) is not :found(_) {
    return :broken_reference(label)
  }

  :flaw(try mention.flaw)
}

spec fn underlines(warnings: [Warning], language: Language, mention: Mention) -> Bool {
  any warning in warnings { warning.marked.side(language).has(mention) }
}

fn compare(mentions: Mentions) -> List<Warning> {
  claim every language: Language {
    (own, other) = (mentions.side(language), mentions.side(language.other()))
    every mention in own {
      underlines(result, language, mention) == is_unmatched(mention.meaning, own, other)
    }
  }

  // Passages that mention the same things as often, in any order, don't disagree.
  claim if mention_the_same(mentions) { result.is_empty() }

  Topic.all.filter_map(topic => disagreement(topic, mentions))
}

pub fn check_clause(clause: Clause, mentions: Mentions, anchors: [Anchor]) -> List<Warning> {
  // Whatever was read on one side only is underlined.
  claim every language: Language {
    every mention in mentions.side(language) {
      is_alone = every other in mentions.side(language.other()) { other.meaning != mention.meaning }
      if is_alone { underlines(result, language, mention) }
    }
  }

  claim every language: Language {
    if clause.lacks(language) {
      any warning in result { warning.problem == :hole }
    }
  }

  // One warning is enough for a hole, however much is missing with it.
  has_hole = clause.lacks(:estonian) or clause.lacks(:english)
  across: List<Warning> = if has_hole {
    [Warning { problem: :hole, marked: mentions }]
  } else {
    compare(mentions)
  }

  across + faults(mentions, anchors)
}
