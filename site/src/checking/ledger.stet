// Every figure in the deed beside its translation, for a last read-through.
import fields
import ../deed/language { Language }
import ../reading/meaning { Meaning }
import ./explanations { describe }
import ./review { Checked }

pub data Figure {
  position: Size,
  clause_id: Int,
  clause: Text,
  value: Text,
  estonian: Text,
  english: Text,
  agrees: Bool,
}

pub Figure is fields.Fields

pub fn list_figures(clauses: [Checked]) -> List<Figure> {
  var figures = List<Figure>()
  for checked in clauses {
    mentions = checked.mentions.estonian + checked.mentions.english
    for meaning in Set.of(mentions.map(mention => mention.meaning)) {
      if not meaning.topic().is_counted { continue }
      figures.push(Figure {
        position: figures.size,
        clause_id: checked.clause.id,
        clause: checked.name(),
        value: describe(meaning, [], []),
        estonian: spellings(checked, :estonian, meaning),
        english: spellings(checked, :english, meaning),
        agrees: not is_warned(checked, meaning),
      })
    }
  }

  figures
}

fn spellings(checked: Checked, language: Language, meaning: Meaning) -> Text {
  text = checked.clause.text.side(language)
  checked.mentions.side(language)
    .filter(mention => mention.meaning == meaning)
    .map(mention => mention.span.of(text))
    .join("; ")
}

fn is_warned(checked: Checked, meaning: Meaning) -> Bool {
  checked.warnings.any(
    warning => Language.all.any(
      language => warning.marked.side(language).any(mention => mention.meaning == meaning)
    )
  )
}
