// The field for one language of one clause.
import ../checking/marked { as_typed }
import ../checking/review { Checked }
import ../cursor
import ../deed/language { Language }
import ../draft
import ./marked_text { MarkedText }

table prompt(language: Language) -> Str {
  :estonian => "Estonian text"
  :english  => "English translation"
}

pub view Passage(checked: Checked, language: Language, on.finish) {
  live id = checked.clause.id
  live text: Text = checked.clause.text.side(language)
  live pieces = as_typed(checked, language).all_pieces()

  fn press(key: KeyEvent) {
    if key.key == "Enter" and not key.shift {
      key.prevent_default()
      on.finish()
    }
  }

  <div class="passage" class.missing={checked.clause.lacks(language)}>
    <span class="language" aria-hidden="true">{language.tag}</span>
    <div class="layers" lang={language.tag}>
      // A textarea can't underline its words, so an unseen copy of them behind it does.
      <div class="underlines" aria-hidden="true">
        <MarkedText clause_id={@id} pieces={@pieces}/>
      </div>
      <textarea
        id={cursor.field_id(@id, language)}
        aria-label="{checked.name()} in {language.label}"
        placeholder={prompt(language)}
        spellcheck="false"
        value={@text}
        on.input={draft.type_text(@id, language, value)}
        on.keydown={press(event)}
      ></textarea>
    </div>
  </div>
}
