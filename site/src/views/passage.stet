// The field for one language of one clause.
import widgets/combobox
import ../checking/quoting { first_words }
import ../deed/citing { Citable, citable, label_for }
import ../checking/marked { as_typed }
import ../checking/review { Checked }
import ../cursor
import ../deed/language { Language }
import ../draft
import ./marked_text { MarkedText }

table prompt(language: Language) -> Str {
  :estonian => "Estonian text"
  :english  => "English translation"
}

// The field as a key left it.
type Keyed { text: Text, caret: Size }

pub view Passage(checked: Checked, language: Language, on.finish) {
  live id = checked.clause.id
  live text: Text = checked.clause.text.side(language)
  live pieces = as_typed(checked, language).all_pieces()

  // Undo or another tab can change the text, and then her last key's caret is no place in it.
  var last_key: Keyed? = none
  live citing = if @last_key is some(keyed) and keyed.text == @text {
    combobox.word_at(@text, keyed.caret, "@")
  } else {
    none
  }

  live offered = if @citing is some(typed) {
    citable(draft.deed, typed.word, language, @id)
  } else {
    []
  }

  live list = combobox.choices(@offered, mode: :in_text, on.pick: cite(value))

  fn cite(choice: Citable) {
    typed = copy (@citing else return)
    at = draft.deed.position(choice.id) else return
    label = label_for(draft.deed, draft.deed.clauses[at])
    (name, after) = choice.picked(label, typed.word, typed.after)
    start = "{typed.before}@{name}"
    draft.cite(choice.id, label, @id, language, "{start}{after}")
    Window.place_caret(cursor.field_id(@id, language), start)
    @last_key = none
  }

  fn press(key: KeyEvent) {
    if @list.press(key) { return }
    if key.key == "Enter" and not key.shift {
      key.prevent_default()
      on.finish()
    }
  }

  <div class="passage" class.missing={checked.clause.lacks(language)}>
    <span class="language" aria-hidden="true">{language.tag}</span>
    <div class="layers" lang={language.tag}>
      // A textarea can't underline its words, so an unseen copy of them behind it does.
      <div class="underlines" aria-hidden="true">
        <MarkedText clause_id={@id} pieces={@pieces}/>
      </div>
      <textarea
        id={cursor.field_id(@id, language)}
        aria-label="{checked.name()} in {language.label}"
        placeholder={prompt(language)}
        spellcheck="false"
        value={@text}
        aria-autocomplete="list"
        aria-controls={@list.id}
        aria-activedescendant={@list.active_id}
        on.input={
          draft.type_text(@id, language, value)
          @last_key = event.selection.map(selection => Keyed { text: value, caret: selection.1 })
          @list.start_over()
        }
        on.blur={@last_key = none}
        on.keydown={press(event)}
      ></textarea>
      <combobox.Listbox list={@list} popup_class="citations" popup_label="Clauses to cite">
        view row(choice) {
          <strong>"{choice.number} "</strong> {first_words(choice.text, 6)}
        }
      </combobox.Listbox>
    </div>
  </div>
}
