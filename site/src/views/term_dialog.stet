// The form for declaring a pair of terms, or changing one.
import unicode
import widgets/combobox
import widgets/dialog
import ../deed/deed { Term, Wording }
import ../deed/language { Language, Pair }
import ../deed/terms { Refusal, refusal_of, spellings }
import ../draft
import ../reading/estonian { regular_forms }

pub view TermDialog(original: Term?, on.close) {
  var term: Term = original else Pair.of(_ => Wording { name: "" })
  var genitive = ""
  var refusal: Refusal? = none

  fn add_cases() {
    if @genitive.is_blank() { return }
    for form in regular_forms(unicode.trim(@genitive)) {
      if not spellings(@term.estonian).has(form) { @term.estonian.forms.push(form) }
    }

    @genitive = ""
  }

  fn save() {
    add_cases()
    tidied = Pair.of(language => Wording {
      ..@term.side(language),
      name: unicode.trim(@term.side(language).name),
    })

    @refusal = refusal_of(tidied, draft.terms.filter(other => original != other))
    if @refusal is not none { return }
    draft.save_term(tidied, original)
    on.close()
  }

  fn remove(declared: Term) {
    draft.remove_term(declared)
    on.close()
  }

  <dialog.AlertDialog aria-label="Defined term" on.close={on.close()}>
    <form on.submit={save()}>
      <h2>
        if original is none { "New defined term" } else { "Defined term" }
      </h2>
      <WordingFields language={:estonian} wording={edit @term.estonian}>
        <div class="input">
          <input
            lang="et"
            aria-label="Genitive"
            placeholder="Genitive, such as Hüpoteegi"
            value={edit @genitive}
            on.keydown.enter.prevent={add_cases()}
          />
          <button
            type="button"
            class="ghost"
            disabled={@genitive.is_blank()}
            on.click={add_cases()}
          >
            "Add its regular cases"
          </button>
        </div>
      </WordingFields>
      <WordingFields language={:english} wording={edit @term.english}/>
      if @refusal is some(reason) { <p class="alert danger" role="alert">{explain(reason)}</p> }
      <footer>
        if original is some(declared) {
          <button type="button" class="ghost danger" on.click={remove(declared)}>
            "Remove term"
          </button>
        }
        <button type="button" on.click={on.close()}>"Cancel"</button>
        <button class="primary">"Save term"</button>
      </footer>
    </form>
  </dialog.AlertDialog>
}

fn explain(refusal: Refusal) -> Text {
  match refusal {
    :unnamed(language) => "Type the term in {language.label}."
    :taken(form, owner) => "“{form}” already belongs to the term “{owner}”."
  }
}

view WordingFields(language: Language, edit wording: Wording, children: view()) {
  <div class="stack" style.--gap="0.5rem">
    <label>"{language.label} term" <input lang={language.tag} value={edit @wording.name}/></label>
    <combobox.MultiSelect
      aria-label="Other {language.label} forms"
      placeholder="Other forms…"
      allows_custom={true}
      options={[]}
      no_options=""
      chosen={@wording.forms.map(form => combobox.Option { value: form, label: form })}
      on.change={@wording.forms = value.map(option => option.value)}
    />
    children()
  </div>
}
