// Every warning in the deed, each with a link to both of its passages.
import icons { Icon }
import ../checking/explanations { excerpt, headline, readings }
import ../checking/review { Checked }
import ../checking/suggestions { suggest_forms }
import ../checking/warnings { Warning }
import ../cursor
import ../deed/language { Language }
import ../draft

pub view WarningList() {
  <section class="warnings" aria-label="Warnings">
    <h2 aria-live="polite">
      if draft.warning_count == 0 {
        "No warnings"
      } else {
        {draft.warning_count.with_noun("warning", "warnings")}
      }
    </h2>
    if draft.warning_count == 0 {
      <div class="all-clear">
        <Icon name={icons.badge_check}/>
        <p>
          "Each clause has its translation, and the amounts, dates and terms that were read agree."
        </p>
      </div>
    }
    for checked in draft.checked key checked.clause.id {
      for at, warning in checked.warnings key at {
        <WarningCard checked={checked} warning={warning}/>
      }
    }
    <ul class="legend" aria-label="What the underlines mean">
      <li><mark>"A figure"</mark> " or " <mark data-topic="term">"a term"</mark> " that agrees"</li>
      <li><mark class="warned">"One that needs a look"</mark></li>
      <li>"Words with no line under them aren't compared."</li>
    </ul>
  </section>
}

view WarningCard(checked: Checked, warning: Warning) {
  live is_spotlit = cursor.is_spotlit(checked.clause.id, warning.problem)

  <article class="warning-card" id={if @is_spotlit { "spotlit-warning" } else { none }}>
    <header>
      <small>{checked.name()}</small>
      <h3>{headline(checked, warning, draft.anchors)}</h3>
    </header>
    for language in Language.all {
      <PassageLink checked={checked} warning={warning} language={language}/>
    }
    for at, suggestion in suggest_forms(checked, warning, draft.terms) key at {
      <button class="suggestion" on.click={draft.save_term(suggestion.accepted(), suggestion.term)}>
        "Add “{suggestion.form}” as a form of {suggestion.term.side(suggestion.language).name}"
      </button>
    }
  </article>
}

view PassageLink(checked: Checked, warning: Warning, language: Language) {
  live quoted = excerpt(checked, warning, language)
  live read_as = readings(checked, warning, language, draft.terms, draft.anchors)

  fn follow() {
    id = checked.clause.id
    cursor.spotlight(id, warning.problem)
    cursor.go_to_passage(id, language)
    mention = warning.marked.side(language).first() else return
    Window.place_caret(
      cursor.field_id(id, language),
      checked.clause.text.side(language)[..mention.span.end],
    )
  }

  <button class="plain passage-link" data-language={language.tag} on.click={follow()}>
    <abbr title="Go to the {language.label}">{language.tag}</abbr>
    if checked.clause.lacks(language) {
      <em>"Type the {language.label}…"</em>
    } else {
      <q lang={language.tag}>
        {@quoted.before}
        if not @quoted.marked.is_empty() { <mark class="warned">{@quoted.marked}</mark> }
        {@quoted.after}
      </q>
    }
    if not @read_as.is_empty() { <small>{@read_as}</small> }
  </button>
}
