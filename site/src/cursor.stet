// Where in the deed the person is working, and the ways of going somewhere else.
import ./deed/language { Language }

pub var clause_id: Int? = none

pub fn field_id(id: Int, language: Language) -> HtmlName { "passage-{id}-{language.name}" }

pub fn pair_id(id: Int) -> HtmlName { "pair-{id}" }

// The preview follows the clause that's being typed.
pub fn enter_clause(id: Int) {
  @clause_id = id
  Window.scroll_into_view(pair_id(id))
}

pub fn go_to_passage(id: Int, language: Language) { Window.focus(field_id(id, language)) }
