// Where in the deed the person is working, and the ways of going somewhere else.
import ./checking/warnings { Problem }
import ./deed/language { Language }

pub table Panel | label: Str {
  clauses       | "Clauses"
  terms         | "Terms"
  figures       | "Figures"
  preview       | "Preview"
  warnings      | "Warnings"
}

pub var panel = Panel.clauses
pub var clause_id: Int? = none

// The warning that's picked out in the list, the editor and the preview.
var spotlit: (Int, Problem)? = none

pub fn field_id(id: Int, language: Language) -> HtmlName { "passage-{id}-{language.name}" }

pub fn pair_id(id: Int) -> HtmlName { "pair-{id}" }

pub fn open_panel(chosen: Panel) { @panel = chosen }

// The preview follows the clause that's being typed.
pub fn enter_clause(id: Int) {
  @clause_id = id
  Window.scroll_into_view(pair_id(id))
}

pub fn go_to_passage(id: Int, language: Language) {
  @panel = :clauses
  Window.focus(field_id(id, language))
}

pub fn is_spotlit(id: Int, problem: Problem) -> Bool {
  @spotlit is some((lit_id, lit)) and lit_id == id and lit == problem
}

pub fn spotlight(id: Int, problem: Problem) {
  @spotlit = (id, problem)
  enter_clause(id)
  Window.scroll_into_view("clause-{id}")
  Window.scroll_into_view("spotlit-warning")
}
