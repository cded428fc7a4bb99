// Text with a line under each thing that was checked.
import ../checking/explanations { describe }
import ../checking/marked { Mark, Piece }
import ../cursor
import ../draft

pub view MarkedText(clause_id: Int, pieces: [Piece]) {
  for at, piece in pieces key at {
    if piece.mark is some(mark) {
      <Underlined clause_id={clause_id} mark={mark} text={piece.text}/>
    } else {
      {piece.text}
    }
  }
}

view Underlined(clause_id: Int, mark: Mark, text: Str) {
  // The click is a shortcut for a mouse. By keyboard, the list of warnings leads here.
  <mark
    role="presentation"
    data-topic={mark.mention.meaning.topic().name}
    data-tip="Read as {describe(mark.mention.meaning, draft.terms, draft.anchors)}"
    class.warned={mark.problem is not none}
    class.spotlit={mark.problem is some(problem) and cursor.is_spotlit(clause_id, problem)}
    on.click={if mark.problem is some(problem) { cursor.spotlight(clause_id, problem) }}
  >
    {text}
  </mark>
}
