// The dashes that belong to an amount. A final ".-" or ",-" means nothing, so it's passed over
// wherever it can stand: after the figure, before the unit, or after a whole sum of money.
import ./dashes { is_minus_dash, is_short_dash }
import ./tokens { Token, is_attached_at, is_figure_at, word_at }

// A dash is a minus only if it touches the number and nothing before it, unlike the one in "10-12".
pub fn minus_size(tokens: [Token]) -> Size {
  is_minus = is_minus_dash(word_at(tokens, 0))
    and not is_attached_at(tokens, 0)
    and is_attached_at(tokens, 1)
  if is_minus { 1 } else { 0 }
}

// The hyphen of "a 10-day term" or "€2-million".
pub fn begins_with_hyphen(tokens: [Token]) -> Bool {
  word_at(tokens, 0) == "-" and is_attached_at(tokens, 0)
}

// Where the figure that the tokens begin with ends, as in "500.- (five hundred)".
pub fn figure_end(tokens: [Token]) -> Size { 1 + final_dash_size(tokens[1..]) }

// Where a unit would begin in what follows a number, as in "10-day" or "500 (viissada).- eurot".
pub fn unit_start(tokens: [Token]) -> Size {
  if begins_with_hyphen(tokens) { 1 } else { final_dash_size(tokens) }
}

// The ".-" of "10.-15. kuupäev" is in a range, and ends nothing.
pub fn final_dash_size(tokens: [Token]) -> Size {
  is_final = word_at(tokens, 0) is "." | ","
    and is_short_dash(word_at(tokens, 1))
    and is_attached_at(tokens, 1)
    and not (is_figure_at(tokens, 2) and is_attached_at(tokens, 2))
  if is_final { 2 } else { 0 }
}
