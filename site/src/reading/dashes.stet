// The sets of dashes that the readers tell apart. They look alike, so here are their names:
// hyphen "-", en dash "–", em dash "—", figure dash "‒" and minus sign "−".

// A word processor's hyphen and no-break hyphen. A token has a plain hyphen in their place.
pub fn is_typeset_hyphen(text: Str) -> Bool { text is "\u{2010}" | "\u{2011}" }

// These join the parts of a date, a range or an address, and end a sum such as "500.-".
pub fn is_short_dash(text: Str) -> Bool { text is "-" | "–" }

pub fn is_minus_dash(text: Str) -> Bool { is_short_dash(text) or text == "−" }

// These set words apart, as in "in words — five".
pub fn is_prose_dash(text: Str) -> Bool { is_short_dash(text) or text == "—" }

pub fn is_any_dash(text: Str) -> Bool { is_short_dash(text) or text is "—" | "‒" | "−" }
