// How wide text is in Times, in thousandths of an em. With these, pages can be laid out without
// asking a browser, and they break at the same lines on every screen and printer.

pub type Weight = regular | bold

// These run from the space to "~".
const regular_widths: List<Int> = [
  250, 333, 408, 500, 500, 833, 778, 180, 333, 333, 500, 564, 250, 333, 250, 278, 500, 500, 500,
  500, 500, 500, 500, 500, 500, 500, 278, 278, 564, 564, 564, 444, 921, 722, 667, 667, 722, 611,
  556, 722, 722, 333, 389, 722, 611, 889, 722, 722, 556, 722, 667, 556, 611, 722, 722, 944, 722,
  722, 611, 333, 278, 333, 469, 500, 333, 444, 500, 444, 500, 444, 333, 500, 500, 278, 278, 500,
  278, 778, 500, 500, 500, 500, 333, 389, 278, 500, 500, 722, 500, 500, 444, 480, 200, 480, 541,
]

const bold_widths: List<Int> = [
  250, 333, 555, 500, 500, 1000, 833, 278, 333, 333, 500, 570, 250, 333, 250, 278, 500, 500, 500,
  500, 500, 500, 500, 500, 500, 500, 333, 333, 570, 570, 570, 500, 930, 722, 667, 722, 722, 667,
  611, 778, 778, 389, 500, 778, 667, 944, 722, 778, 611, 778, 722, 556, 667, 722, 722, 1000, 722,
  722, 667, 333, 278, 333, 581, 500, 333, 500, 556, 444, 556, 444, 333, 500, 556, 278, 333, 556,
  278, 833, 556, 500, 556, 556, 444, 389, 333, 556, 500, 722, 500, 500, 444, 394, 220, 394, 520,
]

// This is room enough for "Ю" in bold.
const unknown_width = 1150

// An ASCII character that's about as wide, or wider.
table stand_in(char: Char) -> Char? {
  ' '..='~'                              => char
  '\u{a0}' or '\u{2009}' or '\u{202f}' or '\u{300}'..='\u{36f}' => ' '
  '’' or '‘' or '¹' or '²' or '³'        => '('
  'ä' or 'š' or 'ž' or '„' or '“' or '”' => 'a'
  '€' or '£' or '§' or '–' or 'õ' or 'ö' => '0'
  'ß'..='å' or 'ç'..='ÿ'                 => 'u'
  'À'..='Å' or 'Ç'..='Þ' or 'Ā'..='ž' or 'а'..='я' => 'O'
  else                                   => none
}

pub fn char_width(char: Char, weight: Weight) -> Int {
  similar = stand_in(char) else return unknown_width
  at = Int(similar) - ' '
  if weight == :bold { bold_widths[at] } else { regular_widths[at] }
}

pub fn text_width(text: Str, weight: Weight) -> Int {
  text.char_list().sum(char => char_width(char, weight))
}
