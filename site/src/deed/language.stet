// The deed's two languages, and how each writes a number.

pub table Language | label: Str | tag: Literal | decimal_mark: Ascii | group_mark: Ascii {
  estonian         | "Estonian" | "et"         | ','                 | '.'
  english          | "English"  | "en"         | '.'                 | ','
}

pub fn Language.other(self) -> Language {
  if self == :estonian { :english } else { :estonian }
}
