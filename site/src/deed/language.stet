// The deed's two languages, and how each writes a number.
import json { Json }

pub table Language | label: Str | tag: Literal | decimal_mark: Ascii | group_mark: Ascii {
  estonian         | "Estonian" | "et"         | ','                 | '.'
  english          | "English"  | "en"         | '.'                 | ','
}

pub fn Language.other(self) -> Language {
  claim result != self

  if self == :estonian { :english } else { :estonian }
}

// One of something for each language. The two always travel together, so neither can get ahead.
pub data Pair<T> { estonian: T, english: T }

pub Pair<T: Json> is Json

pub fn Pair.of<T>(make: fn(Language) -> T) -> Pair<T> {
  Pair { estonian: make(:estonian), english: make(:english) }
}

pub fn Pair.side(self, language: Language) -> edit T {
  if language == :estonian { @estonian } else { @english }
}
