// The little Estonian grammar that the readers need.

// These eleven cases are regular: each adds its ending to the genitive.
pub const case_endings: List<Text> = [
  "sse", "s", "st", "le", "l", "lt", "ks", "ni", "na", "ta", "ga",
]

// Whether a word is this genitive, or one of the cases that are built on it.
pub fn is_case_of(word: Str, genitive: Str) -> Bool {
  word.strip_prefix(genitive) is some(ending) and (ending.is_empty() or case_endings.has(ending))
}

// Whether a word is a case of "päev" or "kuupäev".
pub fn is_day_noun(word: Str) -> Bool {
  noun = word.trim_prefix("kuu")
  noun == "päev" or is_case_of(noun, "päeva")
}

// Whether an ordinal counts the month after it. That of "esimesel märtsi nädalal" counts weeks,
// which shows since its case isn't the month's. Before the last four cases, an ordinal takes no
// ending.
pub fn ordinal_agrees(ordinal: Str, month: Str) -> Bool {
  case_endings[..case_endings.size - 4].all(ending => {
    is_ordinal_in_case = ordinal.ends_with("nda{ending}") or ordinal.ends_with("se{ending}")
    is_ordinal_in_case == month.ends_with("i{ending}")
  })
}

// The genitive and the cases that are built on it. The partitive is irregular, so it isn't here.
pub fn regular_forms(genitive: Str) -> List<Text> {
  var forms = case_endings.map(ending => "{genitive}{ending}")
  forms.insert(0, genitive)
  forms
}
