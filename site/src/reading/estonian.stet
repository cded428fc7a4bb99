// The little Estonian grammar that the readers need.

// These eleven cases are regular: each adds its ending to the genitive.
pub const case_endings: List<Text> = [
  "sse", "s", "st", "le", "l", "lt", "ks", "ni", "na", "ta", "ga",
]

// Whether a word is this genitive, or one of the cases that are built on it.
pub fn is_case_of(word: Str, genitive: Str) -> Bool {
  word.strip_prefix(genitive) is some(ending) and (ending.is_empty() or case_endings.has(ending))
}

// The genitive and the cases that are built on it. The partitive is irregular, so it isn't here.
pub fn regular_forms(genitive: Str) -> List<Text> {
  var forms = case_endings.map(ending => "{genitive}{ending}")
  forms.insert(0, genitive)
  forms
}
