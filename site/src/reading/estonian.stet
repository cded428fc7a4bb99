// The little Estonian grammar that the readers need.

// These eleven cases are regular: each adds its ending to the genitive.
pub const case_endings: List<Text> = [
  "sse", "s", "st", "le", "l", "lt", "ks", "ni", "na", "ta", "ga",
]

// Whether a word is this genitive, or one of the cases that are built on it.
pub fn is_case_of(word: Str, genitive: Str) -> Bool {
  word.strip_prefix(genitive) is some(ending) and (ending.is_empty() or case_endings.has(ending))
}
