// What a stretch of a passage means. Meanings are the same in both languages, so `==` compares
// them.
import ./amount { Amount }
import ./units { Unit }

pub data Quantity { amount: Amount, unit: Unit? = none, is_negative: Bool = false }

pub type Meaning = quantity(Quantity)

// Something that's wrong in one passage, whatever its translation says.
pub type Flaw =
  | words_differ(Quantity)  // This is what the words say.
  | unreadable_words

// What a reader made of the first `size` of its tokens.
pub data Reading { meaning: Meaning, size: Size, flaw: Flaw? = none }

pub fn Quantity.text(self) -> Text {
  sign = if @is_negative { "−" } else { "" }
  unit = @unit else return "{sign}{@amount.text()}"
  number = @amount.text(least_decimals: if unit.is_currency() { 2 } else { 0 })
  "{sign}{number} {if number == "1" { unit.label.trim_suffix("s") } else { unit.label }}"
}
