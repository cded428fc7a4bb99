// What a stretch of a passage means. Meanings are the same in both languages, so `==` compares
// them.
import ./amount { Amount }
import ./tokens { Span, Token }
import ./units { Unit }

pub data Quantity { amount: Amount, unit: Unit? = none, is_negative: Bool = false }

// A date as it's typed, which may leave out its day or its year, or not be in the calendar at all.
pub data TypedDate { year: Int? = none, month: Int = 0, day: Int? = none }

pub type Meaning =
  | quantity(Quantity)
  | numbered_day(number: Int, kind: Unit)  // The 10th working day isn't 10 working days.
  | date(TypedDate)
  | time(hour: Int, minute: Int)
  | code(Text)  // A number that names something, such as an account, and has no value.
  | term(Size)  // This is a position in the deed's terms.
  | reference(label: Text)

// Something that's wrong in one passage, whatever its translation says.
pub type Flaw =
  | words_differ(Meaning)  // This is what the words say.
  | unreadable_words
  | second_currency(Unit)
  | impossible_date
  | missing_space  // A reference runs on from a word, so it prints as it's typed.

// What a reader made of the first `size` of its tokens. It passed over the `asides` among them,
// such as a remark in a sum's bracket, so those are still to be read.
pub data Reading { meaning: Meaning, size: Size, flaw: Flaw? = none, asides: List<Span> = [] }
  where size > 0

pub fn Reading.has_aside(self, token: Token) -> Bool {
  @asides.any(aside => aside.start <= token.span.start < aside.end)
}

pub fn Quantity.text(self) -> Text {
  sign = if @is_negative { "−" } else { "" }
  unit = @unit else return "{sign}{@amount.text()}"
  number = @amount.text(least_decimals: if unit.is_currency { 2 } else { 0 })
  "{sign}{number} {if number == "1" { unit.label.trim_suffix("s") } else { unit.label }}"
}

// A translation may put "it" for a term or a reference, but has to repeat each figure as often.
pub table Topic | noun: Str      | is_counted: Bool {
  amount        | "amount"       | true
  date          | "date"         | true
  time          | "time"         | true
  code          | "number"       | true
  term          | "defined term" | false
  reference     | "reference"    | false
}

pub fn Meaning.topic(self) -> Topic {
  match self {
    :quantity(_) | :numbered_day(_, _) => :amount
    :date(_) => :date
    :time(_, _) => :time
    :code(_) => :code
    :term(_) => :term
    :reference(_) => :reference
  }
}
