// Exact amounts. They're kept as digits, so none is too large and none is rounded.

pub type Digit = Int where 0 <= it <= 9

// An amount has no spare zeros at either end, which is why `==` compares two of them by value.
pub type Amount { pub readonly whole: List<Digit>, pub readonly fraction: List<Digit> }
  claim @whole.first() != some(0) and @fraction.last() != some(0)

pub fn Amount.new(whole: [Digit], fraction: [Digit]) -> Amount {
  Amount { whole: without_leading_zeros(whole), fraction: without_trailing_zeros(fraction) }
}

fn without_leading_zeros(digits: [Digit]) -> [Digit] {
  digits[(digits.find_where(digit => digit != 0) else digits.size)..]
}

fn without_trailing_zeros(digits: [Digit]) -> [Digit] {
  last = digits.find_last_where(digit => digit != 0) else return digits[..0]
  digits[..last + 1]
}

// The digits in a text, whatever stands between them.
pub fn digits_in(text: Str) -> List<Digit> {
  claim result.map(digit => Int(digit) + '0')
    == text.bytes.filter(byte => byte is '0'..='9').map(byte => Int(byte))

  text.bytes.filter_map(byte => Digit.of(Int(byte) - '0'))
}

// Multiplies by a power of ten, as the word "million" does.
pub fn Amount.shifted(self, places: u8) -> Amount {
  var fraction = @fraction
  fraction.grow_by(places, 0)
  Amount(@whole + fraction[..places], fraction[places..])
}

// Spaces group the digits, since they can't be mistaken for a decimal mark in either language.
pub fn Amount.text(self, least_decimals: Size = 0) -> Text {
  var text = if @whole.is_empty() { "0" } else { "" }
  for at, digit in @whole {
    if at > 0 and (@whole.size - at) % 3 == 0 { text.add(" ") }
    text.add("{digit}")
  }

  if @fraction.is_empty() { return text }
  decimals = @fraction.map(digit => "{digit}").join("")
  "{text}.{decimals.pad_end(least_decimals, fill: '0')}"
}

// The number that some digits stand for.
pub spec fn number(digits: [Digit]) -> Int {
  claim result >= 0

  last = digits.last() else return 0
  10 * number(digits[..digits.size - 1]) + last
}

// What whole.fraction is worth, counted in units of its last decimal place. With two places, that's
// its value in cents.
pub spec fn worth(whole: [Digit], fraction: [Digit], places: Int) -> Int {
  decreases places

  if places <= 0 { return number(whole) }
  10 * worth(whole, fraction, places - 1) + (fraction.get(places - 1) else 0)
}

// Two amounts are equal exactly when they're worth the same.
pub proof fn equal_by_value(
  a: [Digit],
  a_fraction: [Digit],
  b: [Digit],
  b_fraction: [Digit],
  places: Size,
) {
  require places >= a_fraction.size and places >= b_fraction.size
  claim (Amount(a, a_fraction) == Amount(b, b_fraction))
    == (worth(a, a_fraction, places) == worth(b, b_fraction, places))

  worth_goes_by_places(a, a_fraction, b, b_fraction, places)
  leading_zeros_add_nothing(a, a.size - without_leading_zeros(a).size)
  leading_zeros_add_nothing(b, b.size - without_leading_zeros(b).size)
  has_one_spelling(without_leading_zeros(a), without_leading_zeros(b))
}

proof fn worth_goes_by_places(
  a: [Digit],
  a_fraction: [Digit],
  b: [Digit],
  b_fraction: [Digit],
  places: Size,
) {
  claim (worth(a, a_fraction, places) == worth(b, b_fraction, places))
    == (number(a) == number(b)
      and every at in 0..places { (a_fraction.get(at) else 0) == (b_fraction.get(at) else 0) })

  if places > 0 {
    worth_goes_by_places(a, a_fraction, b, b_fraction, places - 1)
  }
}

proof fn leading_zeros_add_nothing(digits: [Digit], zeros: Size) {
  require zeros <= digits.size and every at in 0..zeros { digits[at] == 0 }
  claim number(digits) == number(digits[zeros..])

  if digits.size > 0 {
    leading_zeros_add_nothing(digits[..digits.size - 1], min(zeros, digits.size - 1))
  }
}

proof fn has_one_spelling(a: [Digit], b: [Digit]) {
  require a.first() != some(0) and b.first() != some(0)
  claim (number(a) == number(b)) == (a == b)
  decreases a.size + b.size

  if a.size + b.size > 0 {
    has_one_spelling(a[..max(a.size - 1, 0)], b[..max(b.size - 1, 0)])
  }
}
