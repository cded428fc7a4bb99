// Finds where a bank account ends, so that a figure after it isn't taken for a part of it.
import unicode
import ./figures { is_narrow_gap }

const shortest_iban = 15

// These countries' accounts end with a whole group of four, so only their length shows the end.
table whole_groups(country: Str) -> Int? {
  "BE" => 4
  "AT" or "BA" or "EE" or "KZ" or "LT" or "LU" or "MN" or "XK" => 5
  "AD" or "CZ" or "ES" or "MD" or "PK" or "RO" or "SA" or "SE" or "SK" or "TN" or "VG" => 6
  "AL" or "AZ" or "BY" or "CY" or "DO" or "GT" or "HU" or "LB" or "NI" or "PL" or "SV" => 7
  "LC" => 8
  else => none
}

// The size of an account such as "EE38 2200 2210 2014 5685", with its spaces or without.
pub fn account_size(text: Str) -> Size? {
  claim result != some(0)

  if text.size < shortest_iban or not is_capital(text[0]) or not is_capital(text[1]) { return none }
  if not text[2].is_digit() { return none }
  groups = whole_groups(text[..2])
  var length = 0, start = 0, end = 0
  loop {
    run = unicode.split_prefix_where(text[start..], unicode.is_word_char).0
    if run.is_empty() or not run.bytes.all(byte => is_capital(byte) or byte.is_digit()) { break }
    (length, end) = (length + run.size, start + run.size)
    gap = text[end..].chars.next() else break
    if not is_narrow_gap(gap) or length % 4 != 0 or groups == some(length / 4) { break }
    start = end + gap.utf8_size()
  }

  if length >= shortest_iban { end } else { none }
}

fn is_capital(byte: u8) -> Bool { byte is 'A'..='Z' }
