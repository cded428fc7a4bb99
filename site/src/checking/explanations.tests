// What the warnings of a pair say, word for word.
import ./verdicts { explained, reviewed }

test "a scale after a bracket multiplies both the figure and its words" {
  checked = reviewed("2 (kaks) miljonit eurot", "EUR 2 (three) million")
  expect explained(checked)
    == ["The words don't match the figure:  | Read as 2 000 000 EUR, but spelled as 3 000 000 EUR"]
}

test "an ordinal's figure and its words are each told with their kind of day" {
  (estonian, english, told) = each(
    (
      "10. pangapäeval",
      "on the 10th (eleventh) banking day",
      "Read as banking day no. 10, but spelled as banking day no. 11",
    ),
    ("3. (kolmandal) korrusel", "on the 3rd (fourth) floor", "Read as 3, but spelled as 4"),
  )
  expect explained(reviewed(estonian, english)) == ["The words don't match the figure:  | {told}"]
}

test "words that differ are told of in place of a second currency" {
  expect explained(reviewed("5 eurot (kuus eurot) USD", "EUR 5"))
    == ["The words don't match the figure: Read as 5 EUR, but spelled as 6 EUR | "]
}

test "words that differ are told of in place of a day that isn't in the calendar" {
  (estonian, english) = ("31.04.2027 (kolmekümnendal aprillil 2027)", "30 April 2027")
  expect explained(reviewed(estonian, english)) == [
    "The dates differ: Read as 31 April 2027 | Read as 30 April 2027",
    "The words don't match the figure: Read as 31 April 2027, but spelled as 30 April 2027 | ",
  ]
}

test "a typed list of clause numbers goes on past an en dash, but not past an em dash" {
  expect explained(reviewed("punktid 3.1–3.2", "clauses 3.1–3.20"))
    == ["The numbers differ: Read as 3.2 | Read as 3.20"]
  expect explained(reviewed("punktid 3.1—3.2", "clauses 3.1—3.20")) == []
}

test "only a currency is shown with two decimals" {
  (estonian, english) = ("1,5 ha ja 2,5 EUR ja 3,5 JPY", "1.6 ha and 2.6 EUR and 3.6 JPY")
  expect explained(reviewed(estonian, english)) == [
    "The amounts differ: Read as 1.5 ha; 2.50 EUR; 3.50 JPY | Read as 1.6 ha; 2.60 EUR; 3.60 JPY",
  ]
}

test "anything before a colon is a lead-in to words, but not to figures" {
  (estonian, english) = ("185 000 eurot (ettemaks: kümme tuhat eurot)", "EUR 185,000")
  expect explained(reviewed(estonian, english))
    == ["The words don't match the figure: Read as 185 000 EUR, but spelled as 10 000 EUR | "]
  expect explained(
    reviewed("185 000 eurot (ettemaks: 10 000 eurot)", "EUR 185,000 (deposit: EUR 10,000)")
  ) == []
}

test "other words between an ordinal and its day hide the day's kind" {
  english = "on the third working day after that"
  expect explained(reviewed("kolmandal sellele järgneval tööpäeval", english))
    == ["The English has an extra amount:  | Read as working day no. 3"]
  expect explained(reviewed("sellele järgneval kolmandal tööpäeval", english)) == []
}
