// Numbered days, such as the 10th working day.
import ../deed/language { Language, Pair }
import ./verdicts { problems, reviewed }
import ./warnings { Problem }

fn problems_in(estonian: Str, english: Str) -> List<Problem> {
  problems(reviewed(Pair { estonian, english }))
}

test "a numbered day differs from one of another kind, or with another number" {
  (estonian, english) = each(
    ("10. tööpäeval", "on the 10th calendar day"),
    ("10. pangapäeval", "on the 10th working day"),
    ("kümnendal tööpäeval", "on the twentieth working day"),
    ("10. tööpäeval", "within 10 working days"),
  )
  expect problems_in(estonian, english) == [:disagreement(:amount)]
}

test "an ordinal has to agree with its bracket" {
  (estonian, english) = each(
    ("iga kuu 10. kuupäevaks", "by the 10th (fifteenth) day of each month"),
    ("iga kuu 10. (viieteistkümnendaks) kuupäevaks", "by the 10th day of each month"),
  )
  expect problems_in(estonian, english) is [:flaw(:words_differ(_))]
}

test "sound ordinals get no warning" {
  (estonian, english) = each(
    ("10. tööpäeval", "on the tenth working day"),
    ("10. (kümnendal) tööpäeval", "on the 10th (tenth) business day"),
    ("iga kuu 10. kuupäevaks", "by the 10th day of each month"),
    ("iga kuu 10. kuupäevaks", "by the 10th of each month"),
    ("2027. aastal", "in 2027"),
    ("3. korrusel", "on the 3rd floor"),
  )
  expect problems_in(estonian, english) == []
}
