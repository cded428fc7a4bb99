// The months, and how each language names them.
import ../deed/language { Language, Pair }
import ./estonian { regular_forms }
import ./tokens { Token, has_capital_at, word_at }

// `others` has the Estonian nominative, the partitive and any short form.
pub table Month | english: Str | genitive: Str | others: Str {
  january       | "January"    | "jaanuari"    | "jaanuar jaanuarit jaan"
  february      | "February"   | "veebruari"   | "veebruar veebruarit veebr"
  march         | "March"      | "märtsi"      | "märts"
  april         | "April"      | "aprilli"     | "aprill apr"
  may           | "May"        | "mai"         | "maid"
  june          | "June"       | "juuni"       | "juunit"
  july          | "July"       | "juuli"       | "juulit"
  august        | "August"     | "augusti"     | "august augustit aug"
  september     | "September"  | "septembri"   | "september septembrit"
  october       | "October"    | "oktoobri"    | "oktoober oktoobrit okt"
  november      | "November"   | "novembri"    | "november novembrit nov"
  december      | "December"   | "detsembri"   | "detsember detsembrit dets"
}

fn month_names(language: Language) -> Map<Text, Month> {
  var names = Map<Text, Month>()
  for month in Month.all {
    if language == :estonian {
      for form in regular_forms(month.genitive) { names[form] = month }
      names["{month.genitive}kuu"] = month
      for form in month.others.words() { names[form] = month }
    } else {
      names[month.name] = month
      names[month.name[..3]] = month
    }
  }

  names["sept"] = :september
  names
}

const months = Pair.of(month_names)

// An English month needs its capital, or every "may" would be one.
pub fn month_named(tokens: [Token], language: Language) -> Month? {
  if language == :english and not has_capital_at(tokens, 0) { return none }
  if language == :estonian and is_person(tokens) { return none }
  months.side(language).get(word_at(tokens, 0))
}

// "1. Jaan Tamm" and "2. Mai-Liis Kask" are parties.
fn is_person(tokens: [Token]) -> Bool {
  word_at(tokens, 0) is "jaan" | "mai" | "juuli" | "august"
    and has_capital_at(tokens, 0)
    and has_capital_at(tokens, if word_at(tokens, 1) == "-" { 2 } else { 1 })
}
