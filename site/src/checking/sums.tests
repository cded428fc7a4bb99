// Writes one sum into a clause and its translation, in any of the ways that each language accepts.
import ../deed/language { Language, Pair }
import ../reading/glossary { Glossary }
import ../reading/meaning { Flaw, Meaning }
import ../reading/mentions { find_mentions }
import ../reading/spelling { EnglishStyle, Groups, joined, spell_english, spell_estonian }
import ./review { Checked }
import ./verdicts { both_read_as, filled_in, problems, reviewed, underlined, warned_words }

table Currency | code: Str | sign: Str | estonian: Str    | english: Str {
  euro         | "EUR"     | "€"       | "eurot"          | "euros"
  dollar       | "USD"     | "$"       | "dollarit"       | "dollars"
  us_dollar    | "USD"     | "US$"     | "USA dollarit"   | "US dollars"
  pound        | "GBP"     | "£"       | "naelsterlingit" | "pounds sterling"
  krona        | "SEK"     | "SEK"     | "Rootsi krooni"  | "Swedish kronor"
  krone        | "NOK"     | "NOK"     | "Norra krooni"   | "Norwegian kroner"
  franc        | "CHF"     | "CHF"     | "Šveitsi franki" | "Swiss francs"
  kroon        | "EEK"     | "EEK"     | "Eesti krooni"   | "Estonian kroons"
  yen          | "JPY"     | "JPY"     | "JPY"            | "JPY"
}

// "," stands for the convention's own mark between thousands.
table Separator    | mark: Str {
  nothing          | ""
  own              | ","
  space            | " "
  no_break_space   | "\u{a0}"
  figure_space     | "\u{2007}"
  thin_space       | "\u{2009}"
  narrow_space     | "\u{202f}"
  apostrophe       | "'"
  curly_apostrophe | "’"
}

type Form =
  | name_after
  | sign_before
  | sign_after
  | code_before
  | code_after
  | with_dash
  | with_cents
  | in_millions
  | in_words
  | figure_then_words
  | words_then_figure
  | words_before_name
  | words_after_each_part

// `is_foreign` borrows the other language's marks.
data Style {
  form: Form,
  separator: Separator,
  is_foreign: Bool,
  keeps_zeros: Bool,
  words: EnglishStyle,
}

const plain_style = Style {
  form: :name_after,
  separator: :space,
  is_foreign: false,
  keeps_zeros: false,
  words: :british,
}

fn figure(cents: Int, language: Language, style: Style) -> Text {
  (group_mark, decimal_mark) = if (language == :english) != style.is_foreign {
    (",", ".")
  } else {
    (".", ",")
  }

  whole = (cents / 100).with_commas().replace(",", style.separator.mark.replace(",", group_mark))
  both = (cents % 100).zero_pad(2)

  // Without decimals, a foreign "1,500" would rightly be read by the passage's own convention.
  is_ambiguous = style.is_foreign and whole.count(group_mark) == 1
  decimals: Text = if style.keeps_zeros or is_ambiguous {
    both
  } else {
    both.trim_suffix("0").trim_suffix("0")
  }

  if decimals.is_empty() { whole } else { "{whole}{decimal_mark}{decimals}" }
}

fn millions(cents: Int, language: Language) -> Text {
  (whole, decimals) = (cents / 100_000_000, (cents % 100_000_000).zero_pad(8))
  shortest = "{decimals[..2]}{decimals[2..].trim_end_chars(ascii_set("0"))}"
  if language == :english { "{whole}.{shortest} million" } else { "{whole},{shortest} miljonit" }
}

fn spelled(number: Int, language: Language, style: Style) -> Text {
  if language == :english {
    spell_english(number, style.words)
  } else {
    spell_estonian(number, :nominative)
  }
}

fn and_cents(count: Str, language: Language) -> Text {
  if language == :english { "and {count} cents" } else { "ja {count} senti" }
}

// A form that states the sum twice has `cents` in figures, and `said` in words.
fn written(cents: Int, said: Int, currency: Currency, language: Language, style: Style) -> Text {
  name = if language == :english { currency.english } else { currency.estonian }
  digits = figure(cents, language, style)
  whole_words = spelled(said / 100, language, style)
  var words = "{whole_words} {name}"
  if said % 100 > 0 {
    words.add(" {and_cents(spelled(said % 100, language, style), language)}")
  }

  match style.form {
    :sign_before => "{currency.sign}{digits}"
    :sign_after => "{digits}{currency.sign}"
    :code_before => "{currency.code} {digits}"
    :code_after => "{digits} {currency.code}"
    :with_dash if cents % 100 == 0 => "{digits}.- {name}"
    :name_after | :with_dash => "{digits} {name}"
    :with_cents =>
      "{figure(cents - cents % 100, language, style)} {name} {and_cents("{cents % 100}", language)}"
    :words_after_each_part => {
      rest = and_cents("{cents % 100} ({spelled(said % 100, language, style)})", language)
      "{figure(cents - cents % 100, language, style)} ({whole_words}) {name} {rest}"
    }
    :in_millions => "{millions(cents, language)} {name}"
    :in_words => words
    :words_then_figure => "{words} ({currency.sign}{digits})"
    :words_before_name if said % 100 == 0 => "{digits} ({whole_words}) {name}"
    :figure_then_words | :words_before_name => "{currency.code} {digits} ({words})"
  }
}

const sentences: List<(Text, Text)> = [
  ("_", "_"),
  ("Korteri hind on _.", "The price of the apartment is _."),
  ("Tagatisraha (_) tagastatakse.", "The deposit (_) is returned."),
  ("Korter müüakse hinnaga _, mis on lõplik.", "The apartment is sold at _, which is final."),
  ("Ostja tasub _ 10 päeva jooksul.", "The buyer pays _ within 10 days."),
  ("Ostja tasub _ 10 päeva pärast.", "The buyer pays _ 10 days later."),
  ("Ostja tasub _ 1. märtsiks 2027.", "By 1 March 2027, _ is paid."),
  ("Ostja tasub 01.03.2027 _.", "The buyer pays _ on 01/03/2027."),
  ("Ostja tasub 1. märtsiks _.", "By March 1, _ is paid."),
  ("Ostja tasub mais _.", "In May _ is paid."),
  ("Punkti 3.1 järgi tasutakse _.", "Under clause 3.1, _ is paid."),
  ("Korter 5, 64,5 m²: _;\nviivis 0,05%.", "Flat 5, 64.5 m²: _;\ninterest 0.05%."),
  ("1. korter 5.\n2. _.", "1. flat 5.\n2. _."),
  ("Hind – _ ja üks parkimiskoht.", "The price – _ and one parking space."),
]

type Cents = Int where 0 <= it <= 99

data Sum { whole: Groups, cents: Cents, currency: Currency, sentence: u8, styles: Pair<Style> }

fn Sum.total(self) -> Int { joined(@whole) * 100 + @cents }

// A cent more, or at the very end of what words can spell, a cent less.
fn Sum.a_cent_off(self) -> Int {
  if @total() == 999_999_999_999_99 { @total() - 1 } else { @total() + 1 }
}

fn Sum.phrases(self) -> Pair<Text> {
  Pair.of(language => written(@total(), @total(), @currency, language, @styles.side(language)))
}

fn Sum.checked(self, phrases: Pair<Text>) -> Checked {
  filled_in(sentences[@sentence % sentences.size], phrases)
}

test "a sum agrees with itself, however each side writes it" (sum: Sum) {
  checked = sum.checked(sum.phrases())
  expect problems(checked) == []
  decimals = if sum.cents == 0 { "" } else { ".{sum.cents.zero_pad(2)}" }
  expect both_read_as(
    checked,
    "{joined(sum.whole).with_commas().replace(",", " ")}{decimals} {sum.currency.code}",
  )
}

test "a cent's difference underlines both sums, and nothing else" (sum: Sum, wrong: Language) {
  var phrases = sum.phrases()
  off = sum.a_cent_off()
  phrases.side(wrong) = written(off, off, sum.currency, wrong, sum.styles.side(wrong))
  checked = sum.checked(phrases)
  expect problems(checked) == [:disagreement(:amount)]
  expect warned_words(checked) == phrases
}

test "another currency underlines both sums, and nothing else" (
  sum: Sum,
  other: Currency,
  wrong: Language,
) {
  var phrases = sum.phrases()
  phrases.side(wrong) = written(sum.total(), sum.total(), other, wrong, sum.styles.side(wrong))
  if other.code == sum.currency.code {
    expect problems(sum.checked(phrases)) == []
  } else {
    expect warned_words(sum.checked(phrases)) == phrases
  }
}

test "words that are a cent off their figure are underlined on that side alone" (
  sum: Sum,
  wrong: Language,
) {
  form = each(
    Form.figure_then_words, Form.words_then_figure, Form.words_before_name,
    Form.words_after_each_part,
  )
  var phrases = sum.phrases()
  phrases.side(wrong) = written(sum.total(), sum.a_cent_off(), sum.currency, wrong, Style {
    ..sum.styles.side(wrong),
    form,
  })

  checked = sum.checked(phrases)
  expect problems(checked) is [:flaw(:words_differ(_))]
  expect warned_words(checked).side(wrong) == phrases.side(wrong)
  expect warned_words(checked).side(wrong.other()) == ""
}

// A drawn sum seldom happens to look like a day, a time or a year.
test "a sum that could pass for something else agrees in every form and sentence" {
  total = each(5, 5_00, 12_50, 2000_00, 1_250_000_00)
  for sentence in sentences {
    for form in Form.all {
      for keeps_zeros in [false, true] {
        style = Style { form, separator: :nothing, is_foreign: false, keeps_zeros, words: :british }
        phrases = Pair.of(language => written(total, total, :euro, language, style))
        expect problems(filled_in(sentence, phrases)) == []

        // Both sides could be misread alike.
        in_dollars = Pair { ..phrases, english: written(total, total, :dollar, :english, style) }
        expect warned_words(filled_in(sentence, in_dollars)) == in_dollars
      }
    }
  }
}

// Every unit but the currencies, and then none.
const units: List<(Text, Text)> = [
  ("senti", "cents"), ("protsenti", "per cent"), ("ruutmeetrit", "m²"), ("ha", "hectares"),
  ("meetrit", "metres"), ("km", "kilometres"), ("kalendripäeva", "days"),
  ("tööpäeva", "business days"), ("pangapäevaga", "banking days"), ("nädalaks", "weeks"),
  ("kuud", "calendar months"), ("aastat", "years"), ("tükki", "pieces"),
]

test "a count agrees only with the same count of the same unit" (
  whole: Groups,
  cents: Cents,
  styles: Pair<Style>,
  pick: u8,
) {
  digits = Pair.of(language => figure(joined(whole) * 100 + cents, language, styles.side(language)))
  (estonian, translation) = units[pick % units.size]
  for (_, english) in units {
    checked = filled_in(("Kokku on _ {estonian}.", "The total is _ {english}."), digits)
    expect problems(checked).is_empty() == (english == translation)
  }
}

// Each is a power of ten, and then its Estonian and its English spellings.
const scales: List<(Int, Text, Text)> = [
  (1000, " tuhat| tuhande| tuhandeni| tuh| tuh.", " thousand| thousands|k|K"),
  (
    1_000_000,
    " miljonit| miljoni| miljonist| miljonile| mln| mln.| milj",
    " million| millions|-million|m|M| mn| mln",
  ),
  (1_000_000_000, " miljardit| miljardiga| mld| mld.", " billion| billions|bn| bn"),
]

// <f> is a number in figures, <w> is it in words, <s> is the scale, and <S> is that in full.
const scaled_forms = Pair {
  estonian: "<f><s> eurot|€<f><s>|<w><S> eurot|<f> (<w>)<S> eurot|<w> (<f>)<S> eurot|<f><s> (<w><S>) eurot",
  english: "<f><s> euros|€<f><s>|<w><S> euros|EUR <f> (<w>)<S>|<w> (<f>)<S> euros|€<f><s> (<w><S> euros)",
}

type Tenths = Int where 0 <= it <= 9999

test "a sum that's counted in thousands, millions or billions is worth that many" (
  tenths: Tenths,
  language: Language,
  picks: (u8, u8, u8),
) {
  (scale, estonian, english) = scales[picks.0 % scales.size]
  spellings = (if language == :english { english } else { estonian }).split('|').list()
  (mark, point) = if language == :english { (".", "point") } else { (",", "koma") }
  words = [tenths / 10, tenths % 10].map(part => spelled(part, language, plain_style))
  total = tenths * scale * 10
  for form in scaled_forms.side(language).split('|') {
    var phrases = Pair.of(side => written(total, total, :euro, side, plain_style))
    phrases.side(language) = form
      .replace("<f>", "{tenths / 10}{mark}{tenths % 10}")
      .replace("<w>", words.join(" {point} "))
      .replace("<s>", spellings[picks.1 % spellings.size])
      .replace("<S>", spellings[0])
    expect problems(filled_in(sentences[picks.2 % sentences.size], phrases)) == []
  }
}

// Whether a phrase agrees with the other language's figure for this many cents.
fn is_worth(phrase: Str, language: Language, cents: Int) -> Bool {
  var phrases = Pair.of(side => written(cents, cents, :euro, side, plain_style))
  phrases.side(language) = phrase
  sentences.all(sentence => problems(filled_in(sentence, phrases)).is_empty())
}

type Count = Int where 1 <= it <= 999

test "a half in words is part of its number" (count: Count) {
  (estonian, english) = (spell_estonian(count, :nominative), spell_english(count, :british))
  genitive = spell_estonian(count, :genitive)
  cents = count * 100 + 50
  expect is_worth("{estonian} ja pool eurot", :estonian, cents)
  expect is_worth("{genitive} ja poole tuhande euro", :estonian, cents * 1000)
  expect is_worth("{english} and a half euros", :english, cents)
  expect is_worth("{english} and a half million euros", :english, cents * 1_000_000)
}

test "a part of a million is worth that part" {
  (estonian, english, euros) = each(
    ("veerand miljonit", "a quarter of a million", 250_000),
    ("pool miljonit", "half a million", 500_000),
    ("poole miljardi", "half of a billion", 500_000_000),
    ("kolmveerand miljonit", "three-quarters of a million", 750_000),
    ("poolteist miljonit", "one and one-half million", 1_500_000),
  )
  expect is_worth("{estonian} eurot", :estonian, euros * 100)
  expect is_worth("{english} euros", :english, euros * 100)
}

// "pool" is also the word for a party to a contract.
test "a party isn't a half, and several million aren't one" {
  expect is_worth("teine pool tuhat eurot", :estonian, 1000_00)
  expect is_worth("teine pool miljon eurot", :estonian, 1_000_000_00)
  expect not is_worth("mitu miljonit eurot", :estonian, 1_000_000_00)
}

// Each unit's Estonian and English spellings, in which "_" stands for the figure.
const unit_spellings: List<(Text, Text)> = [
  ("_ euro|_ eurot|_ €", "_ euro|_ euros|EUR _"),
  ("_ sent|_ eurosent|_ eurosendi|_ eurosenti", "_ cent|_ euro cent|_ euro cents"),
  ("_ USA dollar|_ dollarit|_ US$", "_ US dollar|a $_|US $_|US$_|USD$_|$_ USD"),
  ("_ Kanada dollar|_ Kanada dollarit|_ CAD", "_ Canadian dollar|C$_|CA$_|$_ CAD"),
  ("_ Austraalia dollari|_ AUD", "_ Australian dollars|A$_|AU$_|$_ AUD"),
  ("_ naelsterling|_ naela", "_ pound sterling|£_"),
  ("_ Rootsi kroon|_ SEK", "_ Swedish krona|_ Swedish kronor"),
  ("_ Norra kroon|_ NOK", "_ Norwegian krone|_ Norwegian kroner"),
  ("_ Taani kroon|_ Taani krooni", "_ Danish krone|_ Danish kroner|DKK _"),
  ("_ Poola zlott|_ zlotti|_ Poola zloti", "_ Polish zloty|_ zlotys|PLN _"),
  ("_ Šveitsi frank|_ CHF", "_ Swiss franc|_ Swiss francs"),
  ("_ Eesti kroon|_ Eesti kroonile|_ EEK", "_ Estonian kroon|_ Estonian kroons|EEK _"),
  ("_ NZD|NZD _", "_ NZD|$_ NZD"),
  ("_ kilomeeter|_ km", "_ kilometre|_ kilometer"),
  ("_", "_"),
]

test "every spelling of a unit agrees with that unit's, and with no other's" (
  count: u32,
  picks: (u8, u8),
) {
  own = picks.0 % unit_spellings.size
  estonian = unit_spellings[own].0.split('|').list()
  for other, (_, english) in unit_spellings {
    for spelling in english.split('|') {
      checked = filled_in((estonian[picks.1 % estonian.size], spelling), Pair.of(_ => "{count}"))
      expect problems(checked).is_empty() == (other == own)
    }
  }
}

// The first are read however they're typed, and the second only in capitals.
const any_case_codes = "AUD CAD CHF DKK EUR GBP NOK PLN SEK USD"
const capital_codes = "AED CNY CZK EEK HKD HUF ILS INR ISK JPY NZD RUB SGD TRY UAH"

test "each currency's code agrees with itself, and with no other" {
  codes = "{any_case_codes} {capital_codes}".words().list()
  for own in codes {
    for other in codes {
      for (estonian, english) in [("_ {own}", "{other} _"), ("{own}_", "_ {other}")] {
        checked = filled_in((estonian, english), Pair.of(_ => "500"))
        expect problems(checked) == if own == other { [] } else { [:disagreement(:amount)] }
      }
    }
  }
}

test "a word that's spelled like a code, or like a case's ending, isn't a currency" {
  for code in capital_codes.words() {
    for word in [code.lower_ascii(), "{code[..1]}{code[1..].lower_ascii()}", "ta", "s"] {
      expect problems(filled_in(("_ {word}", "_"), Pair.of(_ => "500"))) == []
      expect problems(filled_in(("_", "{word} _"), Pair.of(_ => "500"))) == []
    }
  }
}

test "a sum that has a code is checked against words that name its currency" {
  (code, estonian, english) = each(
    ("JPY", "jeeni", "yen"),
    ("EEK", "krooni", "kroons"),
    ("HKD", "dollarit", "dollars and zero cents"),
    ("CZK", "Tšehhi krooni", "Czech koruna"),
    ("NZD", "Uus-Meremaa dollarit", "New Zealand dollars"),
  )
  sentence = ("_ {code} (viissada {estonian})", "_ {code} (five hundred {english})")
  expect problems(filled_in(sentence, Pair.of(_ => "500"))) == []
  checked = filled_in(sentence, Pair.of(_ => "600"))
  expect problems(checked) is [:flaw(:words_differ(_))]
  expect warned_words(checked).estonian != "" and warned_words(checked).english != ""
}

test "words that name another currency don't match their figure" {
  english =
    each("NZD _ (five Canadian dollars)", "JPY _ (five euros)", "CZK _ (five Estonian kroons)")
  expect problems(filled_in(("_ {english[..3]}", english), Pair.of(_ => "5")))
    is [:flaw(:words_differ(_))]
}

// The capitals are the second currency's sign, code and name.
const named_twice: List<Text> = [
  "<sign><f> <NAME>",
  "<code> <f> <CODE>",
  "<sign><f><SIGN>",
  "<f> <name> <CODE>",
  "<f> <code> <NAME>",
  "<code> <SIGN><f>",
  "<sign><f>.- <NAME>",
  "<f> <name> (<CODE>)",
  "<w> <name> <CODE>",
  "<sign><f> (<w> <name>) <NAME>",
  "<f> (<w>) <name> <CODE>",
  "<w> (<sign><f> <NAME>)",
]

test "a sum whose currency is named twice is warned of just when the two differ" (
  count: Count,
  currencies: (Currency, Currency),
  sentence: u8,
) {
  (own, other) = currencies
  for form in named_twice {
    phrases = Pair.of(language => {
      names = [own, other].map(it => if language == :english { it.english } else { it.estonian })
      form
        .replace("<f>", "{count}")
        .replace("<w>", spelled(count, language, plain_style))
        .replace("<sign>", own.sign)
        .replace("<code>", own.code)
        .replace("<name>", names[0])
        .replace("<SIGN>", other.sign)
        .replace("<CODE>", other.code)
        .replace("<NAME>", names[1])
    })

    around = sentences[sentence % sentences.size]
    checked = filled_in(around, phrases)
    if around.0.contains("_ 1") {
      // In Estonian, a spare code belongs to any figure that comes straight after it.
      expect own.code == other.code or warned_words(checked).english != ""
    } else if own.code == other.code {
      expect problems(checked) == []
    } else {
      expect problems(checked) is [:flaw(_)] and warned_words(checked) == phrases
    }
  }
}

test "a bare dollar is whichever dollar its sum names, and a US dollar is no other" {
  code = each("CAD", "HKD")
  for form in ["$_ {code}", "{code} $_", "{code} _ dollars", "_ (five) dollars ({code})"] {
    expect problems(filled_in(("_ {code}", form), Pair.of(_ => "5"))) == []
  }

  for form in ["{code} _ USD", "{code} US$_", "{code} _ US dollars"] {
    expect problems(filled_in(("_ {code}", form), Pair.of(_ => "5"))) is [:flaw(_)]
  }

  expect problems(filled_in(("_ USD", "US$_ {code}"), Pair.of(_ => "5"))) is [:flaw(_)]
}

test "the next sum's currency, or that of a rate, isn't a second one" {
  sentence = each(
    ("EUR _ USD 600", "€_ $600"),
    ("_ eurot (USD 600)", "_ euros US $600"),
    ("€_ (viis eurot) USD 600", "EUR _-USD 600"),
    ("_ dollarit euro kohta", "_ dollars per euro"),
    ("_ eurot dollari kursi järgi", "the €_ dollar equivalent"),
  )
  expect problems(filled_in(sentence, Pair.of(_ => "5"))) == []
}

test "a sum that ends in a dash keeps its words and its currency" {
  ending = each(".-", ",-")
  dash = Pair.of(_ => "{ending}")
  contradicted =
    filled_in(("185 000 eurot", "EUR 185,000_ (one hundred and fifty-eight thousand)"), dash)
  expect problems(contradicted) is [:flaw(:words_differ(_))]
  sound = filled_in(("185 000_ (sada kaheksakümmend viis tuhat) eurot", "EUR 185,000"), dash)
  expect problems(sound) == []
  both = filled_in(
    (
      "185 000_ (sada viiskümmend kaheksa tuhat) eurot",
      "185,000_ (one hundred and eighty-five thousand) dollars",
    ),
    dash,
  )
  expect problems(both) is [:disagreement(:amount), :flaw(:words_differ(_))]
  expect both.warnings[1].marked.english.is_empty()
}

// What a passage is read as, apart from where each mention stands.
fn readings(text: Str, language: Language) -> List<(Meaning, Flaw?)> {
  find_mentions(text, language, Glossary([], language)).map(it => (it.meaning, it.flaw))
}

// F is a figure and W some words, which may be wrong or misspelled. "_" is where a dash may be.
const dashed_forms = Pair {
  estonian: "F_ eurot|F_€|€F_|F_ (W) eurot|F_ eurot (W)|F €_ (W eurot)|F_(sõnadega: W, neto) eurot|W (F_) eurot|W eurot (€F_)|F (W)_ eurot|F_ kuni F_ eurot|F_ eurot ja 5 senti|F_ (W) tuhat eurot",
  english: "F_ euros|EUR F_|EUR F_ (W)|F_ (W) dollars|$F_ CAD|F EUR_ (W euros)|€F_ (in words W, net)|W euros (EUR F_)|W (F_) euros|EUR F_–F_|€F_ and 5 cents|EUR F_ million",
}

test "a sum that ends in a dash is read just as it is without one" (
  whole: Groups,
  style: Style,
  language: Language,
  picks: (u8, u8),
) {
  ending = [".-", ",-", ".–", ",–"][picks.0 % 4]
  sentence = sentences[picks.1 % sentences.size]
  around = if language == :english { sentence.1 } else { sentence.0 }
  for number in [joined(whole), 5, 2000] {
    digits = figure(number * 100, language, style)
    right = spelled(number, language, style)
    for words in [right, spelled(number / 2, language, style), "{right}q"] {
      for form in dashed_forms.side(language).split('|') {
        sum = form.replace("F", digits).replace("W", words)
        expect readings(around.replace("_", sum.replace("_", ending)), language)
          == readings(around.replace("_", sum.replace("_", "")), language)
      }
    }
  }
}

test "the dot and the dash in a range of days end no sum" {
  expect problems(filled_in(("10.–_. kuupäevani", "10th–_th day"), Pair.of(_ => "15"))) == []
}

test "a unit isn't taken for one that its name or its sign has in it" {
  expect underlined(reviewed("50 eurot", "50 euro cents")) == ["50 eurot / 50 euro cents"]
  english = each("C$500", "$500 CAD")
  expect underlined(reviewed("500 USD", english)) == ["500 USD / {english}"]
  expect underlined(reviewed("500 USD", "HK$500")) == ["500 USD / ", " / HK$500"]
}

test "a sum in yen, yuan, kroons or roubles has its currency" {
  expect underlined(reviewed("500 JPY", "CNY 500")) == ["500 JPY / CNY 500"]
  expect underlined(reviewed("500 JPY", "JPY 500")) == []
  expect underlined(reviewed("500 000 Eesti krooni", "EEK 500,000")) == []
  expect underlined(reviewed("500 000 Eesti krooni", "RUB 500,000"))
    == ["500 000 Eesti krooni / RUB 500,000"]
}

test "a sum that's given two currencies is warned of" {
  expect underlined(reviewed("500 eurot", "€500 dollars")) == [" / €500 dollars"]
}

test "a minus or a decimal point counts after a quotation mark" {
  expect underlined(reviewed("„-500 eurot“", "“500 euros”")) == ["-500 eurot / 500 euros"]
  expect underlined(reviewed("[5%]", "[.5%]")) == ["5% / .5%"]
}
