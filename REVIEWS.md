# Reviews

Bugs 1 and 2 of the first review have since been fixed, and so have 1, 2, 3 and 6 of the second.

## 8 January 2027, at a27c1da

I built the page and used it in Chromium with real keys and clicks. Each pair below has the Estonian
first, and each result was seen on the page.

These held up:

- Four drawn deeds of 52 to 66 sheets had level pairs, equal numbers and every word once. A PDF had
  one page for each sheet, from a narrow window too.
- Replace all and Paste act once when double-clicked. Ctrl+Z works after a deletion or a replacement,
  and leaves the deed alone inside a dialog. The list of matches follows another tab.
- The deed outlasts a restart, and saving and opening a file. Full storage, a stored deed or a file
  that's cut short, and a file with a repeated id are each reported.
- With 300 long pairs, opening, replacing and undoing each took about 3 or 4 s. Outside the browser,
  60,000 random pairs were pasted, checked, laid out and searched with no panic.

The bugs are nearly all in reading the text, where I tried about 200 pairs.

### Bugs, worst first

1. **A sum's words can contradict its figure with no warning, if their bracket has two extra words.**
   - Input: `Hind on 185 000 (sada kaheksakümmend viis tuhat) eurot.` |
     `The price is EUR 185,000 (in words: one hundred and fifty-eight thousand).`
   - Right: a warning, since the English words say 158,000. README.md says that words in a bracket have
     to agree with their figure, and that an extra word there is warned of.
   - Seen: no warning. With `words:` in place of `in words:`, there is one.
   - These get none either: `185 000 eurot (sada viiskümmend kaheksa tuhat eurot, sh käibemaks)` |
     `EUR 185,000 (one hundred and fifty-eight thousand euros, including VAT)`, and the misspelled
     `185 000 eurot (sadaviiskümendkaheksa tuhat)` | `EUR 185,000`.

2. **A sum that ends in `.-` or `,-` loses the words in its bracket, and any currency after them.**
   - Input: `Hind on 185 000 eurot.` |
     `The price is EUR 185,000.- (one hundred and fifty-eight thousand).`
   - Right: a warning that the words don't match. `185 000.- eurot` is an accepted way to write a sum.
   - Seen: no warning. Nor is there one for `185 000.- (sada viiskümmend kaheksa tuhat) eurot` |
     `185,000.- (one hundred and eighty-five thousand) dollars`, whose currencies differ too.
   - The sound pair `185 000.- (sada kaheksakümmend viis tuhat) eurot` | `EUR 185,000` gets "The
     amounts differ", and so does the same with `,-`.

3. **Replace… misses a name that has a tab in it, and the old name is printed.**
   - Input: paste a deed whose Estonian has `1.1 Mari Maasikas müüb.` and then the line
     `Müüja:⇥Mari⇥Maasikas`, where ⇥ is a tab, as a row of a table gives. The English has the name
     with a space in both lines. Replace `Mari Maasikas` with `Kadri Tamm`.
   - Right: four matches. The tab prints as one ordinary space, and README.md says that what looks the
     same on paper matches.
   - Seen: three matches, and the sheet reads `Müüja: Mari Maasikas` | `Seller: Kadri Tamm`, with no
     warning of it. A name with an en space (U+2002) is missed too.

4. **Numbers that name things are compared by value.** README.md says that accounts, documents'
   numbers and typed clause numbers are compared by their spelling.
   - Input: `Pass nr 012345678.` | `Passport no. 12345678.`, or `Konto nr 00221020.` |
     `Account no. 221020.`, or `Vt 3.1.` | `See 3.10.`
   - Right: a warning for each, since they name different passports, accounts and clauses.
   - Seen: no warning.
   - The sound pair `Nagu p-s 3.1 öeldud.` | `As clause 3.1 says.` gets two, of an extra amount and an
     extra number.

5. **A sum in words isn't read if its currency comes first.**
   - Input: `Hind on EUR sada tuhat.` | `The price is EUR two hundred thousand.`
   - Right: "The amounts differ". Sums in words are read, and this isn't among README.md's limits.
   - Seen: no warning. The sound pair `sada tuhat eurot` | `EUR one hundred thousand` gets "The
     Estonian has an extra amount".

6. **The first number of a range is dropped or misread.**
   - Input: `Tasuda kümne kuni kahekümne päeva jooksul.` | `Pay within five to twenty days.`
   - Right: a warning, since one says 10 to 20 days and the other 5 to 20.
   - Seen: no warning.
   - These sound pairs are warned of: `10–20 päeva` | `ten to twenty days`, `100–200 tuhat eurot` |
     `EUR 100,000–200,000`, and `1. ja 15. märtsil 2027` | `March 1 and 15, 2027`.

7. **An email address with an underscore before its `@` is printed wrongly.**
   - Input: `E-post mari_@hotmail.com.` | `Email mari_@hotmail.com.`
   - Right: it prints as typed, and Replace… finds it, since README.md says an address is wording.
   - Seen: both columns print `mari_[?hotmail].com`, with "No clause is labelled @hotmail". A search
     for the address has no matches.

8. **Undo can't always reach what was typed and then erased,** though README.md says that it can.
   - Input: type a sentence and erase it. In another clause, type `ab` and Backspace 205 times, as if
     mending that many typos. Then undo all that can be undone.
   - Right: the sentence comes back, or else README.md gives the limit.
   - Seen: Undo stops after 200 steps, without the sentence.

9. **A sum straight after a name in Hebrew letters is shown with its groups reversed.** This is rare.
   - Input: `Ostja יוסי כהן 185 000 eurot`, beside the same in English with `185,000 euros`.
   - Right: the sheet shows 185 000.
   - Seen: the field and the sheet show `000 185`, before the name, with "No warnings".

### For the owner to decide

I tried each of these, and none gets a warning. README.md doesn't mention the first five.

- A word between a number and its unit hides the unit. So `10 järjestikust tööpäeva` agrees with
  `10 consecutive days`, and `kümme järjestikust päeva` with `twenty consecutive days`.
- A rate's period isn't compared, so `0,05% päevas` agrees with `0.05% per year`.
- A day in words with no month isn't read, so `iga kuu kümnendaks kuupäevaks` agrees with
  `the fifteenth day of each month`.
- **Put it back** is still offered after Replace all, and brings its clause back with the old name.
- Replace… tells `O'Brien` from the `O’Brien` that a word processor makes, so a deed that has both
  keeps one of them.

README.md gives the rest as limits, but each could put a wrong deed on paper.

- Replacing `Mari Kask` leaves `MARI KASK`, `Mari Kase` and the name with two spaces, and nothing says
  that they remain. Replacing `Tallinn` with `Tartu` prints `Tartua notar`.
- Pasting closes a gap in the numbers, but leaves `lõiget 1.3` | `paragraph 1.3` as typed, so it comes
  to mean another clause. The dialog lists the numbers that change, but not that citation.
- A pasted line `1.5 miljonit eurot.` | `1.5 million euros.` loses its figure, and prints as
  `1.2. miljonit eurot.` The dialog only says "1.5 becomes 1.2".
- If one pasted language lacks a clause and numbers the rest on, the wrong clauses are paired. An
  annex's `punkti 1.1` becomes a reference to the main deed's 1.1.
- These agree: a swapped price and deposit, `Kase 12a-5` | `Kase 5-12a`, `kolm võtit` | `two keys`,
  `miinus 500 eurot` | `EUR 500`, `500 eurot (kuusada)` | `EUR 500`, `märtsi lõpuks` |
  `by the end of April`, and `500 Briti naela` | `500 United States dollars`.

## 8 January 2027, a second review, at 3cf0a0a

I used the built page in Chromium with real keys, clicks and the clipboard, and looked where the first
review didn't. The code hasn't changed since, so its nine bugs stand. Each pair has the Estonian first.

These held up:

- Dragging a clause up or down renumbers its references, and one Undo takes it back.
- Declaring a term keeps a form that's still being typed. Editing a label, a dead key for `õ`, and
  deleting every clause and reloading all work.
- Going Back to the page shows another tab's edit, and Undo doesn't erase it.
- A warning's link works at a phone's width. Printing gives the sheets in dark mode, and with a dialog,
  a toast or the list of clauses open.
- With a 360-row payment schedule in one clause, a key took about 0.6 s. Accepting 1,500 pasted pairs
  took about 20 s. Nothing panicked, there or on about 200 more pairs.

### Bugs, worst first

1. **A full stop after a reference, and then Enter, makes it cite another clause.**
   - Input: in the sample, add a clause after 5.1. Type `Vt punkti @4.1` and pick 4.1, which gives
     `@müüja`. Type the full stop, and press Enter to go on to the translation.
   - Right: it prints `Vt punkti 4.1.`, since that's the clause she picked.
   - Seen: the full stop opens the list again, with just 3.2 in it, and Enter picks that. It prints
     `Vt punkti 3.2`, with no full stop. Tab does the same, and so does a click in the middle of the
     English field, which the list covers. If the English cites 4.1, she's told that the two differ.
   - There's no warning if she types `Vt punkti @2.1.` | `See clause @2.1.` there, pressing Enter after
     each until it moves on. Both columns then print 2.1.1.

2. **A pasted list of citations stops at a bracket, so the rest come to mean other clauses.**
   - Input: paste `1. Ese`, `1.1 Hind.`, `1.2 Valdus.` and `1.3 Vt punkte 1.1 (Hind) ja 1.2 (Valdus).`
     The English is alike, and ends `See clauses 1.1 (Price) and 1.2 (Possession).` Then add a clause
     before 1.1.
   - Right: `1.2 (Price) and 1.3 (Possession)`. README.md says that each further number in a list is a
     citation, and this isn't among those that it says can be missed.
   - Seen: the dialog lists only 1.1. The sheet reads `See clauses 1.2 (Price) and 1.2 (Possession).`,
     and the Estonian likewise, with no warning. `clauses 1.1; 1.3` loses its second citation too.

3. **An ordinal in figures loses its unit, and isn't checked against its bracket.**
   - Input: `Tasuda hiljemalt 10. tööpäeval.` | `Pay by the 10th calendar day.`, or
     `Tasuda iga kuu 10. kuupäevaks.` | `Pay by the 10th (fifteenth) day of each month.`
   - Right: a warning for each. README.md says that days aren't working days, and that a day has to
     agree with its own bracket.
   - Seen: no warning. Nor is there one for `iga kuu 10. (viieteistkümnendaks) kuupäevaks`.
   - The sound pair `10. tööpäeval` | `the tenth working day` gets "The Estonian has an extra amount".

4. **A figure is cut in two at the end of a line, if several figures stand in a row.**
   - Input: paste `1.1 Osamaksed eurodes:⇥185 000⇥18 500⇥166 500⇥12 000⇥13 500⇥14 500`, where ⇥ is a
     tab, as a row of a table gives. The English has the same sums with commas.
   - Right: the line ends between two sums, since a sum that's cut can be misread.
   - Seen: the lines end in `14 5` | `14,5`, and the next has `00` in each column, with no warning.
     With plain spaces, `Boundary points: 6589123.45 542123.45 6589124.45 542124.45` is cut after
     `542124.`

5. **A number with a fraction sign is misread, and loses its "million" and its unit.**
   - Input: `Hind on 1½ miljonit eurot.` | `The price is 1½ thousand dollars.`, or `1½ aastat` |
     `1½ months`.
   - Right: "The amounts differ", since amounts are compared by value, with their units.
   - Seen: no warning. Each side is "Read as 11/2", and `1½` agrees with a typed `11/2`.
   - The sound pair `Intress on 2½%.` | `Interest is 2.5%.` gets two warnings.

6. **After Ctrl+Z, Enter can break a reference that she never touched.**
   - Input: in the sample, type `Käesoleva ` at the start of the Estonian of 2.1. Press Ctrl+Z, and
     then Enter.
   - Right: the passage is as it was, and Enter goes on to the English.
   - Seen: the Undo opens the list of clauses, though the caret isn't at an `@`. Enter turns `@ese`
     into `@esee`, which prints as `[?esee]` and is warned of. After `Eelmises ` it's `@müügiese`.

7. **Any one word in a bracket before "kuus" or "aastas" is taken for a misspelled number.**
   - Input: `Tasu on 500 eurot (neto) kuus.` | `The fee is EUR 500 (net) per month.`, or
     `5% (fikseeritud) aastas` | `5% (fixed) per year`.
   - Right: no warning. Both pairs are sound, and README.md says that a bracket with only a misspelled
     word isn't read.
   - Seen: "The words don't spell a number". With Üür and Rent declared, `500 eurot (Üür) kuus` |
     `EUR 500 (the Rent) per month` also gets "The English has an extra defined term".

8. **Estonian numbers in the partitive are called misspelled, or aren't read.**
   - Input: `Tähtaeg ei ületa 5 (viit) aastat.` | `The term does not exceed 5 (five) years.`
   - Right: no warning, since `viit` is the form that "ei ületa" takes.
   - Seen: "The words don't spell a number", as for `2 (kahte) kuud` and `10 (kümmet) protsenti`.
     `viit aastat` | `five years` gets "The English has an extra amount".

9. **Remove term does nothing if another tab has just changed that term.** This is rare.
   - Input: open the sample in two tabs, and open the term Korter in one. In the other, accept the
     form that the warning on 3.2 suggests. Press Remove term in the first.
   - Right: the term goes, or she's told why it didn't.
   - Seen: the dialog closes with no message, and the term stays. Save term there is refused with
     "“Korteri” already belongs to the term “Korter”."

### For the owner to decide

README.md mentions none of these, and I tried each.

- A time's half of the day is only read from a.m. and p.m. So `kell 8 õhtul` agrees with `8 a.m.`, and
  differs from `8 p.m.` `kell 12.00` agrees with `12:00 midnight`.
- Ordinals in words, Roman numerals and letters that stand apart aren't read. These agree:
  `kümnendal tööpäeval` | `the twentieth working day`, `Esimese järjekoha hüpoteek` |
  `A second ranking mortgage`, `lisa II` | `Annex III`, and `Kase 12 A` | `Kase 12 B`.
- Square brackets hide a sum's words and its currency, so `185 000 [sada viiskümmend kaheksa tuhat] eurot`
  agrees with `185,000 [one hundred and eighty-five thousand] dollars`.
- A tab between two figures prints as one space. So `Osamakse 1⇥500 eurot` is checked as 1 and 500,
  but prints as `Osamakse 1 500 eurot`, with no warning.
- A pasted line keeps its number as text if an invisible mark (U+200E) comes before it. The next clause
  then takes that number, so the sheet has two 1.1s. The dialog only says "1.2 becomes 1.1".
- These sound pairs are warned of, and she can't dismiss a warning: `kell 9.00–17.00` | `9:00–17:00`,
  `kell 10` | `10 o'clock`, `kolmekuuline` | `three-month`, `64,5 m²` | `64.5 sq. m`,
  `185 000 eurot` | `Euro 185,000`, `500 eurot 2 maaklerile` | `EUR 500 to 2 brokers`, and
  `500 eurot kuus aasta lõpuni`, which is read as having 6 years.
