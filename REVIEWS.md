# Reviews

## 8 January 2027, at a27c1da

I built the page and used it in Chromium with real keys and clicks. Each pair below has the Estonian
first, and each result was seen on the page.

These held up:

- Four drawn deeds of 52 to 66 sheets had level pairs, equal numbers and every word once. A PDF had
  one page for each sheet, from a narrow window too.
- Replace all and Paste act once when double-clicked. Ctrl+Z works after a deletion or a replacement,
  and leaves the deed alone inside a dialog. The list of matches follows another tab.
- The deed outlasts a restart, and saving and opening a file. Full storage, a stored deed or a file
  that's cut short, and a file with a repeated id are each reported.
- With 300 long pairs, opening, replacing and undoing each took about 3 or 4 s. Outside the browser,
  60,000 random pairs were pasted, checked, laid out and searched with no panic.

The bugs are nearly all in reading the text, where I tried about 200 pairs.

### Bugs, worst first

1. **A sum's words can contradict its figure with no warning, if their bracket has two extra words.**
   - Input: `Hind on 185 000 (sada kaheksakümmend viis tuhat) eurot.` |
     `The price is EUR 185,000 (in words: one hundred and fifty-eight thousand).`
   - Right: a warning, since the English words say 158,000. README.md says that words in a bracket have
     to agree with their figure, and that an extra word there is warned of.
   - Seen: no warning. With `words:` in place of `in words:`, there is one.
   - These get none either: `185 000 eurot (sada viiskümmend kaheksa tuhat eurot, sh käibemaks)` |
     `EUR 185,000 (one hundred and fifty-eight thousand euros, including VAT)`, and the misspelled
     `185 000 eurot (sadaviiskümendkaheksa tuhat)` | `EUR 185,000`.

2. **A sum that ends in `.-` or `,-` loses the words in its bracket, and any currency after them.**
   - Input: `Hind on 185 000 eurot.` |
     `The price is EUR 185,000.- (one hundred and fifty-eight thousand).`
   - Right: a warning that the words don't match. `185 000.- eurot` is an accepted way to write a sum.
   - Seen: no warning. Nor is there one for `185 000.- (sada viiskümmend kaheksa tuhat) eurot` |
     `185,000.- (one hundred and eighty-five thousand) dollars`, whose currencies differ too.
   - The sound pair `185 000.- (sada kaheksakümmend viis tuhat) eurot` | `EUR 185,000` gets "The
     amounts differ", and so does the same with `,-`.

3. **Replace… misses a name that has a tab in it, and the old name is printed.**
   - Input: paste a deed whose Estonian has `1.1 Mari Maasikas müüb.` and then the line
     `Müüja:⇥Mari⇥Maasikas`, where ⇥ is a tab, as a row of a table gives. The English has the name
     with a space in both lines. Replace `Mari Maasikas` with `Kadri Tamm`.
   - Right: four matches. The tab prints as one ordinary space, and README.md says that what looks the
     same on paper matches.
   - Seen: three matches, and the sheet reads `Müüja: Mari Maasikas` | `Seller: Kadri Tamm`, with no
     warning of it. A name with an en space (U+2002) is missed too.

4. **Numbers that name things are compared by value.** README.md says that accounts, documents'
   numbers and typed clause numbers are compared by their spelling.
   - Input: `Pass nr 012345678.` | `Passport no. 12345678.`, or `Konto nr 00221020.` |
     `Account no. 221020.`, or `Vt 3.1.` | `See 3.10.`
   - Right: a warning for each, since they name different passports, accounts and clauses.
   - Seen: no warning.
   - The sound pair `Nagu p-s 3.1 öeldud.` | `As clause 3.1 says.` gets two, of an extra amount and an
     extra number.

5. **A sum in words isn't read if its currency comes first.**
   - Input: `Hind on EUR sada tuhat.` | `The price is EUR two hundred thousand.`
   - Right: "The amounts differ". Sums in words are read, and this isn't among README.md's limits.
   - Seen: no warning. The sound pair `sada tuhat eurot` | `EUR one hundred thousand` gets "The
     Estonian has an extra amount".

6. **The first number of a range is dropped or misread.**
   - Input: `Tasuda kümne kuni kahekümne päeva jooksul.` | `Pay within five to twenty days.`
   - Right: a warning, since one says 10 to 20 days and the other 5 to 20.
   - Seen: no warning.
   - These sound pairs are warned of: `10–20 päeva` | `ten to twenty days`, `100–200 tuhat eurot` |
     `EUR 100,000–200,000`, and `1. ja 15. märtsil 2027` | `March 1 and 15, 2027`.

7. **An email address with an underscore before its `@` is printed wrongly.**
   - Input: `E-post mari_@hotmail.com.` | `Email mari_@hotmail.com.`
   - Right: it prints as typed, and Replace… finds it, since README.md says an address is wording.
   - Seen: both columns print `mari_[?hotmail].com`, with "No clause is labelled @hotmail". A search
     for the address has no matches.

8. **Undo can't always reach what was typed and then erased,** though README.md says that it can.
   - Input: type a sentence and erase it. In another clause, type `ab` and Backspace 205 times, as if
     mending that many typos. Then undo all that can be undone.
   - Right: the sentence comes back, or else README.md gives the limit.
   - Seen: Undo stops after 200 steps, without the sentence.

9. **A sum straight after a name in Hebrew letters is shown with its groups reversed.** This is rare.
   - Input: `Ostja יוסי כהן 185 000 eurot`, beside the same in English with `185,000 euros`.
   - Right: the sheet shows 185 000.
   - Seen: the field and the sheet show `000 185`, before the name, with "No warnings".

### For the owner to decide

I tried each of these, and none gets a warning. README.md doesn't mention the first five.

- A word between a number and its unit hides the unit. So `10 järjestikust tööpäeva` agrees with
  `10 consecutive days`, and `kümme järjestikust päeva` with `twenty consecutive days`.
- A rate's period isn't compared, so `0,05% päevas` agrees with `0.05% per year`.
- A day in words with no month isn't read, so `iga kuu kümnendaks kuupäevaks` agrees with
  `the fifteenth day of each month`.
- **Put it back** is still offered after Replace all, and brings its clause back with the old name.
- Replace… tells `O'Brien` from the `O’Brien` that a word processor makes, so a deed that has both
  keeps one of them.

README.md gives the rest as limits, but each could put a wrong deed on paper.

- Replacing `Mari Kask` leaves `MARI KASK`, `Mari Kase` and the name with two spaces, and nothing says
  that they remain. Replacing `Tallinn` with `Tartu` prints `Tartua notar`.
- Pasting closes a gap in the numbers, but leaves `lõiget 1.3` | `paragraph 1.3` as typed, so it comes
  to mean another clause. The dialog lists the numbers that change, but not that citation.
- A pasted line `1.5 miljonit eurot.` | `1.5 million euros.` loses its figure, and prints as
  `1.2. miljonit eurot.` The dialog only says "1.5 becomes 1.2".
- If one pasted language lacks a clause and numbers the rest on, the wrong clauses are paired. An
  annex's `punkti 1.1` becomes a reference to the main deed's 1.1.
- These agree: a swapped price and deposit, `Kase 12a-5` | `Kase 5-12a`, `kolm võtit` | `two keys`,
  `miinus 500 eurot` | `EUR 500`, `500 eurot (kuusada)` | `EUR 500`, `märtsi lõpuks` |
  `by the end of April`, and `500 Briti naela` | `500 United States dollars`.
