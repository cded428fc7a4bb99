// The form for pasting in a whole deed, which says what will come of it.
import widgets/dialog
import ../checking/quoting { Excerpt, first_words }
import ../checking/review { Checked }
import ../cursor
import ../deed/language { Language, Pair }
import ../draft
import ../files
import ../pasting/boxes { Line }
import ../pasting/citations { Citation }
import ../pasting/outlook { Outlook, Renumbering, outlook_of }
import ../pasting/pairing { pair_up }
import ../pasting/placing { Destination }
import ../pasting/ticks { TextBox }

// How much of a line is quoted.
const quoted_words = 8

pub view PasteDialog(on.close) {
  var estonian = TextBox(:estonian)
  var english = TextBox(:english)
  var after_id: Int? = none

  // Each box is read again only when it changes.
  live estonian_lines = @estonian.lines()
  live english_lines = @english.lines()
  live lines = Pair { estonian: @estonian_lines, english: @english_lines }
  live pairs = pair_up(@estonian_lines, @english_lines)
  live destination: Destination = if @after_id is some(id) { :after(id) } else { :new_deed }
  live outlook = outlook_of(draft.deed, @pairs, @destination)

  fn accept() {
    if @destination == :new_deed and not await files.may_replace() { return }
    first_id = draft.paste(@pairs, @destination) else return
    cursor.go_to_passage(first_id, :estonian)
    await on.close()
  }

  <dialog.AlertDialog aria-label="Paste a deed" class="long-dialog" on.close={on.close()}>
    <form on.submit={await accept()}>
      <h2>"Paste a deed"</h2>
      <div class="boxes">
        <PasteBox box={edit @estonian} lines={@estonian_lines}/>
        <PasteBox box={edit @english} lines={@english_lines}/>
      </div>
      if citation_count(@estonian_lines) + citation_count(@english_lines) > 0 {
        <p class="muted hint">
          "A ticked citation becomes a reference to the pasted clause with that number. Untick any that means a statute or another contract."
        </p>
      }
      <label>
        "Where it goes"
        <select value={edit @after_id}>
          <option value="">"A new deed"</option>
          for checked in draft.checked key checked.clause.id {
            <option value="{checked.clause.id}">{place_after(checked)}</option>
          }
        </select>
      </label>
      if @pairs.is_empty() {
        <p class="muted hint">
          "Paste each language into its box, with its clause numbers. Each line becomes a passage, and lines with the same number are paired."
        </p>
      } else if @outlook is some(outlook) {
        <Findings outlook={outlook} lines={@lines}/>
      } else {
        <p class="alert danger" role="alert">
          "The pair that this was to follow has been deleted. Choose another place."
        </p>
      }
      <footer>
        if not @pairs.is_empty() and @outlook is not none {
          <p role="status">"You'll get {@pairs.size.with_noun("pair", "pairs")}."</p>
        }
        <button type="button" on.click={on.close()}>"Cancel"</button>
        <button class="primary" disabled={@pairs.is_empty() or @outlook is none}>"Paste"</button>
      </footer>
    </form>
  </dialog.AlertDialog>
}

fn citation_count(lines: [Line]) -> Int { lines.sum(line => line.citations.size) }

fn place_after(checked: Checked) -> Text {
  language: Language = if checked.clause.lacks(:estonian) { :english } else { :estonian }
  "After {checked.name()}: {first_words(checked.clause.text.side(language), 4)}"
}

view PasteBox(edit box: TextBox, lines: [Line]) {
  live language = @box.language

  <div class="stack">
    <label>
      {@language.label}
      <textarea
        lang={@language.tag}
        spellcheck="false"
        value={@box.text}
        on.input={@box.retype(value, event.selection?.1 else value.size)}
      ></textarea>
    </label>
    if citation_count(lines) > 0 {
      <Finding title="{@language.label} citations" count={citation_count(lines)}>
        for at, line in lines key at {
          for citation in line.citations key citation.span.start {
            <CitationRow
              line={line}
              citation={citation}
              language={@language}
              on.toggle={@box.toggle(line, citation)}
            />
          }
        }
      </Finding>
    }
  </div>
}

view CitationRow(line: Line, citation: Citation, language: Language, on.toggle) {
  <li>
    quoted = Excerpt.around(line.typed, citation.span.shifted(line.number_size), quoted_words)
    <label>
      <input type="checkbox" checked={citation.is_ticked} on.change={on.toggle()}/>
      <span class="cited" lang={language.tag}>
        {quoted.before}
        <strong>{quoted.marked}</strong>
        {quoted.after}
      </span>
    </label>
  </li>
}

view Findings(outlook: Outlook, lines: Pair<List<Line>>) {
  live misfits =
    Language.all.sum(language => lines.side(language).count(line => line.misfit is not none))

  <div class="findings">
    if not outlook.holes.is_empty() {
      <Finding title="Holes" count={outlook.holes.size}>
        for at, hole in outlook.holes key at {
          <li>
            "No {hole.language.label} for "
            <q lang={hole.language.other().tag}>{first_words(hole.beside, quoted_words)}</q>
          </li>
        }
      </Finding>
    }
    if @misfits > 0 {
      <Finding title="Numbers kept as text" count={@misfits}>
        for language in Language.all {
          for at, line in lines.side(language) key at {
            misfit = line.misfit else continue
            <li>
              <q lang={language.tag}>{first_words(line.typed, quoted_words)}</q>
              " is {misfit.label} in the {language.label}"
            </li>
          }
        }
      </Finding>
    }
    <NewNumbers title="Pasted numbers that change" changes={outlook.renumbered}/>
    <NewNumbers title="The open deed's numbers that change" changes={outlook.displaced}/>
  </div>
}

view NewNumbers(title: Str, changes: [Renumbering]) {
  if not changes.is_empty() {
    <Finding title={title} count={changes.size}>
      for change in changes key change.from { <li>"{change.from} becomes {change.to}"</li> }
    </Finding>
  }
}

// A long list scrolls, so the count shows that there's more.
view Finding(title: Str, count: Int, children: view()) {
  <section aria-label={title}>
    <h3>"{title} ({count})"</h3>
    <ul>children()</ul>
  </section>
}
