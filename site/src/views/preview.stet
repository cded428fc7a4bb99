// The deed as it will be printed, on sheets of A4.
import ../cursor
import ../deed/language { Language }
import ../draft
import ../layout/pages { Slice }
import ../layout/rows { Line, Row }
import ./marked_text { MarkedText }

table column_title(language: Language) -> Str {
  :estonian => "Eesti keel"
  :english  => "English"
}

table hole_notice(language: Language) -> Str {
  :estonian => "eestikeelne tekst puudub"
  :english  => "translation missing"
}

pub view Preview() {
  <section class="preview" aria-label="Preview" tabindex="0">
    for page, slices in draft.sheets key page {
      <div class="sheet-frame"><Sheet page={page + 1} slices={slices}/></div>
    }
  </section>
}

view Sheet(page: Int, slices: [Slice]) {
  <article class="sheet light" aria-label="Page {page}">
    <header>
      for language in Language.all {
        <span lang={language.tag}>{column_title(language)}</span>
      }
    </header>
    <div class="type-area">
      for slice in slices key slice.block {
        row = draft.rows_by_block.get(slice.block) else continue
        <RowSlice row={row} slice={slice}/>
      }
    </div>
    <footer>"{page} / {draft.sheets.size}"</footer>
  </article>
}

// Both columns are drawn from one slice, inside one box, which is what keeps them level.
view RowSlice(row: Row, slice: Slice) {
  <div
    class="pair"
    id={if slice.from == 0 { cursor.pair_id(row.id) } else { none }}
    class.current={cursor.clause_id == row.id}
    data-kind={row.kind.name}
    style.top="{slice.top}lh"
  >
    for language in Language.all {
      <div
        class="column"
        role="presentation"
        on.click={cursor.go_to_passage(row.id, language)}
        lang={language.tag}
        style.padding-left="{F64(row.indent) / 1000.0}em"
      >
        if slice.from == 0 and row.number is some(number) {
          <span class="clause-number">"{number}."</span>
        }
        for at, line in row.lines_in(slice, language) key at {
          <TextLine clause_id={row.id} line={line} language={language}/>
        }
      </div>
    }
  </div>
}

view TextLine(clause_id: Int, line: Line, language: Language) {
  match line {
    :text(pieces) => <div class="line">
      <MarkedText clause_id={clause_id} pieces={pieces}/>
    </div>
    :hole => <div class="line hole">{hole_notice(language)}</div>
    :blank => <div class="line"></div>
    :signing_rule => <div class="line signing-rule"></div>
  }
}
