// Adds up what each sheet shows of a row.
part of printing

// What `paginate` says of one sheet, and of one block that's `start` lines down the roll.
spec fn is_page(sheet: [Slice], page: Int, at: Int, start: Int, height: Int) -> Bool {
  (from, to) = (reached(page, start, height), reached(page + 1, start, height))
  (from == to or any slice in sheet { slice.block == at }) and every later, slice in sheet {
    (slice.block != at or (slice.from == from and slice.to == to))
      and every earlier in 0..later { sheet[earlier].block < slice.block }
  }
}

// How many of a block's first `count` lines come before a page.
spec fn reached(page: Int, start: Int, count: Int) -> Int {
  max(0, min(count, page * lines_per_page - start))
}

proof fn has_its_share(sheet: [Slice], page: Int, blocks: [Block], at: Int, start: Int) {
  require 0 <= at < blocks.size and start >= 0
  require every line in 0..blocks[at].height {
    shows(sheet, at, line) == ((start + line) / lines_per_page == page)
  }

  require every later, slice in sheet {
    fits(slice, blocks) and every earlier in 0..later { sheet[earlier].block < slice.block }
  }

  claim is_page(sheet, page, at, start, blocks[at].height)

  (from, to) =
    (reached(page, start, blocks[at].height), reached(page + 1, start, blocks[at].height))
  prove from == to or (shows(sheet, at, from) and shows(sheet, at, to - 1))
  prove every slice in sheet {
    if slice.block == at {
      shows(sheet, at, slice.from) and shows(sheet, at, slice.to - 1)
    }
  }
}

proof fn row_reads_back(
  sheets: [List<Slice>],
  row: Row,
  at: Int,
  language: Language,
  start: Int,
  height: Int,
) {
  require start >= 0 and row.lines.side(language).size <= height
  require reached(sheets.size, start, height) == height
  require every page, sheet in sheets { is_page(sheet, page, at, start, height) }
  claim reads_back(sheets, row, at, language)

  if row.lines.side(language) is [:hole] {
    sheet_shows_one_slice(sheets[start / lines_per_page], row, at, language)
  } else {
    first_sheets_show_first_lines(sheets, row, at, language, start, height)
  }
}

proof fn first_sheets_show_first_lines(
  sheets: [List<Slice>],
  row: Row,
  at: Int,
  language: Language,
  start: Int,
  height: Int,
) {
  require start >= 0
    and row.lines.side(language).size <= height
    and row.lines.side(language) is not [:hole]
  require every page, sheet in sheets { is_page(sheet, page, at, start, height) }

  spec lines = row.lines.side(language)
  claim sheets.flat_map(sheet => lines_on(sheet, row, at, language))
    == lines[..reached(sheets.size, start, lines.size)]

  if sheets.last() is some(last) {
    first_sheets_show_first_lines(sheets[..sheets.size - 1], row, at, language, start, height)
    sheet_shows_one_slice(last, row, at, language)
  }
}

proof fn sheet_shows_one_slice(sheet: [Slice], row: Row, at: Int, language: Language) {
  require every later, slice in sheet {
    every earlier in 0..later { sheet[earlier].block < slice.block }
  }

  claim every slice in sheet {
    if slice.block == at {
      lines_on(sheet, row, at, language) == row.lines_in(slice, language)
    }
  }

  claim if sheet.all(slice => slice.block != at) { lines_on(sheet, row, at, language) == [] }

  if sheet.size > 0 {
    sheet_shows_one_slice(sheet[..sheet.size - 1], row, at, language)
  }
}
