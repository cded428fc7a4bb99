// Puts a deed's rows on its sheets, without losing or doubling a line.
import ../deed/language { Language }
import ./pages { Block, Slice, fits, lines_per_page, paginate, place, shows }
import ./rows { Line, Row, blocks_of }

part proofs/printing

// What one column of a sheet shows of the row at a position.
spec fn lines_on(sheet: [Slice], row: Row, at: Int, language: Language) -> [Line] {
  sheet.flat_map(slice => if slice.block == at { row.lines_in(slice, language) } else { [] })
}

// Read from the first sheet to the last, a column has each of the row's lines once and in order.
// Only a hole is repeated, if the passage beside it runs on.
spec fn reads_back(sheets: [List<Slice>], row: Row, at: Int, language: Language) -> Bool {
  lines = row.lines.side(language)
  if lines is [:hole] {
    any sheet in sheets { lines_on(sheet, row, at, language) == lines }
  } else {
    sheets.flat_map(sheet => lines_on(sheet, row, at, language)) == lines
  }
}

spec fn begins(slice: Slice, row: Row) -> Bool {
  slice.from == 0 and every language: Language {
    row.lines_in(slice, language).first() == row.lines.side(language).first()
  }
}

pub fn sheets_of(rows: [Row]) -> List<List<Slice>> {
  claim every at, row in rows {
    every language: Language { reads_back(result, row, at, language) }
  }

  // A pair's two first lines are in one slice, and so at one height on one sheet.
  claim every at, row in rows {
    row.height() == 0 or any sheet in result {
      any slice in sheet { slice.block == at and begins(slice, row) }
    }
  }

  // All that's claimed of `paginate` holds of these sheets.
  claim result == paginate(blocks_of(rows))

  blocks = blocks_of(rows)
  sheets = paginate(blocks)
  prove every at, row in rows {
    every language: Language { reads_back(sheets, row, at, language) }
  } by {
    prove every page, sheet in sheets {
      is_page(sheet, page, at, place(blocks)[at], blocks[at].height)
    } by {
      has_its_share(sheet, page, blocks, at, place(blocks)[at])
    }

    row_reads_back(sheets, row, at, :estonian, place(blocks)[at], blocks[at].height)
    row_reads_back(sheets, row, at, :english, place(blocks)[at], blocks[at].height)
  }

  prove every at, row in rows {
    if row.height() > 0 {
      home = place(blocks)[at] / lines_per_page
      0 <= home < sheets.size and shows(sheets[home], at, 0)
    }
  }

  sheets
}
