// The words that the claims about a spreadsheet are written in. None of this runs on the page.
part of spreadsheet

// The piece is for the code in this row's ZIP cell, and has the row's cells. Only that cell can
// differ, and only if zeros are being restored.
spec fn comes_from(piece: Piece, source: Source, row: Row, layout: Layout) -> Bool {
  code = source.cells.get(layout.zip_column) else return false
  source.line == row.line
    and row.cells.size == layout.width
    and read_zip(unicode.trim(code)) == piece.zip
    and source.cells == row.cells.with_item_at(layout.zip_column, code)
    and (source.cells == row.cells
      or layout.restores_zeros and is_short_zip(row.cells[layout.zip_column]))
}

spec fn are_sourced(list: MailingList, rows: [Row], layout: Layout) -> Bool {
  every at, piece in list.pieces {
    any row in rows { comes_from(piece, list.sources[at].value, row, layout) }
  }
}

spec fn count_asked_by(row: Row, layout: Layout) -> Int? {
  column = layout.count_column else return 1
  read_copies(try row.cells.get(column))
}

spec fn given_by(line: Int, list: MailingList) -> Int {
  list.sources.count(source => source.line == line)
}

spec fn reports_at(line: Int, list: MailingList) -> Int {
  list.skipped.count(entry => entry.line == line)
}

// The row gives exactly its count of pieces, or else none and one report.
spec fn is_accounted_for(row: Row, list: MailingList, layout: Layout) -> Bool {
  (given, reports) = (given_by(row.line, list), reports_at(row.line, list))
  if given == 0 { reports == 1 } else { reports == 0 and count_asked_by(row, layout) == given }
}

spec fn Layout.meanings_of(self, rows: [Row]) -> [Meaning] { rows.map(row => @meaning_of(row)) }

// A report shows the cell that its problem lies in. Having no room is the count's fault.
spec fn Layout.cell_shown_for(self, row: Row, problem: Problem) -> FaultyCell? {
  if problem is :bad_zip_cell | :short_zip_cell {
    return FaultyCell.zip(try row.cells.get(@zip_column))
  }

  if problem is not (:bad_count_cell | :too_many) { return none }
  FaultyCell.count(try row.cells.get(try @count_column))
}

// A report for each row that gives no piece, and for no other.
spec fn Layout.reports_on(self, rows: [Row]) -> [Skipped] {
  last = rows.last() else return []
  earlier = @reports_on(rows[..rows.size - 1])
  problem = problem_with_last(@meanings_of(rows)) else return earlier
  cell = @cell_shown_for(last, problem)
  earlier + [Skipped { line: last.line, text: last.text, problem, cell }]
}

// As with typed entries, each row that can be read and has room gives its pieces, in order.
spec fn is_read_from(rows: [Row], list: MailingList, layout: Layout) -> Bool {
  list.pieces.map(piece => piece.zip) == zips_given_by(layout.meanings_of(rows))
    and list.skipped == layout.reports_on(rows)
}

spec fn ask_alike(first: [Meaning], second: [Meaning]) -> Bool {
  first.size == second.size
    and every at, meaning in first { zips_asked_by(meaning) == zips_asked_by(second[at]) }
}
