// Reads a list whose first row has headings, by the columns that the clerk has chosen.
import unicode
import ./columns { Choices, headings_in }
import ./mailing_list {
  Copies, MailingList, Meaning, Source, problem_with_last, zips_asked_by, zips_given_by,
}
import ./numbers { read_whole_number }
import ./presort { Piece }
import ./problems { FaultyCell, Problem, Skipped }
import ./rows { Row, are_in_line_order, body_rows, heading_row }
import ./zip { Zip, read_zip }

part spreadsheet_spec
part proofs/spreadsheet

data Layout { width: Size, zip_column: Size, count_column: Size?, restores_zeros: Bool }

fn layout_of(text: Str, choices: Choices) -> Layout? {
  Layout {
    width: headings_in(heading_row(text)).size,
    zip_column: try choices.zip_column,
    count_column: choices.count_column,
    restores_zeros: choices.restores_zeros,
  }
}

pub fn read_sheet(text: Str, choices: Choices) -> MailingList {
  claim if choices.zip_column is none { result.pieces.is_empty() }

  // Every filled row gives exactly its count of pieces, for its own code, or is reported as left
  // out, and never both.
  claim if layout_of(text, choices) is some(layout) {
    result.kind == :spreadsheet(headings_in(heading_row(text)))
      and is_read_from(body_rows(text), result, layout)
      and are_sourced(result, body_rows(text), layout)
      and every row in body_rows(text) { is_accounted_for(row, result, layout) }
  }

  headings = headings_in(heading_row(text))
  layout = layout_of(text, choices) else return MailingList(:spreadsheet(headings))
  read_rows(headings, body_rows(text), layout)
}

// A row isn't refused if it fits the headings and its code and count are written plainly.
pub proof fn plain_rows_are_read(row: Row, layout: Layout, zip: Zip, count: Copies) {
  require row.cells.size == layout.width and row.cells.get(layout.zip_column) == zip.zero_pad(5)
  require if layout.count_column is some(at) { row.cells.get(at) == "{count}" } else { count == 1 }
  claim layout.meaning_of(row) == :pieces(zip, count)
}

// Typed entries that ask for the same codes as a spreadsheet's rows give the very same pieces. The
// first two conditions are what `read_sheet` and `read_list` claim.
pub proof fn same_pieces_as_typed(
  sheet: MailingList,
  rows: [Meaning],
  typed: MailingList,
  lines: [Meaning],
) {
  require sheet.pieces.map(piece => piece.zip) == zips_given_by(rows)
  require typed.pieces.map(piece => piece.zip) == zips_given_by(lines)
  require ask_alike(rows, lines)
  claim identical(sheet.pieces, typed.pieces)

  give_alike(rows, lines)
}

fn read_rows(headings: [Text], rows: [Row], layout: Layout) -> MailingList {
  proved require are_in_line_order(rows)
  claim result.kind == :spreadsheet(headings)
  claim is_read_from(rows, result, layout)
  claim are_sourced(result, rows, layout)
  claim every row in rows { is_accounted_for(row, result, layout) }

  var list = MailingList(:spreadsheet(headings))
  for at, row in rows {
    invariant list.kind == :spreadsheet(headings)
    invariant is_read_from(rows[..at], list, layout)
    invariant are_sourced(list, rows, layout)
    invariant every done in 0..at { is_accounted_for(rows[done], list, layout) }
    invariant every later in at..rows.size {
      given_by(rows[later].line, list) == 0 and reports_at(rows[later].line, list) == 0
    }

    add_row(edit list, row, layout)
  }

  list
}

fn add_row(edit list: MailingList, row: Row, layout: Layout) {
  // The row's pieces are added if it can be read and there's room, and otherwise its report is.
  spec meaning = layout.meaning_of(row)
  spec asked = zips_asked_by(meaning)
  spec is_kept = asked.size > 0 and old list.pieces.size + asked.size <= 50_000
  claim list.kind == old list.kind
  claim if is_kept {
    list.pieces.map(piece => piece.zip) == (old list.pieces).map(piece => piece.zip) + asked
      and list.skipped == old list.skipped
  } else {
    problem: Problem = if meaning is :unreadable(why) { why } else { :too_many }
    cell = layout.cell_shown_for(row, problem)
    list.pieces == old list.pieces
      and list.sources == old list.sources
      and list.skipped
        == old list.skipped + [Skipped { line: row.line, text: row.text, problem, cell }]
  }

  claim every line: Int {
    given_by(line, list)
      == given_by(line, old list) + if is_kept and line == row.line { asked.size } else { 0 }
  }

  claim every line: Int {
    reports_at(line, list)
      == reports_at(line, old list) + if not is_kept and line == row.line { 1 } else { 0 }
  }

  claim if is_kept { count_asked_by(row, layout) == asked.size }
  claim every at, piece in list.pieces {
    if at < old list.pieces.size {
      piece == (old list.pieces)[at] and list.sources[at] == (old list.sources)[at]
    } else {
      comes_from(piece, list.sources[at].value, row, layout)
    }
  }

  match layout.meaning_of(row) {
    :pieces(zip, count) if list.has_room_for(count) => list.add(zip, count, layout.source_of(row))
    :pieces(_, _) => list.skip(layout.report_on(row, :too_many))
    :unreadable(problem) => list.skip(layout.report_on(row, problem))
  }
}

fn Layout.report_on(self, row: Row, problem: Problem) -> Skipped {
  Skipped { line: row.line, text: row.text, problem, cell: @cell_at_fault(row, problem) }
}

fn Layout.cell_at_fault(self, row: Row, problem: Problem) -> FaultyCell? {
  match problem {
    :bad_zip_cell | :short_zip_cell => FaultyCell.zip(row.cells[@zip_column])
    :bad_count_cell | :too_many => FaultyCell.count(row.cells[try @count_column])
    else => none
  }
}

fn Layout.meaning_of(self, row: Row) -> Meaning {
  if row.is_broken() { return :unreadable(:broken_quote) }
  if row.cells.size > @width { return :unreadable(:extra_cells) }
  if row.cells.size < @width { return :unreadable(:missing_cells) }
  cell = @zip_cell(row)
  zip = read_zip(unicode.trim(cell))
    else return :unreadable(if is_short_zip(cell) { :short_zip_cell } else { :bad_zip_cell })
  count_column = @count_column else return :pieces(zip, 1)
  :pieces(zip, read_copies(row.cells[count_column]) else return :unreadable(:bad_count_cell))
}

fn Layout.zip_cell(self, row: Row) -> Text {
  cell = row.cells[@zip_column]
  if not (@restores_zeros and is_short_zip(cell)) { return cell }
  digits = unicode.trim(cell)
  cell.replace(digits, digits.pad_start(5, '0'))
}

fn is_short_zip(cell: Str) -> Bool {
  digits = unicode.trim(cell)
  digits.size is 3 | 4 and digits.parse_digits(10) is not none
}

fn read_copies(cell: Str) -> Copies? { Copies.of(try read_whole_number(unicode.trim(cell))) }

fn Layout.source_of(self, row: Row) -> Source {
  var cells = copy row.cells, address = List<Str>()
  cells[@zip_column] = @zip_cell(row)
  for at, cell in row.cells {
    if at != @zip_column and at != @count_column and not cell.is_blank() { address.push(cell) }
  }

  Source { line: row.line, cells, address: address.join(", ") }
}
