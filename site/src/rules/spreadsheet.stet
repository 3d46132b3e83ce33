// Reads a list whose first row has headings, by the columns that the clerk has chosen.
part of mailing_list

// What a piece keeps of the row that it came from. Its cells have any restored zeros.
pub data SourceRow { line: Int, cells: List<Text>, address: Text }

// With no ZIP code column, the list has no pieces.
pub fn read_sheet(text: Str, choices: Choices) -> MailingList {
  headings = headings_in(heading_row(text))
  zip_column = choices.zip_column else return MailingList {}
  layout = Layout {
    width: headings.size,
    zip_column,
    count_column: choices.count_column,
    restores_zeros: choices.restores_zeros,
  }

  var list = MailingList { headings }
  for row in body_rows(text) {
    entry = layout.entry_for(row)
    match entry.meaning {
      :codes(zip, count) => if list.add(entry, zip, count) {
        list.sources.grow_by(count, Frozen.of(layout.source_of(row)))
      }
      :unreadable(problem) => list.skip(entry, problem)
      :address(_) => panic("a row's code is in a cell of its own")
    }
  }

  list
}

data Layout { width: Size, zip_column: Size, count_column: Size?, restores_zeros: Bool }

fn Layout.entry_for(self, row: Row) -> Entry {
  Entry { line: row.line, text: row.text, meaning: @meaning_of(row) }
}

fn Layout.meaning_of(self, row: Row) -> Meaning {
  if row.is_broken() { return :unreadable(:broken_quote) }
  if row.cells.size > @width { return :unreadable(:extra_cells) }
  if row.cells.size < @width { return :unreadable(:missing_cells) }
  cell = @zip_cell(row)
  zip = read_zip(unicode.trim(cell))
    else return :unreadable(if is_short_zip(cell) { :short_zip_cell } else { :bad_zip_cell })
  count_column = @count_column else return :codes(zip, 1)
  :codes(zip, read_copies(row.cells[count_column]) else return :unreadable(:bad_count_cell))
}

fn Layout.zip_cell(self, row: Row) -> Text {
  cell = row.cells[@zip_column]
  if not (@restores_zeros and is_short_zip(cell)) { return cell }
  digits = unicode.trim(cell)
  cell.replace(digits, digits.pad_start(5, '0'))
}

fn is_short_zip(cell: Str) -> Bool {
  digits = unicode.trim(cell)
  digits.size is 3 | 4 and digits.parse_digits(10) is not none
}

// A comma is allowed only where it marks thousands, so that "1,5" isn't read as 15.
fn read_copies(cell: Str) -> Copies? {
  text = unicode.trim(cell)
  digits = text.replace(",", "")
  if digits.is_empty() or not digits.bytes.all(byte => byte.is_digit()) { return none }

  // Too many digits for an Int are still a whole number, and there's no room for that many either.
  number = digits.parse_digits(10) else return Int.max_value()
  if text.has(',') and text != number.with_commas() { return none }
  Copies.of(number)
}

fn Layout.source_of(self, row: Row) -> SourceRow {
  var cells = copy row.cells, address = List<Str>()
  cells[@zip_column] = @zip_cell(row)
  for at, cell in row.cells {
    if at != @zip_column and at != @count_column and not cell.is_blank() { address.push(cell) }
  }

  SourceRow { line: row.line, cells, address: address.join(", ") }
}
