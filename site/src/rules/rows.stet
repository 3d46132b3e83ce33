// Splits a spreadsheet's text into rows and cells. Stet's csv readers don't fit, since they can't
// go on from the next line after a broken quote.

// `line` is the row's first line, and `text` is the row as it was written. A row with a broken
// quote is cut to its first line, and has no cells.
pub data Row { line: Int, text: Text, cells: List<Text> }

pub fn Row.is_broken(self) -> Bool { @cells.is_empty() }

fn Row.is_filled(self) -> Bool { @is_broken() or @cells.any(cell => not cell.is_blank()) }

const quote = ascii_set("\"")
const line_ends = ascii_set("\r\n")
const comma_ends = ascii_set(",\r\n")
const tab_ends = ascii_set("\t\r\n")
const either_ends = ascii_set(",\t\r\n")

// This is the first filled row.
pub fn heading_row(text: Str) -> Row? {
  var reader = Reader(text)
  reader.skip_to_headings()
}

pub spec fn are_in_line_order(rows: [Row]) -> Bool {
  every later in 0..rows.size {
    every earlier in 0..later { rows[earlier].line < rows[later].line }
  }
}

// These are the filled rows under the heading row, or the first few if there's a limit.
pub fn body_rows(text: Str, limit: Size? = none) -> List<Row> {
  // So a line's number names at most one row.
  claim are_in_line_order(result)

  var reader = Reader(text), rows = List<Row>()
  _ = reader.skip_to_headings()
  while reader.at < text.size and rows.size != limit {
    // The reader is always past the rows that it has read.
    invariant are_in_line_order(rows) and every row in rows { row.line < reader.line }

    row = reader.next_row()
    if row.is_filled() { rows.push(row) }
  }

  rows
}

type Reader {
  text: Str,
  at: Size,
  line: Int = 1,
  cell_ends: AsciiSet = comma_ends,
  // The furthest place where a quote has been found to be broken.
  broken_at: Size = 0,
}

fn Reader.new(text: Str) -> Reader {
  Reader { text, at: text.size - text.trim_prefix("\u{feff}").size }
}

fn Reader.skip_to_headings(edit self) -> Row? {
  while @at < @text.size {
    @cell_ends = if has_tab(@text, @at) { tab_ends } else { comma_ends }
    row = @next_row()
    if row.is_filled() { return row }
  }

  none
}

fn Reader.next_row(edit self) -> Row {
  claim result.line == old @line and @line > old @line

  line_end = next_in(line_ends, @text, @at)

  // If a broken row ran past this line's end, so would any other that did, and it would break in
  // the same place. Finding that out again for each line could take minutes.
  reach = if line_end < @broken_at { line_end } else { @text.size }
  (cells, end) = read_cells(@text[..reach], @at, @cell_ends) catch broken {
    @broken_at = max(@broken_at, broken.at)
    (List<Text>(), line_end)
  }

  row = Row { line: @line, text: @text[@at..end], cells }
  @line += 1 + line_breaks_in(row.text)
  @at = end + if @text[end..].starts_with("\r\n") { 2 } else { 1 }
  row
}

fn line_breaks_in(text: Str) -> Size { text.count("\n") + text.count("\r") - text.count("\r\n") }

// Whether the row that starts here has a tab, other than inside a quoted cell. Ditto marks can't
// be told until the separator is known.
fn has_tab(text: Str, start: Size) -> Bool {
  (cells, end) = read_cells(text, start, either_ends, refuses_dittos: false) catch _ {
    (List<Text>(), next_in(line_ends, text, start))
  }

  text[start..end].count("\t") > cells.sum(cell => cell.count("\t"))
}

type BrokenQuote { at: Size }

// Gives the cells of the row that starts here, and where it ends.
fn read_cells(
  text: Str,
  start: Size,
  cell_ends: AsciiSet,
  refuses_dittos: Bool = true,
) -> (List<Text>, Size) {
  var cells = List<Text>(), at = start
  loop {
    is_quoted = text.get(at) == '"'
    end = if is_quoted { end_of_quoted(text, at, cell_ends) } else { next_in(cell_ends, text, at) }
    if is_quoted and refuses_dittos and lies_between_dittos(text[at + 1..end - 1], cell_ends) {
      fail BrokenQuote { at: end - 1 }
    }

    cells.push(if is_quoted { text[at + 1..end - 1].replace(`""`, `"`) } else { text[at..end] })
    if end == text.size or line_ends.has(text[end]) { return (cells, end) }
    at = end + 1
  }
}

fn end_of_quoted(text: Str, start: Size, cell_ends: AsciiSet) -> Size {
  var at = next_in(quote, text, start + 1)
  while text.get(at + 1) == '"' { at = next_in(quote, text, at + 2) }
  if at == text.size { fail BrokenQuote { at } }
  if text.get(at + 1) is some(after) and not cell_ends.has(after) { fail BrokenQuote { at } }
  at + 1
}

// A ditto mark is a quote that has a cell to itself. So the text from one to the next, on a later
// line, begins and ends where a cell does.
fn lies_between_dittos(quoted: Str, cell_ends: AsciiSet) -> Bool {
  quoted.bytes.find_in(line_ends) is not none
    and cell_ends.has(quoted[0])
    and cell_ends.has(quoted[quoted.size - 1])
}

// This is the text's end if there's no such byte.
fn next_in(set: AsciiSet, text: Str, start: Size) -> Size {
  start + (text.bytes[start..].find_in(set) else text.size - start)
}
