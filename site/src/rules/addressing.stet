// The file that gives a customer's spreadsheet back in tray order, for an addressing printer.
import csv
import ./mailing { Mailing }
import ./statement { PieceLine, in_tray_order }

const tray_break = "***"

// The cells are those of the piece's own row, then its tray, its number and any tray break.
spec fn spells(cells: [Text], lines: [PieceLine], at: Int, mailing: Mailing) -> Bool {
  line = lines.get(at) else return false
  row = mailing.list.sources.get(line.number - 1) else return false
  opens_tray = every earlier in 0..at { lines[earlier].tray != line.tray }
  cells.size == row.cells.size + 3
    and cells[..row.cells.size] == row.cells
    and cells[cells.size - 3].to_int() == line.tray
    and cells[cells.size - 2].to_int() == line.number
    and cells[cells.size - 1] == if opens_tray { "***" } else { "" }
}

pub fn addressing_file(mailing: Mailing) -> Text {
  require mailing.list.kind is :spreadsheet(_)

  // After the headings, each piece is written once, in tray order, and no other row is.
  claim csv.Writer.write_row.calls.size == 1 + mailing.list.pieces.size
  claim before csv.Writer.write_row(_, cells) {
    written = csv.Writer.write_row.calls.size
    if written == 0 {
      mailing.list.kind is :spreadsheet(theirs)
        and cells == theirs + ["Tray", "Piece", "Tray break"]
    } else {
      last in_tray_order(sorted) returned lines
        and identical(sorted, mailing)
        and spells(cells, lines, written - 1, mailing)
    }
  }

  :spreadsheet(headings) = mailing.list.kind else never

  // A printer would print the ' that makes a cell safe for a spreadsheet.
  var writer = csv.Writer.for_programs(',')
  writer.write_row(headings + ["Tray", "Piece", "Tray break"])
  lines = in_tray_order(mailing)
  for at in 0..lines.size { writer.write_row(cells_for(lines, at, mailing)) }
  writer.take_text()
}

fn cells_for(lines: [PieceLine], at: Size, mailing: Mailing) -> List<Text> {
  line = lines[at]
  opens_tray = at == 0 or lines[at - 1].tray != line.tray
  mailing.list.sources[line.number - 1].cells
    + ["{line.tray}", "{line.number}", if opens_tray { tray_break } else { "" }]
}
