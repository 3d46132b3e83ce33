import ./columns { Choices }
import ./helpers { SmallJob, is_between_dittos, sheet_of, small_card }
import ./spreadsheet { read_sheet }

test "each tray's pieces come in turn, with their own rows and a break on the first" (
  job: SmallJob,
) {
  var text = "Row,ZIP,Count", own_rows = List<List<Text>>()
  for at, (zip, count) in job.zips_and_counts() {
    cells: List<Text> = ["{at}", "{zip}", "{count}"]
    text.add("\n{cells.join(",")}")
    own_rows.grow_by(count, cells)
  }

  mailing = Mailing(sheet_of(text), job.card())
  var expected: List<List<Text>> = [["Row", "ZIP", "Count", "Tray", "Piece", "Tray break"]]
  for at, tray in mailing.plan.trays {
    for place, piece in tray.pieces {
      mark = if place == 0 { "***" } else { "" }
      expected.push(own_rows[piece.number - 1] + ["{at + 1}", "{piece.number}", mark])
    }
  }

  expect csv.rows(addressing_file(mailing), ',') == expected
}

test "any heading and any cell come back exactly as they came" (heading: Text, drawn: Text) {
  cell = each("", "=1+1", "007", " a ", "a\r\nb\rc", "\t,\"") + drawn
  separator: Char = each(',', '\t')
  lines = [["ZIP", heading], ["02134-0042", cell]].map(
    cells => cells.map(it => "\"{it.replace(`"`, `""`)}\"").join("{separator}")
  )
  list = read_sheet(lines.join("\n"), Choices { has_headings: true, zip_column: 0 })
  if is_between_dittos(heading, separator) or is_between_dittos(cell, separator) {
    expect list.skipped.any(entry => entry.text.contains("02134-0042"))
    return
  }

  mailing = Mailing(list, small_card())
  expect csv.rows(addressing_file(mailing), ',')
    == [["ZIP", heading, "Tray", "Piece", "Tray break"], ["02134-0042", cell, "1", "1", "***"]]
}
